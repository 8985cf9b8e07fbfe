//! Where panels go, and what stops them.

use crate::plain::distance;
use crate::run::{check_runs, in_degrees, moments};
use stet_carton::*;

#[test]
fn panels_keep_their_shape_and_stay_on_their_creases() {
    check_runs(|run| {
        for frame in &run.frames {
            for (
                panel,
                Pose {
                    columns: [x, y, z, origin],
                },
            ) in frame.poses.iter().enumerate()
            {
                for p in [
                    [0.0; 3],
                    [99.0, 0.0, 0.0],
                    [0.0, 99.0, 0.0],
                    [0.0, 0.0, 99.0],
                ] {
                    let posed = [0, 1, 2].map(|i| {
                        x[i] * p[0] + y[i] * p[1] + z[i] * p[2] + origin[i] / run.thickness
                    });
                    assert!(
                        distance(
                            posed,
                            run.shape
                                .carry(&frame.degrees, panel, run.shape.design.base, p)
                        ) < 1e-9
                    );
                }
            }
        }
        1
    });
}

#[test]
fn no_panel_passes_through_another() {
    check_runs(|run| {
        for tick in 1..run.frames.len() {
            let folded = run.folded(tick, tick + 1);
            let phases = [
                (&run.frames[tick - 1].degrees, &folded),
                (&folded, &run.frames[tick].degrees),
            ];
            for (from, to) in phases.into_iter().filter(|(from, to)| from != to) {
                for degrees in moments(from, to, 24) {
                    for a in 0..run.shape.design.panels.len() {
                        assert!(!(0..a).any(|b| run.shape.overlap(&degrees, a, b, 0.05)));
                    }
                }
            }
        }
        run.report.obstructions.len()
    });
}

#[test]
fn the_first_obstruction_is_really_in_the_way() {
    check_runs(|run| {
        let Some(first) = run.report.obstructions.first() else {
            return 0;
        };
        let (Cause::Collision { panel, blocker } | Cause::WrongOrder { panel, blocker, .. }) =
            first.cause
        else {
            return 0;
        };
        let tick = first.tick as usize;
        let (from, wanted) = (&run.frames[tick - 1].degrees, run.folded(tick, tick));
        assert!([50, 1000, 20_000]
            .into_iter()
            .flat_map(|count| moments(from, &wanted, count))
            .any(|degrees| run.shape.overlap(&degrees, panel, blocker, 1e-3)));
        assert!(run.shape.hangs_from(panel, run.folds[first.fold].crease));
        1
    });
}

#[test]
fn a_held_crease_follows_its_fold_until_that_is_stopped_and_never_springs() {
    check_runs(|run| {
        let mut springs = 0;
        for tick in 1..run.frames.len() {
            for (crease, folded) in run.folded(tick, tick + 1).into_iter().enumerate() {
                if (run.frames[tick].degrees[crease] - folded).abs() > in_degrees(1) {
                    assert!(!run.is_held(crease, tick));
                    springs += 1;
                }
            }
        }
        springs
    });
}
