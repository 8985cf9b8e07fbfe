//! Checks the rules in NOTES.md on every tick of many random cartons.

mod plain;

use plain::{carry, distance, overlap, random_carton, Vector};
use stet_carton::*;

/// What the library says after one tick.
struct Frame {
    degrees: Vec<f64>,
    poses: Vec<Pose>,
    stackings: Vec<Stacking>,
}

struct Run {
    design: Design,
    folds: Vec<Fold>,
    frames: Vec<Frame>,
    report: Report,
}

/// `check` returns how many cases of its rule a run had, which shows that the rule was exercised.
fn check_runs(check: fn(&Run) -> usize) {
    let mut cases = 0;
    for seed in 0..3000 {
        let (design, folds) = random_carton(seed);
        let mut folding = match Folding::new(&design, &folds) {
            Err(stet::Error::Failed(DesignError::PanelsOverlap(a, b))) => {
                assert!(overlap(
                    &design,
                    &vec![0.0; design.creases.len()],
                    a,
                    b,
                    0.0
                ));
                continue;
            }
            other => other.unwrap(),
        };

        let mut frames = vec![frame(&folding)];
        while !folding.is_finished().unwrap() {
            folding.step().unwrap();
            frames.push(frame(&folding));
        }

        let run = Run {
            design,
            folds,
            frames,
            report: folding.report().unwrap(),
        };
        cases += std::panic::catch_unwind(|| check(&run)).unwrap_or_else(|_| panic!("seed {seed}"));
    }
    assert!(cases >= 100, "only {cases} cases");
}

fn frame(folding: &Folding) -> Frame {
    Frame {
        degrees: folding
            .crease_angles()
            .unwrap()
            .into_iter()
            .map(in_degrees)
            .collect(),
        poses: folding.poses().unwrap(),
        stackings: folding.stackings().unwrap(),
    }
}

fn in_degrees(angle: i64) -> f64 {
    angle as f64 / DEGREE as f64
}

fn outward(face: Face) -> f64 {
    if face == Face::Front {
        1.0
    } else {
        -1.0
    }
}

/// Evenly spaced moments on the way from one set of angles to another.
fn moments<'a>(from: &'a [f64], to: &'a [f64], count: u32) -> impl Iterator<Item = Vec<f64>> + 'a {
    (1..=count).map(move |i| {
        let part = f64::from(i) / f64::from(count);
        from.iter()
            .zip(to)
            .map(|(a, b)| a + (b - a) * part)
            .collect()
    })
}

impl Run {
    /// Where the folds take the creases in a tick, if those stopped before `cutoff` are left out.
    fn folded(&self, tick: usize, cutoff: usize) -> Vec<f64> {
        let mut degrees = self.frames[tick - 1].degrees.clone();
        for (index, fold) in self.folds.iter().enumerate() {
            let part = (tick as f64 - f64::from(fold.start)) / f64::from(fold.ticks);
            let is_stopped = self
                .report
                .obstructions
                .iter()
                .any(|stop| stop.fold == index && stop.tick < cutoff as i64);
            if 0.0 < part && part <= 1.0 && !is_stopped {
                let from = self.frames[fold.start as usize].degrees[fold.crease];
                degrees[fold.crease] = from + (in_degrees(fold.to) - from) * part;
            }
        }
        degrees
    }

    fn hangs_from(&self, panel: usize, crease: usize) -> bool {
        panel == crease + 1
            || panel > 0 && self.hangs_from(self.design.creases[panel - 1].panels.0, crease)
    }

    fn is_held(&self, crease: usize, tick: usize) -> bool {
        let by_fold = self.folds.iter().any(|fold| {
            fold.crease == crease
                && (fold.start + 1..=fold.start + fold.ticks + fold.hold).contains(&(tick as u32))
        });
        by_fold
            || self.report.bonded.iter().any(|bond| {
                let Joint { tab, landing, .. } = &self.design.joints[bond.joint];
                bond.tick < tick as i64
                    && self.hangs_from(tab.panel, crease) != self.hangs_from(landing.panel, crease)
            })
    }

    /// The corners of a joint's tab, as seen from its landing.
    fn tab_corners(&self, Joint { tab, landing, .. }: &Joint, frame: &Frame) -> Vec<Vector> {
        let place = |p: &Point| {
            carry(
                &self.design,
                &frame.degrees,
                tab.panel,
                landing.panel,
                [p.x, p.y, outward(tab.face) / 2.0],
            )
        };
        tab.outline.iter().map(place).collect()
    }

    /// The cosine of the tilt between two faces, which is negative unless they point opposite ways.
    fn opposition(&self, frame: &Frame, a: (usize, Face), b: (usize, Face)) -> f64 {
        let height = |z| carry(&self.design, &frame.degrees, a.0, b.0, [0.0, 0.0, z])[2];
        (height(0.0) - height(outward(a.1))) * outward(b.1)
    }
}

#[test]
fn panels_keep_their_shape_and_stay_on_their_creases() {
    check_runs(|run| {
        for frame in &run.frames {
            for (
                panel,
                Pose {
                    columns: [x, y, z, origin],
                },
            ) in frame.poses.iter().enumerate()
            {
                for p in [
                    [0.0; 3],
                    [99.0, 0.0, 0.0],
                    [0.0, 99.0, 0.0],
                    [0.0, 0.0, 99.0],
                ] {
                    let posed =
                        [0, 1, 2].map(|i| x[i] * p[0] + y[i] * p[1] + z[i] * p[2] + origin[i]);
                    assert!(
                        distance(posed, carry(&run.design, &frame.degrees, panel, 0, p)) < 1e-9
                    );
                }
            }
        }
        1
    });
}

#[test]
fn no_panel_passes_through_another() {
    check_runs(|run| {
        for tick in 1..run.frames.len() {
            let folded = run.folded(tick, tick + 1);
            let phases = [
                (&run.frames[tick - 1].degrees, &folded),
                (&folded, &run.frames[tick].degrees),
            ];
            for (from, to) in phases.into_iter().filter(|(from, to)| from != to) {
                for degrees in moments(from, to, 24) {
                    for a in 0..run.design.panels.len() {
                        assert!(!(0..a).any(|b| overlap(&run.design, &degrees, a, b, 0.05)));
                    }
                }
            }
        }
        run.report.obstructions.len()
    });
}

#[test]
fn the_first_obstruction_is_really_in_the_way() {
    check_runs(|run| {
        let Some(first) = run.report.obstructions.first() else {
            return 0;
        };
        let (Cause::Collision { panel, blocker } | Cause::WrongOrder { panel, blocker, .. }) =
            first.cause
        else {
            return 0;
        };
        let tick = first.tick as usize;
        let (from, wanted) = (&run.frames[tick - 1].degrees, run.folded(tick, tick));
        assert!([50, 1000, 20_000]
            .into_iter()
            .flat_map(|count| moments(from, &wanted, count))
            .any(|degrees| overlap(&run.design, &degrees, panel, blocker, 1e-3)));
        assert!(run.hangs_from(panel, run.folds[first.fold].crease));
        1
    });
}

#[test]
fn a_held_crease_follows_its_fold_until_that_is_stopped_and_never_springs() {
    check_runs(|run| {
        let mut springs = 0;
        for tick in 1..run.frames.len() {
            for (crease, folded) in run.folded(tick, tick + 1).into_iter().enumerate() {
                if (run.frames[tick].degrees[crease] - folded).abs() > in_degrees(1) {
                    assert!(!run.is_held(crease, tick));
                    springs += 1;
                }
            }
        }
        springs
    });
}

#[test]
fn glue_bonds_only_after_a_full_touch_and_then_holds() {
    check_runs(|run| {
        for bond in &run.report.bonded {
            let joint @ Joint {
                tab,
                landing,
                ticks,
            } = &run.design.joints[bond.joint];
            let tick = bond.tick as usize;
            for frame in &run.frames[tick - *ticks as usize..=tick] {
                assert!(overlap(
                    &run.design,
                    &frame.degrees,
                    tab.panel,
                    landing.panel,
                    -0.25
                ));
                assert!(
                    run.opposition(frame, (tab.panel, tab.face), (landing.panel, landing.face))
                        > 0.99
                );
            }

            let anchors = run.tab_corners(joint, &run.frames[tick]);
            for frame in &run.frames[tick..] {
                let corners = run.tab_corners(joint, frame);
                assert!(corners
                    .iter()
                    .zip(&anchors)
                    .all(|(a, b)| distance(*a, *b) <= 0.25));
            }
        }
        run.report.bonded.len()
    });
}

#[test]
fn stacked_flaps_face_each_other_and_never_trade_places() {
    check_runs(|run| {
        for pair in run.frames.windows(2) {
            for &Stacking {
                upper,
                upper_face,
                lower,
                lower_face,
            } in &pair[0].stackings
            {
                assert!(run.opposition(&pair[0], (upper, upper_face), (lower, lower_face)) > 0.866);
                let swapped = Stacking {
                    upper: lower,
                    upper_face: lower_face,
                    lower: upper,
                    lower_face: upper_face,
                };
                assert!(!pair[1].stackings.contains(&swapped));
            }

            // A pair can only be dropped if a crease between them has turned.
            for dropped in pair[0]
                .stackings
                .iter()
                .filter(|each| !pair[1].stackings.contains(each))
            {
                assert!((0..run.design.creases.len()).any(|crease| {
                    run.hangs_from(dropped.upper, crease) != run.hangs_from(dropped.lower, crease)
                        && pair[0].degrees[crease] != pair[1].degrees[crease]
                }));
            }
        }
        run.frames.last().unwrap().stackings.len()
    });
}
