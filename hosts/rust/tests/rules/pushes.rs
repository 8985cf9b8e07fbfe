//! Which creases are pushed, and what the report says of them.

use crate::obstacle::{is_blocked, look_closely, Obstacle, REALLY};
use crate::run::{check_runs, in_degrees, Run};
use crate::timing::Timing;

/// Each tick and crease of a push, with the angle that it reached.
fn pushes(run: &Run) -> Vec<(usize, usize, f64)> {
    let creases = 0..run.shape.design.creases.len();
    (1..run.frames.len())
        .flat_map(|tick| creases.clone().map(move |crease| (tick, crease)))
        .filter_map(|(tick, crease)| Some((tick, crease, run.pushed_to(crease, tick)?)))
        .collect()
}

#[test]
fn a_crease_is_pushed_only_while_loose_and_toward_its_limit_by_a_fold_that_was_blocked() {
    check_runs(|run| {
        let pushes = pushes(run);
        for &(tick, crease, to) in &pushes {
            let before = &run.frames[tick - 1].degrees;
            let limit = in_degrees(run.shape.design.creases[crease].push_limit.unwrap());
            assert!(!run.is_held(crease, tick));
            assert!(to != before[crease] && (to - before[crease]) * (limit - to) >= 0.0);
            assert!(is_blocked(run, tick, before, &run.unpushed(tick)));
        }
        pushes.len()
    });
}

#[test]
fn each_pushed_crease_is_listed_once_with_its_first_tick_and_its_latest_angle() {
    check_runs(|run| {
        let mut expected: Vec<(usize, usize, f64, f64)> = Vec::new();
        for (tick, crease, to) in pushes(run) {
            match expected.iter_mut().find(|entry| entry.1 == crease) {
                Some(entry) => entry.3 = to,
                None => expected.push((tick, crease, run.frames[tick - 1].degrees[crease], to)),
            }
        }

        let listed = run.report.pushes.iter().map(|push| {
            (
                push.tick as usize,
                push.crease,
                in_degrees(push.from),
                in_degrees(push.to),
            )
        });
        assert_eq!(listed.collect::<Vec<_>>(), expected);
        expected.len()
    });
}

#[test]
fn the_fold_that_a_push_names_was_turning_into_something() {
    check_runs(|run| {
        for push in &run.report.pushes {
            let (tick, fold) = (push.tick as usize, run.folds[push.fold]);
            let crease = fold.crease;
            let (before, unpushed) = (&run.frames[tick - 1].degrees, run.unpushed(tick));
            assert!(fold.is_turning(tick as u32));
            assert_ne!(before[crease], unpushed[crease]);

            let mut obstacles = Obstacle::all(run, tick);
            obstacles.retain(|each| each.spans(run, crease));
            assert!(look_closely(|count| {
                obstacles
                    .iter()
                    .any(|each| each.blocks(run, before, &unpushed, REALLY, count))
            }));
        }
        run.report.pushes.len()
    });
}
