//! How free creases spring back, and when a folding is over.

use crate::obstacle::{is_blocked, look_closely, with_angle, Obstacle, REALLY, TOUCHING};
use crate::run::{check_runs, in_degrees, Run};
use crate::timing::Timing;

/// The library rounds a fold's angles to millionths of a degree, and these tests don't.
fn differ(a: f64, b: f64) -> bool {
    (a - b).abs() > in_degrees(1)
}

/// Whether a crease ends a tick touching something that's in its way to this angle.
fn is_leaning(run: &Run, crease: usize, tick: usize, angle: f64) -> bool {
    let from = &run.frames[tick].degrees;
    let to = with_angle(from, crease, angle);
    let mut touching = Obstacle::all(run, tick);
    touching.retain(|each| each.spans(run, crease) && each.is_met(run, from, TOUCHING));
    look_closely(|count| {
        touching
            .iter()
            .any(|each| each.blocks(run, from, &to, REALLY, count))
    })
}

#[test]
fn a_free_crease_takes_its_whole_step_or_ends_the_tick_touching_what_is_in_its_way() {
    check_runs(|run| {
        let mut partial = 0;
        for tick in 1..run.frames.len() {
            let (folded, wanted) = (run.folded(tick), run.sprung(tick));
            for (crease, &angle) in run.frames[tick].degrees.iter().enumerate() {
                if differ(angle, wanted[crease]) {
                    let before = folded[crease];
                    assert!((angle - before) * (wanted[crease] - angle) >= 0.0);
                    assert!(is_blocked(run, tick, &folded, &wanted));
                    assert!(
                        is_leaning(run, crease, tick, wanted[crease]),
                        "crease {crease}, tick {tick}"
                    );
                    partial += usize::from(angle != before);
                }
            }
        }
        partial
    });
}

#[test]
fn a_blocked_spring_does_not_creep() {
    check_runs(|run| {
        let mut still = 0;
        for tick in 2..run.frames.len() {
            let (before, after) = (&run.frames[tick - 1].degrees, &run.frames[tick].degrees);
            let (wanted_before, wanted) = (run.sprung(tick - 1), run.sprung(tick));
            for crease in 0..before.len() {
                let is_blocked_twice = differ(before[crease], wanted_before[crease])
                    && differ(after[crease], wanted[crease]);
                if is_blocked_twice && with_angle(after, crease, before[crease]) == *before {
                    assert_eq!(after, before, "crease {crease}, tick {tick}");
                    still += 1;
                }
            }
        }
        still
    });
}

#[test]
fn at_the_finish_every_unglued_crease_is_at_rest_or_leans_on_something() {
    check_runs(|run| {
        let tick = run.finished_at + 1;
        let mut leaning = 0;
        for (crease, &angle) in run.frames[tick].degrees.iter().enumerate() {
            let rest = run.rests[tick][crease];
            if !run.is_held(crease, tick) && differ(angle, rest) {
                assert!(is_leaning(run, crease, tick, rest), "crease {crease}");
                leaning += 1;
            }
        }
        leaning
    });
}

#[test]
fn a_folding_is_finished_as_soon_as_nothing_more_will_happen() {
    check_runs(|run| {
        let releases = run.folds.iter().map(|fold| fold.release());
        let bonds = run.report.bonded.iter().map(|bond| bond.tick as usize);
        let moves = (1..run.frames.len()).filter(|&tick| run.frames[tick] != run.frames[tick - 1]);
        let events = releases.map(|tick| tick as usize).chain(bonds).chain(moves);
        assert_eq!(run.finished_at, events.max().unwrap_or(0));
        1
    });
}
