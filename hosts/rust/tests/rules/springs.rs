//! How free creases spring back, and when a folding is over.

use crate::obstacle::{look_closely, with_angle, Obstacle, REALLY};
use crate::run::{check_runs, in_degrees, Run};

/// The library rounds a fold's angles to millionths of a degree, and these tests don't.
fn differ(a: f64, b: f64) -> bool {
    (a - b).abs() > in_degrees(1)
}

/// Where a crease would be at the end of a tick, if nothing were in its spring's way.
fn sprung(run: &Run, crease: usize, tick: usize) -> f64 {
    if run.is_held(crease, tick) {
        return run.frames[tick].degrees[crease];
    }

    let design = &run.shape.design.creases[crease];
    let (slack, rate) = (
        in_degrees(design.spring_back),
        in_degrees(design.spring_rate),
    );
    let (mut angle, mut rest) = (0.0, 0.0_f64);
    for frame in &run.frames[..tick] {
        angle = frame.degrees[crease];
        rest = rest.clamp(angle - slack, angle + slack);
    }
    angle + (rest - angle).clamp(-rate, rate)
}

/// Whether a spring would meet something, moving with the springs that did move and any of the
/// others that didn't.
fn is_blocked(run: &Run, crease: usize, tick: usize) -> bool {
    let mut steps = vec![run.frames[tick].degrees.clone()];
    for (other, &angle) in run.frames[tick].degrees.iter().enumerate() {
        let wanted = sprung(run, other, tick);
        if differ(wanted, angle) {
            let moved = steps
                .iter()
                .map(|step| with_angle(step, other, wanted))
                .collect();
            steps = if other == crease {
                moved
            } else {
                [steps, moved].concat()
            };
        }
    }

    let from = run.folded(tick, tick + 1);
    let mut obstacles = Obstacle::all(run, tick);
    obstacles.retain(|obstacle| obstacle.spans(run, crease));
    look_closely(|count| {
        steps.iter().any(|to| {
            obstacles
                .iter()
                .any(|each| each.blocks(run, &from, to, REALLY, count))
        })
    })
}

#[test]
fn a_free_crease_springs_at_its_own_rate_unless_something_blocks_it() {
    check_runs(|run| {
        let mut blocked = 0;
        for tick in 1..run.frames.len() {
            for (crease, &angle) in run.frames[tick].degrees.iter().enumerate() {
                if differ(angle, sprung(run, crease, tick)) {
                    assert_eq!(angle, run.frames[tick - 1].degrees[crease]);
                    assert!(
                        is_blocked(run, crease, tick),
                        "crease {crease}, tick {tick}"
                    );
                    blocked += 1;
                }
            }
        }
        blocked
    });
}

#[test]
fn a_folding_is_finished_as_soon_as_nothing_more_will_happen() {
    check_runs(|run| {
        let releases = run
            .folds
            .iter()
            .map(|fold| fold.start + fold.ticks + fold.hold);
        let bonds = run.report.bonded.iter().map(|bond| bond.tick as usize);
        let moves = (1..run.frames.len()).filter(|&tick| run.frames[tick] != run.frames[tick - 1]);
        let events = releases.map(|tick| tick as usize).chain(bonds).chain(moves);
        assert_eq!(run.finished_at, events.max().unwrap_or(0));
        1
    });
}
