//! Where panels go, and what stops them.

use crate::obstacle::{is_blocked, look_closely, with_angle, Obstacle, NEARLY, REALLY, SURELY};
use crate::run::{check_runs, in_degrees, moments, Run};
use std::collections::HashSet;
use stet_carton::*;

#[test]
fn panels_keep_their_shape_and_stay_on_their_creases() {
    check_runs(|run| {
        for frame in &run.frames {
            for (panel, pose) in frame.poses.iter().enumerate() {
                assert!(run.is_posed(&frame.degrees, panel, pose, 1e-9));
            }
        }
        1
    });
}

/// Whether a straight move during this tick keeps clear of every obstacle.
fn is_clear(run: &Run, tick: usize, from: &[f64], to: &[f64]) -> bool {
    Obstacle::all(run, tick).into_iter().all(|obstacle| {
        let is_moving = (0..to.len()).any(|c| from[c] != to[c] && obstacle.spans(run, c));
        !obstacle.blocks(run, from, to, SURELY, if is_moving { 24 } else { 1 })
    })
}

/// Whether the creases can make a move by clear legs, in each of which some of them turn through
/// one of this many equal parts of their way. None ever turns back.
fn has_clear_route(run: &Run, tick: usize, from: &[f64], to: &[f64], parts: u32) -> bool {
    let degrees = |done: &[u32]| -> Vec<f64> {
        let angle = |c: usize| from[c] + (to[c] - from[c]) * f64::from(done[c]) / f64::from(parts);
        (0..to.len()).map(angle).collect()
    };
    let start = (0..to.len()).map(|c| if from[c] == to[c] { parts } else { 0 });
    let (mut open, mut seen) = (vec![start.collect::<Vec<_>>()], HashSet::new());
    while let Some(done) = open.pop() {
        let unfinished: Vec<_> = (0..to.len()).filter(|&c| done[c] < parts).collect();
        if unfinished.is_empty() {
            return true;
        }
        for chosen in 1..1 << unfinished.len() {
            let mut next = done.clone();
            for (bit, &crease) in unfinished.iter().enumerate() {
                next[crease] += chosen >> bit & 1;
            }
            if !seen.contains(&next) && is_clear(run, tick, &degrees(&done), &degrees(&next)) {
                seen.insert(next.clone());
                open.push(next);
            }
        }
    }
    false
}

#[test]
fn no_panel_passes_through_another_and_no_bond_tears() {
    check_runs(|run| {
        for tick in 1..run.frames.len() {
            let (before, after) = (&run.frames[tick - 1].degrees, &run.frames[tick].degrees);
            let folded = &run.folded(tick);

            // A push takes a curved route, which replays.rs follows. Only its end is checked here.
            let is_straight = *folded == run.unpushed(tick);
            let start = if is_straight { before } else { folded };
            assert!(before == folded || is_clear(run, tick, start, folded));

            // Springs move straight, unless one is blocked and has to follow the others.
            if folded != after && !is_clear(run, tick, folded, after) {
                assert!(is_blocked(run, tick, folded, &run.sprung(tick)));
                let has_route = |parts| has_clear_route(run, tick, folded, after, parts);
                assert!([1, 8, 64].into_iter().any(has_route), "tick {tick}");
            }
        }
        run.report.obstructions.len()
    });
}

/// The steps that may have been tried when a fold was stopped: all of the tick's folds together,
/// and then without each of those that were stopped before it, in turn.
fn steps_tried(run: &Run, stop: &Obstruction) -> Vec<Vec<f64>> {
    let tick = stop.tick as usize;
    let mut steps = vec![run.wanted(tick)];
    let earlier = run
        .report
        .obstructions
        .iter()
        .take_while(|&each| each != stop);
    for other in earlier.filter(|other| other.tick == stop.tick) {
        let crease = run.folds[other.fold].crease;
        steps.push(with_angle(
            &steps[steps.len() - 1],
            crease,
            in_degrees(other.angle),
        ));
    }
    steps
}

/// Whether a step meets the obstacle, and this crease is one of those to blame: it would meet it
/// alone, or else none would.
fn is_to_blame(
    run: &Run,
    obstacle: Obstacle,
    crease: usize,
    from: &[f64],
    to: &[f64],
    count: u32,
) -> bool {
    let alone = |crease, limits, count| {
        obstacle.blocks(
            run,
            from,
            &with_angle(from, crease, to[crease]),
            limits,
            count,
        )
    };
    from[crease] != to[crease]
        && obstacle.spans(run, crease)
        && obstacle.blocks(run, from, to, REALLY, count)
        && (alone(crease, REALLY, count) || !(0..to.len()).any(|other| alone(other, SURELY, 50)))
}

/// Whether the folds of a tick may have pushed something on the way to a stop. Their straight steps
/// then don't show what was in their way, so replays.rs checks such stops.
fn may_push(run: &Run, tick: usize) -> bool {
    let mut creases = run.shape.design.creases.iter().enumerate();
    creases.any(|(index, crease)| crease.push_limit.is_some() && !run.is_held(index, tick))
}

fn check_stop(run: &Run, stop: &Obstruction) {
    let (tick, crease) = (stop.tick as usize, run.folds[stop.fold].crease);
    let (from, obstacle) = (&run.frames[tick - 1].degrees, Obstacle::named_by(run, stop));
    assert_eq!(
        [from[crease], run.frames[tick].degrees[crease]],
        [in_degrees(stop.angle); 2]
    );
    assert!(run.folds[stop.fold].start < tick as u32);
    if let Obstacle::Panels(panel, _) = obstacle {
        assert!(run.shape.hangs_from(panel, crease));
    }

    if may_push(run, tick) {
        return;
    }

    let steps = steps_tried(run, stop);
    let is_justified = |count| {
        steps
            .iter()
            .any(|to| is_to_blame(run, obstacle, crease, from, to, count))
    };
    assert!(look_closely(is_justified), "{stop:?}");
}

#[test]
fn every_stopped_fold_really_had_that_panel_or_bond_in_its_way() {
    check_runs(|run| {
        let stops = &run.report.obstructions;
        for (index, stop) in stops.iter().enumerate() {
            check_stop(run, stop);
            assert!(stops[..index]
                .iter()
                .all(|earlier| earlier.fold != stop.fold && earlier.tick <= stop.tick));
        }
        stops
            .iter()
            .filter(|stop| matches!(stop.cause, Cause::Glued { .. }))
            .count()
    });
}

#[test]
fn no_fold_is_stopped_by_something_that_it_has_no_part_in() {
    check_runs(|run| {
        for stop in &run.report.obstructions {
            let (tick, crease) = (stop.tick as usize, run.folds[stop.fold].crease);
            let (from, to) = (&run.frames[tick - 1].degrees, run.wanted(tick));
            let obstacle = Obstacle::named_by(run, stop);
            assert!(
                may_push(run, tick) || obstacle.is_brought_on_by(run, crease, from, &to),
                "{stop:?}"
            );
        }
        run.report.obstructions.len()
    });
}

#[test]
fn the_first_obstruction_in_a_tick_is_the_one_that_is_met_first() {
    check_runs(|run| {
        let mut contested = 0;
        for stops in run.report.obstructions.chunk_by(|a, b| a.tick == b.tick) {
            let (tick, first) = (stops[0].tick as usize, Obstacle::named_by(run, &stops[0]));
            let (from, wanted) = (&run.frames[tick - 1].degrees, run.wanted(tick));
            let obstacles = Obstacle::all(run, tick);
            let too_far = moments(from, &wanted, 50).find(|degrees| {
                obstacles
                    .iter()
                    .any(|each| each.is_met(run, degrees, SURELY))
            });
            if let Some(to) = too_far.filter(|_| !may_push(run, tick)) {
                assert!(look_closely(
                    |count| first.blocks(run, from, &to, NEARLY, count)
                ));
                contested += usize::from(stops.len() > 1);
            }
        }
        contested
    });
}

#[test]
fn a_held_crease_follows_its_fold_until_that_is_stopped_and_never_springs() {
    check_runs(|run| {
        let mut springs = 0;
        for tick in 1..run.frames.len() {
            for (crease, folded) in run.folded(tick).into_iter().enumerate() {
                if (run.frames[tick].degrees[crease] - folded).abs() > in_degrees(1) {
                    assert!(!run.is_held(crease, tick));
                    springs += 1;
                }
            }
        }
        springs
    });
}
