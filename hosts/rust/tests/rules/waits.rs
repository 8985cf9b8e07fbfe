//! Tries the wait that a stopped fold is told to make, and those that it isn't told of.

use crate::obstacle::{collides, look_closely, with_angle, Obstacle, REALLY, SURELY};
use crate::run::{check_runs, in_degrees, Run};
use crate::timing::Timing;
use stet_carton::*;

/// The fold that a stop is told to come after.
fn awaited(stop: &Obstruction) -> Option<usize> {
    match stop.cause {
        Cause::TooSoon { should_follow, .. } => Some(should_follow),
        _ => None,
    }
}

/// The folds that it could wait for, in the order that they arrive and then by number.
fn awaitable(run: &Run, stop: &Obstruction) -> Vec<usize> {
    let (pair, ours) = (Obstacle::named_by(run, stop), run.folds[stop.fold]);
    let mut folds: Vec<_> = (0..run.folds.len()).collect();
    folds.retain(|&index| {
        let fold = &run.folds[index];
        fold.crease != ours.crease && pair.spans(run, fold.crease) && fold.arrival() > ours.start
    });
    folds.sort_by_key(|&index| run.folds[index].arrival());
    folds
}

/// The last tick whose end a crease would have reached just the same, had the stopped fold waited.
/// It's `None` if the crease was pushed and another fold may have done that.
fn last_undisturbed(run: &Run, stop: &Obstruction, crease: usize) -> Option<u32> {
    let mut ticks = run.folds[stop.fold].start + 1..stop.tick as u32;
    let Some(tick) = ticks.find(|&tick| run.pushed_to(crease, tick as usize).is_some()) else {
        return Some(stop.tick as u32 - 1);
    };
    let is_turning = |fold: &&Fold| fold.is_turning(tick);
    (run.folds.iter().filter(is_turning).count() == 1).then_some(tick - 1)
}

/// Another crease's angle at the end of a tick, while the stopped fold waits.
fn angle_meanwhile(run: &Run, stop: &Obstruction, crease: usize, tick: u32) -> Option<f64> {
    let known = last_undisturbed(run, stop, crease)?;
    let really = |tick: u32| run.frames[tick.min(known) as usize].degrees[crease];
    let mut folds = awaitable(run, stop);
    folds.retain(|&index| run.folds[index].crease == crease);

    let mut angle = really(folds.first().map_or(known, |&first| run.folds[first].start));
    for (place, &index) in folds.iter().enumerate() {
        let fold = &run.folds[index];
        let mut stops = run.report.obstructions.iter();
        let mut later = folds[place + 1..].iter();
        let is_at_rest = fold.arrival() <= known
            && stops.all(|each| each.fold != index)
            && later.all(|&next| run.folds[next].start > known);
        let end = if is_at_rest {
            really(known)
        } else {
            in_degrees(fold.to)
        };
        angle += (end - angle) * fold.progress(tick);
    }
    Some(angle)
}

/// The angles after each tick until `other` has arrived, and then once the stopped fold has turned.
fn waiting(run: &Run, stop: &Obstruction, other: usize) -> Option<Vec<Vec<f64>>> {
    let (pair, ours) = (Obstacle::named_by(run, stop), run.folds[stop.fold]);
    let mut route = Vec::new();
    for tick in ours.start..=run.folds[other].arrival() {
        let mut degrees = run.frames[ours.start as usize].degrees.clone();
        for (crease, angle) in degrees.iter_mut().enumerate() {
            if crease != ours.crease && pair.spans(run, crease) {
                *angle = angle_meanwhile(run, stop, crease, tick)?;
            }
        }
        route.push(degrees);
    }
    route.push(with_angle(route.last()?, ours.crease, in_degrees(ours.to)));
    Some(route)
}

#[test]
fn the_wait_that_a_fold_is_told_to_make_really_clears_its_panels() {
    check_runs(|run| {
        let mut waits = 0;
        for stop in &run.report.obstructions {
            let Some(other) = awaited(stop) else { continue };
            assert!(awaitable(run, stop).contains(&other), "{stop}");
            if let Some(route) = waiting(run, stop, other) {
                assert!(!collides(run, stop, &route, SURELY, 200), "{stop}");
                waits += 1;
            }
        }
        waits
    });
}

#[test]
fn no_wait_is_overlooked_and_the_shortest_is_suggested() {
    check_runs(|run| {
        let mut waits = 0;
        for stop in &run.report.obstructions {
            match stop.cause {
                Cause::Glued { .. } => continue,
                Cause::WrongOrder { should_precede, .. }
                    if !run.carries(should_precede, stop.fold) =>
                {
                    continue
                }
                _ => {}
            }

            let others = awaitable(run, stop).into_iter();
            let passed_over = others.take_while(|&other| Some(other) != awaited(stop));
            for route in passed_over.filter_map(|other| waiting(run, stop, other)) {
                let is_blocked = look_closely(|count| collides(run, stop, &route, REALLY, count));
                assert!(is_blocked, "{stop}");
                waits += 1;
            }
        }
        waits
    });
}
