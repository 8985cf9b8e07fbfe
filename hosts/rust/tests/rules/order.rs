//! Tries the swaps that a wrong order suggests, and those that it passes over.

use crate::obstacle::{collides, look_closely, with_angle, Obstacle, REALLY, SURELY};
use crate::run::{check_runs, in_degrees, Run};
use crate::timing::Timing;
use stet_carton::*;

/// The folds that had begun by the time of a stop, in order of time.
fn begun(run: &Run, stop: &Obstruction) -> Vec<usize> {
    let mut folds: Vec<_> = (0..run.folds.len()).collect();
    folds.retain(|&fold| i64::from(run.folds[fold].start) < stop.tick);
    folds.sort_by_key(|&fold| run.folds[fold].start);
    folds
}

/// Those of them that turn another crease between the stop's two panels.
fn rivals(run: &Run, stop: &Obstruction) -> Vec<usize> {
    let (pair, ours) = (Obstacle::named_by(run, stop), run.folds[stop.fold].crease);
    let mut folds = begun(run, stop);
    folds.retain(|&fold| run.folds[fold].crease != ours && pair.spans(run, run.folds[fold].crease));
    folds
}

/// The angles after each tick, from when both the stopped fold and its rival had begun, if the
/// folds that hadn't arrived went on as planned, and the other creases were as they are.
fn as_planned(run: &Run, stop: &Obstruction, rival: usize) -> Vec<Vec<f64>> {
    let stops = &run.report.obstructions;
    let was_stopped = |fold| {
        stops
            .iter()
            .any(|each| each.fold == fold && each.tick < stop.tick)
    };
    let mut unfinished = vec![None; run.shape.design.creases.len()];
    for index in begun(run, stop) {
        let fold = run.folds[index];
        let is_unfinished = was_stopped(index) || stop.tick <= i64::from(fold.arrival());
        unfinished[fold.crease] = is_unfinished.then_some(fold);
    }

    let first = run.folds[stop.fold].start.max(run.folds[rival].start);
    let ends = unfinished.iter().flatten().map(|fold| fold.arrival());
    let after = |tick: u32| {
        let mut degrees = run.frames[stop.tick as usize - 1].degrees.clone();
        for fold in unfinished.iter().flatten() {
            let from = run.frames[fold.start as usize].degrees[fold.crease];
            degrees[fold.crease] = from + (in_degrees(fold.to) - from) * fold.progress(tick);
        }
        degrees
    };
    (first..=ends.max().unwrap()).map(after).collect()
}

/// The same, but the rival's crease waits, and then makes each of its folds from the rival on.
fn swapped(run: &Run, stop: &Obstruction, rival: usize) -> Vec<Vec<f64>> {
    let Fold { crease, start, .. } = run.folds[rival];
    let mut route = as_planned(run, stop, rival);
    for degrees in &mut route {
        degrees[crease] = run.frames[start as usize].degrees[crease];
    }
    for fold in begun(run, stop).into_iter().map(|fold| run.folds[fold]) {
        if fold.crease == crease && fold.start >= start {
            route.push(with_angle(
                &route[route.len() - 1],
                crease,
                in_degrees(fold.to),
            ));
        }
    }
    route
}

#[test]
fn the_swap_that_a_wrong_order_suggests_is_what_clears_its_panels() {
    check_runs(|run| {
        let mut swaps = 0;
        for stop in &run.report.obstructions {
            if let Cause::WrongOrder {
                should_precede: rival,
                ..
            } = stop.cause
            {
                assert!(rivals(run, stop).contains(&rival));
                assert!(!collides(
                    run,
                    stop,
                    &swapped(run, stop, rival),
                    SURELY,
                    200
                ));
                let planned = as_planned(run, stop, rival);
                assert!(look_closely(|count| collides(
                    run, stop, &planned, REALLY, count
                )));
                swaps += 1;
            }
        }
        swaps
    });
}

/// The start of the most recent swap that a wait may have been advised in place of.
fn latest_carrier(run: &Run, stop: &Obstruction) -> Option<u32> {
    let may_be_swapped = |&rival: &usize| {
        let planned = as_planned(run, stop, rival);
        run.carries(rival, stop.fold)
            && !collides(run, stop, &swapped(run, stop, rival), SURELY, 200)
            && look_closely(|count| collides(run, stop, &planned, REALLY, count))
    };
    let carriers = rivals(run, stop).into_iter().filter(may_be_swapped);
    carriers.map(|rival| run.folds[rival].start).max()
}

#[test]
fn no_swap_is_overlooked_and_the_most_recent_is_suggested() {
    check_runs(|run| {
        let mut swaps = 0;
        for stop in &run.report.obstructions {
            let suggested_start = match stop.cause {
                Cause::Collision { .. } => None,
                Cause::WrongOrder { should_precede, .. } => Some(run.folds[should_precede].start),
                Cause::TooSoon { .. } => latest_carrier(run, stop),
                Cause::Glued { .. } => continue,
            };
            let mut passed_over = rivals(run, stop);
            passed_over.retain(|&rival| Some(run.folds[rival].start) > suggested_start);
            for rival in passed_over {
                if collides(run, stop, &as_planned(run, stop, rival), SURELY, 50) {
                    let swap = swapped(run, stop, rival);
                    assert!(look_closely(|count| collides(
                        run, stop, &swap, REALLY, count
                    )));
                    swaps += 1;
                }
            }
        }
        swaps
    });
}
