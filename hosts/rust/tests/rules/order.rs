//! Tries the swaps that a wrong order suggests, and those that it passes over.

use crate::obstacle::{look_closely, with_angle, Limits, Obstacle, REALLY, SURELY};
use crate::run::{check_runs, in_degrees, Run};
use stet_carton::*;

/// The folds that had begun by the time of a stop, in order of time.
fn begun(run: &Run, stop: &Obstruction) -> Vec<usize> {
    let mut folds: Vec<_> = (0..run.folds.len()).collect();
    folds.retain(|&fold| i64::from(run.folds[fold].start) < stop.tick);
    folds.sort_by_key(|&fold| run.folds[fold].start);
    folds
}

/// Those of them that turn another crease between the stop's two panels.
fn rivals(run: &Run, stop: &Obstruction) -> Vec<usize> {
    let (pair, ours) = (Obstacle::named_by(run, stop), run.folds[stop.fold].crease);
    let mut folds = begun(run, stop);
    folds.retain(|&fold| run.folds[fold].crease != ours && pair.spans(run, run.folds[fold].crease));
    folds
}

#[derive(Clone, Copy)]
enum Rival {
    TakenBack(usize),
    LeftAsItIs(usize),
}

/// Makes the stopped fold again from its start, and then turns the rival's crease, and then the
/// rest, to where the plan had sent them. Returns whether the stop's two panels collide.
fn collides(run: &Run, stop: &Obstruction, rival: Rival, limits: Limits, count: u32) -> bool {
    let mut start = run.frames[stop.tick as usize - 1].degrees.clone();
    let mut goal = start.clone();
    for fold in begun(run, stop) {
        goal[run.folds[fold].crease] = in_degrees(run.folds[fold].to);
    }

    let (theirs, taken_back) = match rival {
        Rival::TakenBack(fold) => (run.folds[fold].crease, vec![stop.fold, fold]),
        Rival::LeftAsItIs(fold) => (run.folds[fold].crease, vec![stop.fold]),
    };
    for fold in taken_back.into_iter().map(|fold| run.folds[fold]) {
        start[fold.crease] = run.frames[fold.start as usize].degrees[fold.crease];
    }

    let ours = run.folds[stop.fold].crease;
    let one = with_angle(&start, ours, goal[ours]);
    let both = with_angle(&one, theirs, goal[theirs]);
    let pair = Obstacle::named_by(run, stop);
    pair.is_met(run, &start, limits)
        || [start, one, both, goal]
            .windows(2)
            .any(|leg| pair.blocks(run, &leg[0], &leg[1], limits, count))
}

/// Whether a rival's crease was turning in the tick of the stop, or else was in the way.
fn has_a_part(run: &Run, stop: &Obstruction, rival: usize, limits: Limits, count: u32) -> bool {
    let (tick, crease) = (stop.tick as usize, run.folds[rival].crease);
    run.folded(tick, tick)[crease] != run.frames[tick - 1].degrees[crease]
        || collides(run, stop, Rival::LeftAsItIs(rival), limits, count)
}

#[test]
fn the_swap_that_a_wrong_order_suggests_is_what_clears_its_panels() {
    check_runs(|run| {
        let mut swaps = 0;
        for stop in &run.report.obstructions {
            if let Cause::WrongOrder {
                should_precede: rival,
                ..
            } = stop.cause
            {
                assert!(rivals(run, stop).contains(&rival));
                assert!(!collides(run, stop, Rival::TakenBack(rival), SURELY, 200));
                assert!(look_closely(|count| has_a_part(
                    run, stop, rival, REALLY, count
                )));
                swaps += 1;
            }
        }
        swaps
    });
}

#[test]
fn no_swap_is_overlooked_and_the_most_recent_is_suggested() {
    check_runs(|run| {
        let mut swaps = 0;
        for stop in &run.report.obstructions {
            let suggested_start = match stop.cause {
                Cause::Collision { .. } => None,
                Cause::WrongOrder { should_precede, .. } => Some(run.folds[should_precede].start),
                Cause::Glued { .. } => continue,
            };
            let mut passed_over = rivals(run, stop);
            passed_over.retain(|&rival| Some(run.folds[rival].start) > suggested_start);
            for rival in passed_over {
                if has_a_part(run, stop, rival, SURELY, 50) {
                    let swap = Rival::TakenBack(rival);
                    assert!(look_closely(|count| collides(
                        run, stop, swap, REALLY, count
                    )));
                    swaps += 1;
                }
            }
        }
        swaps
    });
}
