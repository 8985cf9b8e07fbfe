//! What the library shows partway through a tick.

use crate::obstacle::{Obstacle, SURELY};
use crate::random::{random_carton, SEEDS};
use crate::run::{check_each, frame, in_degrees, record_each, Run};
use stet_carton::*;

/// How many equal parts each tick is cut into.
const PARTS: u32 = 32;

/// Folds a random carton again, asking for moments this time.
#[test]
fn every_moment_keeps_the_rules_and_asking_for_it_changes_nothing() {
    // slow/moments.sh asks for all of them.
    let stride = std::env::var("MOMENT_STRIDE").map_or(20, |text| text.parse().unwrap());
    let runs = record_each(SEEDS.step_by(stride));
    check_each(&runs, |run| run.seed, check_run);
}

/// Returns how many ticks had a route that wasn't straight.
fn check_run(run: &Run) -> usize {
    let mut folding = Folding::new(&random_carton(run.seed).0, &run.folds).unwrap();
    let mut bent = 0;
    for tick in 1..run.frames.len() {
        folding.step().unwrap();
        for (moment, end) in [(1.0, &run.frames[tick]), (0.0, &run.frames[tick - 1])] {
            assert_eq!(degrees_at(&folding, moment), end.degrees);
            assert_eq!(folding.poses_at(moment).unwrap(), end.poses);
        }

        let shown: Vec<_> = (0..=PARTS)
            .map(|part| f64::from(part) / f64::from(PARTS))
            .map(|moment| (moment, degrees_at(&folding, moment)))
            .collect();
        check_clear(run, tick, &shown);
        check_folds(run, tick, &shown);
        for pair in shown.windows(2).filter(|pair| pair[0].1 != pair[1].1) {
            check_poses(run, &folding, &pair[1]);
            check_no_jump(&folding, pair[0].clone(), pair[1].clone());
        }

        let creases = 0..run.shape.design.creases.len();
        let moving: Vec<_> = creases.filter(|&c| !is_still(&shown, c)).collect();
        let is_even = |&crease: &usize| is_even(&shown, crease);
        let is_held = |&crease: &usize| run.is_held(crease, tick);
        if moving.len() == 1 || moving.iter().all(is_held) {
            assert!(moving.iter().all(is_even), "tick {tick}");
        }
        bent += usize::from(!moving.iter().all(is_even));
        assert!(frame(&folding) == run.frames[tick], "tick {tick}");
    }

    assert_eq!(folding.report().unwrap(), run.report);
    bent
}

/// A moment, and the creases' angles at it.
type Shown = (f64, Vec<f64>);

fn degrees_at(folding: &Folding, moment: f64) -> Vec<f64> {
    let angles = folding.crease_angles_at(moment).unwrap();
    angles.into_iter().map(in_degrees).collect()
}

fn is_still(shown: &[Shown], crease: usize) -> bool {
    shown
        .iter()
        .all(|each| each.1[crease] == shown[0].1[crease])
}

fn is_even(shown: &[Shown], crease: usize) -> bool {
    let (from, to) = (shown[0].1[crease], shown[shown.len() - 1].1[crease]);
    shown
        .iter()
        .all(|(moment, degrees)| (degrees[crease] - (from + (to - from) * moment)).abs() < 2e-6)
}

/// No panel is shown inside another, and no bond torn.
fn check_clear(run: &Run, tick: usize, shown: &[Shown]) {
    let obstacles = Obstacle::all(run, tick);
    for pair in shown.windows(2).filter(|pair| pair[0].1 != pair[1].1) {
        let (moment, degrees) = &pair[1];
        let met = obstacles.iter().find(|o| o.is_met(run, degrees, SURELY));
        assert_eq!(met, None, "tick {tick}, moment {moment}");
    }
}

/// A stopped fold keeps still. The others keep in step, whatever else moves.
fn check_folds(run: &Run, tick: usize, shown: &[Shown]) {
    for stop in &run.report.obstructions {
        assert!(stop.tick != tick as i64 || is_still(shown, run.folds[stop.fold].crease));
    }

    let (from, to) = (&run.frames[tick - 1].degrees, &run.frames[tick].degrees);
    let turn = |crease: usize| to[crease] - from[crease];
    let held = (0..to.len()).filter(|&crease| run.is_held(crease, tick));
    let by_size = |&a: &usize, &b: &usize| turn(a).abs().total_cmp(&turn(b).abs());
    let Some(fastest) = held.clone().max_by(by_size).filter(|&c| turn(c) != 0.0) else {
        return;
    };
    for (_, degrees) in shown {
        let part = (degrees[fastest] - from[fastest]) / turn(fastest);
        for crease in held.clone() {
            assert!((degrees[crease] - from[crease] - turn(crease) * part).abs() < 4e-6);
        }
    }
}

/// The poses go with the angles, but for the rounding of those.
fn check_poses(run: &Run, folding: &Folding, (moment, degrees): &Shown) {
    for (panel, pose) in folding.poses_at(*moment).unwrap().iter().enumerate() {
        assert!(run.is_posed(degrees, panel, pose, 1e-4));
    }
}

/// Closes in on the fastest move between two moments, which would stay as large if it were a jump.
fn check_no_jump(folding: &Folding, mut early: Shown, mut late: Shown) {
    let turn = |a: &Shown, b: &Shown| {
        let turns = a.1.iter().zip(&b.1).map(|(a, b)| (a - b).abs());
        turns.fold(0.0, f64::max)
    };
    while turn(&early, &late) > 1e-3 {
        assert!(late.0 - early.0 > 1e-9, "{early:?} {late:?}");
        let moment = (early.0 + late.0) / 2.0;
        let middle = (moment, degrees_at(folding, moment));
        if turn(&early, &middle) > turn(&middle, &late) {
            late = middle;
        } else {
            early = middle;
        }
    }
}
