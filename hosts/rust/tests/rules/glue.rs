//! When joints bond, and that they then hold.

use crate::plain::ROUNDING;
use crate::run::{check_runs, Run};
use stet_carton::*;

/// For the end of each tick, how many whole ticks the patches have touched for, if they touch.
fn touch_lengths(run: &Run, Joint { tab, landing, .. }: &Joint) -> Vec<Option<usize>> {
    let is_touching = |degrees: &[f64]| {
        let gaps = run.shape.gaps(degrees, tab, landing, 5.0);
        gaps.is_some_and(|(_, widest)| widest <= 0.25 + ROUNDING)
    };
    let mut length = None;
    let mut lengths = Vec::new();
    for (tick, frame) in run.frames.iter().enumerate() {
        let mut between = run.shape.between(tab.panel, landing.panel);
        let is_pushed = tick > 0 && between.any(|crease| run.pushed_to(crease, tick).is_some());
        if is_pushed && !is_touching(&run.folded(tick)) {
            length = None;
        }
        length = is_touching(&frame.degrees).then(|| length.map_or(0, |ticks| ticks + 1));
        lengths.push(length);
    }
    lengths
}

/// What the report should say of the joints, going by the creases' angles alone.
fn expected_joints(run: &Run) -> (Vec<BondedJoint>, Vec<MissedJoint>) {
    let (mut bonded, mut missed) = (vec![], vec![]);
    for (joint, design) in run.shape.design.joints.iter().enumerate() {
        let lengths = touch_lengths(run, design);
        match lengths
            .iter()
            .position(|&length| length == Some(design.ticks as usize))
        {
            Some(tick) => bonded.push(BondedJoint {
                joint,
                tick: tick as i64,
            }),
            None => missed.push(MissedJoint {
                joint,
                longest_touch: lengths.into_iter().flatten().max(),
            }),
        }
    }
    (bonded, missed)
}

#[test]
fn a_joint_bonds_in_the_very_tick_that_its_patches_have_touched_for_the_full_count() {
    check_runs(|run| {
        assert_eq!(run.report.bonded, expected_joints(run).0);
        run.report.bonded.len()
    });
}

#[test]
fn every_other_joint_is_missed_with_its_longest_touch() {
    check_runs(|run| {
        assert_eq!(run.report.missed, expected_joints(run).1);
        let missed = run.report.missed.iter();
        missed.filter(|miss| miss.longest_touch.is_some()).count()
    });
}

#[test]
fn a_bond_never_ends_a_tick_stretched_by_more_than_a_quarter_of_the_thickness() {
    check_runs(|run| {
        for &bond in &run.report.bonded {
            for frame in &run.frames[bond.tick as usize..] {
                assert!(run.stretch(bond, &frame.degrees) <= 0.25);
            }
        }
        run.report.bonded.len()
    });
}
