//! Which panels lie on which.

use crate::plain::{outward, Shape, ROUNDING};
use crate::run::check_runs;
use stet_carton::*;

/// The narrowest gap between a pair's faces, if they lie over each other within 30 degrees.
fn gap(shape: &Shape, degrees: &[f64], pair: Stacking) -> Option<f64> {
    let [upper, lower] =
        [(pair.upper, pair.upper_face), (pair.lower, pair.lower_face)].map(|(panel, face)| Patch {
            panel,
            face,
            outline: shape.design.panels[panel].outline.clone(),
        });
    Some(shape.gaps(degrees, &upper, &lower, 30.0)?.0)
}

fn is_close(gap: f64) -> bool {
    gap <= 0.75 + ROUNDING
}

/// The upper panel is the one that's folded toward the other. Failing that, it's one that's folded
/// at all, and then the one with the higher number. A bend of up to 30 degrees is as good as flat,
/// unless there's no sharper one between the two, and then each panel's are added up.
fn is_right_way_up(shape: &Shape, degrees: &[f64], pair: Stacking) -> bool {
    let is_sharp = |bend: &f64| bend.abs() > 30.0;
    let mut between = shape.between(pair.upper, pair.lower);
    let has_fold = between.any(|crease| is_sharp(&degrees[crease]));
    let rank = |panel, face, other| {
        let mut bends = shape
            .between(panel, other)
            .filter(|&crease| shape.hangs_from(panel, crease) && degrees[crease] != 0.0)
            .map(|crease| degrees[crease] * outward(face));
        let bend = if has_fold {
            bends.find(is_sharp)
        } else {
            bends.reduce(|sum, bend| sum + bend)
        };
        (bend.map(|bend| bend > ROUNDING), panel)
    };
    rank(pair.upper, pair.upper_face, pair.lower) > rank(pair.lower, pair.lower_face, pair.upper)
}

/// Tries each face of each panel on each face of every other.
fn lying_together(shape: &Shape, degrees: &[f64]) -> Vec<Stacking> {
    let faces = (0..shape.design.panels.len())
        .flat_map(|panel| [(panel, Face::Front), (panel, Face::Back)]);
    let mut found = Vec::new();
    for (upper, upper_face) in faces.clone() {
        for (lower, lower_face) in faces.clone().filter(|&(lower, _)| lower != upper) {
            let pair = Stacking {
                upper,
                upper_face,
                lower,
                lower_face,
            };
            if is_right_way_up(shape, degrees, pair)
                && gap(shape, degrees, pair).is_some_and(is_close)
            {
                found.push(pair);
            }
        }
    }
    found
}

fn panels(pair: &Stacking) -> (usize, usize) {
    (pair.upper.min(pair.lower), pair.upper.max(pair.lower))
}

#[test]
fn panels_are_listed_as_soon_as_they_lie_on_each_other_and_no_sooner() {
    check_runs(|run| {
        let mut count = 0;
        for frames in run.frames.windows(2) {
            let (before, after) = (&frames[0].stackings, &frames[1].stackings);
            let kept: Vec<_> = before
                .iter()
                .copied()
                .filter(|pair| after.contains(pair))
                .collect();
            let mut added = after
                .strip_prefix(&kept[..])
                .expect("in the order that they met")
                .to_vec();
            added.sort();

            let mut expected = lying_together(&run.shape, &frames[1].degrees);
            expected.retain(|pair| !kept.iter().any(|other| panels(other) == panels(pair)));
            assert_eq!(added, expected);
            count += added.len();
        }
        count
    });
}

#[test]
fn a_pair_is_dropped_exactly_when_it_is_unfolded() {
    check_runs(|run| {
        let mut count = 0;
        for tick in 1..run.frames.len() {
            let (before, after) = (&run.frames[tick - 1], &run.frames[tick]);
            let folded = run.folded(tick);
            for &pair in &before.stackings {
                let [gap_before, gap_folded] = [&before.degrees, &folded]
                    .map(|degrees| gap(&run.shape, degrees, pair).unwrap_or(f64::INFINITY));
                let was_opened = gap_folded > gap_before + ROUNDING;
                let is_unfolded = gap(&run.shape, &after.degrees, pair)
                    .is_none_or(|gap| was_opened && !is_close(gap));
                assert_eq!(
                    after.stackings.contains(&pair),
                    !is_unfolded,
                    "{pair:?} in tick {tick}"
                );
                count += usize::from(is_unfolded);
            }
        }
        count
    });
}

#[test]
fn a_pair_never_trades_places_and_is_only_dropped_if_a_crease_between_them_turns() {
    check_runs(|run| {
        for frames in run.frames.windows(2) {
            let (before, after) = (&frames[0], &frames[1]);
            for pair in &before.stackings {
                let swapped = Stacking {
                    upper: pair.lower,
                    upper_face: pair.lower_face,
                    lower: pair.upper,
                    lower_face: pair.upper_face,
                };
                assert!(!after.stackings.contains(&swapped));

                let mut between = run.shape.between(pair.upper, pair.lower);
                let has_turned =
                    between.any(|crease| before.degrees[crease] != after.degrees[crease]);
                assert!(has_turned || after.stackings.contains(pair));
            }
        }
        run.frames.last().unwrap().stackings.len()
    });
}
