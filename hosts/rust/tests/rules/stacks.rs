//! Which panels lie on which.

use crate::run::check_runs;
use stet_carton::*;

#[test]
fn stacked_flaps_face_each_other_and_never_trade_places() {
    check_runs(|run| {
        for pair in run.frames.windows(2) {
            for &Stacking {
                upper,
                upper_face,
                lower,
                lower_face,
            } in &pair[0].stackings
            {
                assert!(
                    run.shape.opposition(
                        &pair[0].degrees,
                        (upper, upper_face),
                        (lower, lower_face)
                    ) > 0.866
                );
                let swapped = Stacking {
                    upper: lower,
                    upper_face: lower_face,
                    lower: upper,
                    lower_face: upper_face,
                };
                assert!(!pair[1].stackings.contains(&swapped));
            }

            // A pair can only be dropped if a crease between them has turned.
            for dropped in pair[0]
                .stackings
                .iter()
                .filter(|each| !pair[1].stackings.contains(each))
            {
                assert!((0..run.shape.design.creases.len()).any(|crease| {
                    run.shape.is_between(crease, dropped.upper, dropped.lower)
                        && pair[0].degrees[crease] != pair[1].degrees[crease]
                }));
            }
        }
        run.frames.last().unwrap().stackings.len()
    });
}
