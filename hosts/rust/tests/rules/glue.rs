//! When joints bond, and that they then hold.

use crate::plain::distance;
use crate::run::check_runs;
use stet_carton::*;

#[test]
fn glue_bonds_only_after_a_full_touch_and_then_holds() {
    check_runs(|run| {
        for bond in &run.report.bonded {
            let joint @ Joint {
                tab,
                landing,
                ticks,
            } = &run.shape.design.joints[bond.joint];
            let tick = bond.tick as usize;
            for frame in &run.frames[tick - *ticks as usize..=tick] {
                assert!(run
                    .shape
                    .overlap(&frame.degrees, tab.panel, landing.panel, -0.25 - 1e-9));
                assert!(
                    run.opposition(frame, (tab.panel, tab.face), (landing.panel, landing.face))
                        > 0.99
                );
            }

            let anchors = run.tab_corners(joint, &run.frames[tick]);
            for frame in &run.frames[tick..] {
                let corners = run.tab_corners(joint, frame);
                assert!(corners
                    .iter()
                    .zip(&anchors)
                    .all(|(a, b)| distance(*a, *b) <= 0.25));
            }
        }
        run.report.bonded.len()
    });
}
