use shipping_case::*;
use stet_carton::*;

fn finished(design: &Design, folds: &[Fold]) -> Folding {
    let mut folding = Folding::new(design, folds).unwrap();
    folding.finish().unwrap();
    folding
}

#[test]
fn the_long_flaps_close_one_thickness_above_the_short_ones() {
    let design = design();
    let poses = finished(&design, &plan(&STAGES, 120)).poses().unwrap();
    for (name, layers) in [
        ("left flap", 0.5),
        ("right flap", 0.5),
        ("front flap", 1.5),
        ("back flap", 1.5),
    ] {
        let [x, y, _, origin] = poses[panel(name)].columns;
        for corner in &design.panels[panel(name)].outline {
            let height = x[1] * corner.x + y[1] * corner.y + origin[1];
            assert_eq!(height, HEIGHT + layers * THICKNESS, "{name}");
        }
    }
}

#[test]
fn a_bad_design_comes_back_with_its_reason() {
    let mut design = design();
    design.panels[2].outline.swap(0, 1);
    let Err(stet::Error::Failed(error)) = Folding::new(&design, &[]) else {
        panic!("a crossed outline should be refused");
    };
    assert_eq!(error, DesignError::PanelNotConvex(2));
    assert_eq!(error.to_string(), "panel 2 isn't a convex polygon");
}

#[test]
fn a_number_out_of_range_is_rejected_before_the_call() {
    for (to, ticks) in [(180 * DEGREE + 1, 1), (0, 0)] {
        let result = Folding::new(&design(), &[Fold::with_defaults(0, to, 0, ticks)]);
        assert!(matches!(result, Err(stet::Error::Call(_))));
    }
}
