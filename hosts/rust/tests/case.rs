use shipping_case::*;
use std::time::Instant;
use stet_carton::*;

fn finished(design: &Design, folds: &[Fold]) -> Folding {
    let mut folding = Folding::new(design, folds).unwrap();
    folding.finish().unwrap();
    folding
}

#[test]
fn the_long_flaps_close_one_thickness_above_the_short_ones() {
    let design = design();
    let mut folding = Folding::new(&design, &plan(&STAGES, 120)).unwrap();
    while folding.tick().unwrap() < 120 {
        folding.step().unwrap();
    }
    let poses = folding.poses().unwrap();
    for (name, layers) in [
        ("left flap", 0.5),
        ("right flap", 0.5),
        ("front flap", 1.5),
        ("back flap", 1.5),
    ] {
        let [x, y, _, origin] = poses[panel(name)].columns;
        for corner in &design.panels[panel(name)].outline {
            let height = x[1] * corner.x + y[1] * corner.y + origin[1];
            assert_eq!(height, HEIGHT + layers * THICKNESS, "{name}");
        }
    }
}

#[test]
fn each_ticks_moments_run_from_the_tick_before_to_the_present_and_change_nothing() {
    let folds = plan(&STAGES, 120);
    let mut folding = Folding::new(&design(), &folds).unwrap();
    let now = |folding: &Folding| (folding.poses().unwrap(), folding.crease_angles().unwrap());
    while !folding.is_finished().unwrap() {
        let before = now(&folding);
        folding.step().unwrap();
        let [end, _, start] = [1.0, 0.5, 0.0].map(|moment| {
            (
                folding.poses_at(moment).unwrap(),
                folding.crease_angles_at(moment).unwrap(),
            )
        });
        assert_eq!((start, end), (before, now(&folding)));
    }

    let (report, unasked) = (folding.report().unwrap(), finished(&design(), &folds));
    assert_eq!((folding.tick().unwrap(), report.bonded[0].tick), (128, 100));
    assert_eq!(report, unasked.report().unwrap());
    assert_eq!(folding.stackings().unwrap(), unasked.stackings().unwrap());
}

#[test]
fn a_bad_moment_comes_back_with_its_reason_and_the_folding_goes_on() {
    let mut folding = Folding::new(&design(), &plan(&STAGES, 120)).unwrap();
    folding.step().unwrap();
    for (moment, shown) in [(-0.01, "-0.01"), (1.01, "1.01"), (f64::NAN, "NaN")] {
        let message = format!("a moment has to be a number from 0 to 1, but this one is {shown}");
        for error in [
            folding.poses_at(moment).unwrap_err(),
            folding.crease_angles_at(moment).unwrap_err(),
        ] {
            assert!(matches!(error, stet::Error::Failed(BadMoment { .. })));
            assert_eq!(error.to_string(), message);
        }
    }

    folding.finish().unwrap();
    assert_eq!(folding.tick().unwrap(), 128);
}

#[test]
fn a_bad_design_comes_back_with_its_reason() {
    let mut design = design();
    design.panels[2].outline.swap(0, 1);
    let Err(stet::Error::Failed(error)) = Folding::new(&design, &[]) else {
        panic!("a crossed outline should be refused");
    };
    assert_eq!(error, DesignError::PanelNotConvex(2));
    assert_eq!(error.to_string(), "panel 2 isn't a convex polygon");
}

#[test]
fn a_number_out_of_range_is_rejected_before_the_call() {
    for (to, ticks) in [(180 * DEGREE + 1, 1), (0, 0)] {
        let result = Folding::new(&design(), &[Fold::with_defaults(0, to, 0, ticks)]);
        assert!(matches!(result, Err(stet::Error::Call(_))));
    }
}

#[test]
fn the_glued_walls_stay_square_and_the_flaps_spring_up() {
    let folding = finished(&design(), &plan(&STAGES, 120));
    let report = folding.report().unwrap();
    assert_eq!(report.first_obstruction().unwrap(), None);
    assert_eq!(
        report.bonded,
        [BondedJoint {
            joint: 0,
            tick: 100
        }]
    );
    assert_eq!(report.missed, []);

    let angles = folding.crease_angles().unwrap();
    assert_eq!(angles[..4], [90 * DEGREE; 4]);
    assert_eq!(angles[panel("front flap") - 1], 82 * DEGREE);

    let stackings = folding.stackings().unwrap();
    let mut order: Vec<_> = stackings
        .iter()
        .map(|each| (PANELS[each.upper], PANELS[each.lower]))
        .collect();
    order.sort();
    assert_eq!(
        order,
        [
            ("back flap", "left flap"),
            ("back flap", "right flap"),
            ("front flap", "left flap"),
            ("front flap", "right flap"),
            ("left wall", "glue tab")
        ]
    );
}

#[test]
fn closing_a_long_flap_first_is_the_wrong_order() {
    let [tab, walls, short, long] = STAGES;
    let first_obstruction = |closed_first| {
        let folding = finished(
            &design(),
            &plan(&[tab, walls, closed_first, &short[..1]], 120),
        );
        folding.report().unwrap().obstructions.remove(0)
    };

    for flap in long.chunks(1) {
        let expected = Cause::WrongOrder {
            panel: panel("right flap"),
            blocker: panel(flap[0]),
            should_precede: 4,
        };
        assert_eq!(first_obstruction(flap).cause, expected);
    }

    // With both closed, a short flap meets the two at the same instant.
    let first = first_obstruction(long);
    assert!(matches!(first.cause, Cause::WrongOrder { panel: 6, .. }));
    assert_eq!((first.fold, first.tick, first.angle), (6, 102, 33 * DEGREE));
}

/// Each obstruction as its fold, its tick and the end of its message.
fn advice(stages: &[&[&str]]) -> Vec<(usize, i64, String)> {
    let report = finished(&design(), &plan(stages, 120)).report().unwrap();
    let stops = report.obstructions.iter().map(|stop| {
        let message = stop.to_string();
        let (_, order) = message.split_once("unless this fold comes ").unwrap();
        (stop.fold, stop.tick, order.to_string())
    });
    let mut stops: Vec<_> = stops.collect();
    stops.sort();
    stops
}

#[test]
fn flaps_are_told_to_come_before_or_after_each_other_and_not_before_their_walls() {
    let [tab, walls, short, long] = STAGES;
    assert_eq!(
        advice(&[tab, walls, long, short]),
        [6, 7].map(|fold| (fold, 102, "before fold 5".to_string()))
    );
    assert_eq!(
        advice(&[tab, walls, &PANELS[panel("front flap")..]]),
        [
            (5, 61, "before fold 6".to_string()),
            (6, 61, "after fold 5".to_string()),
            (7, 62, "before fold 4".to_string())
        ]
    );
}

#[test]
fn letting_go_before_the_glue_sets_misses_the_tab() {
    let run = |release| {
        finished(&design(), &plan(&STAGES[..2], release))
            .report()
            .unwrap()
    };
    assert_eq!(
        run(99).missed,
        [MissedJoint {
            joint: 0,
            longest_touch: Some(39)
        }]
    );
    assert_eq!(run(100).missed, []);
}

#[test]
fn the_case_still_closes_when_turned_rounded_and_in_other_units() {
    for (scale, radians) in [(1.0, 0.3), (1.0 / 25.4, 2.0), (1e-3, 4.1), (1e3, 5.0_f64)] {
        let mut design = design();
        design.thickness *= scale;
        design.base = panel("left flap");
        design
            .creases
            .iter_mut()
            .for_each(|crease| crease.radius *= scale);

        let joint = &mut design.joints[0];
        let outlines = design.panels.iter_mut().map(|panel| &mut panel.outline);
        let (sin, cos) = radians.sin_cos();
        let convert = |millimetres: f64| (millimetres * 1e3).round() / 1e3 * scale;
        for point in outlines
            .chain([&mut joint.tab.outline, &mut joint.landing.outline])
            .flatten()
        {
            *point = Point {
                x: convert(point.x * cos - point.y * sin + 1e6),
                y: convert(point.x * sin + point.y * cos),
            };
        }

        let folding = finished(&design, &plan(&STAGES, 120));
        let report = folding.report().unwrap();
        assert_eq!((report.obstructions, report.missed), (vec![], vec![]));
        assert_eq!(folding.stackings().unwrap().len(), 5);
    }
}

#[test]
fn flaps_with_finely_rounded_corners_close() {
    let mut design = design();
    for flap in &mut design.panels[panel("front flap")..] {
        let tips = flap.outline.split_off(2);
        for (quarter, x) in [(0, tips[0].x - 20.0), (1, tips[1].x + 20.0)] {
            flap.outline.extend((0..=30).map(|i| {
                let (sin, cos) = f64::from(90 * quarter + 3 * i).to_radians().sin_cos();
                Point {
                    x: x + 20.0 * cos,
                    y: tips[0].y - 20.0 + 20.0 * sin,
                }
            }));
        }
    }

    let folding = finished(&design, &plan(&STAGES, 120));
    assert_eq!(folding.report().unwrap().obstructions, []);
    assert_eq!(folding.stackings().unwrap().len(), 5);
}

#[test]
fn a_concertina_of_150_panels_folds_in_seconds() {
    let pleat = |index: usize| rectangle(10.0 * index as f64, 0.0, 10.0, 50.0);
    let mut design = Design::with_defaults(1.0, vec![Panel { outline: pleat(0) }], vec![]);
    let mut folds = Vec::new();
    for crease in 0..149 {
        attach(&mut design, crease, pleat(crease + 1));
        let to = [170, -170][crease % 2] * DEGREE;
        folds.push(Fold::with_defaults(crease, to, 0, 30));
    }

    let started = Instant::now();
    let folding = finished(&design, &folds);
    assert!(started.elapsed().as_secs() < 15, "{:?}", started.elapsed());
    assert_eq!(folding.report().unwrap().obstructions, []);
    assert_eq!(folding.stackings().unwrap().len(), 149);
}

/// Closes the case with these flaps inside, and checks that each is pushed by an outer flap, first
/// in this tick, from 82 degrees to at least `lowest`.
fn close_by_pushing(inner: &[&str], outer: &[&str], tick: i64, lowest: i64) -> Report {
    let started = Instant::now();
    let folds = plan_with_loose_flaps(inner, outer);
    let report = finished(&design_with_loose_flaps(), &folds)
        .report()
        .unwrap();
    assert!(
        started.elapsed().as_millis() < 500,
        "{:?}",
        started.elapsed()
    );

    assert_eq!(report.pushes.len(), inner.len());
    for (push, name) in report.pushes.iter().zip(inner) {
        assert_eq!(
            (push.crease, push.tick, push.from),
            (panel(name) - 1, tick, 82 * DEGREE)
        );
        assert!((lowest..=90 * DEGREE).contains(&push.to), "{push}");
        assert!(
            outer.contains(&PANELS[folds[push.fold].crease + 1]),
            "{push}"
        );
    }
    report
}

#[test]
fn the_long_flaps_press_the_loose_short_ones_flat() {
    let [_, _, short, long] = STAGES;
    let report = close_by_pushing(short, long, 105, 89_900_000);
    assert_eq!(report.obstructions, []);
    assert_eq!(
        report.bonded,
        [BondedJoint {
            joint: 0,
            tick: 100
        }]
    );
}

#[test]
fn short_flaps_that_push_the_long_ones_down_are_still_in_the_wrong_order() {
    let [_, _, short, long] = STAGES;
    let mut stops = close_by_pushing(long, short, 104, 89_700_000).obstructions;
    stops.sort_by_key(|stop| stop.fold);
    assert_eq!(stops.len(), 2);
    for (stop, fold) in stops.iter().zip([6, 7]) {
        assert_eq!((stop.fold, stop.tick, stop.angle), (fold, 112, 33 * DEGREE));
        assert!(matches!(stop.cause, Cause::WrongOrder { .. }), "{stop}");
    }
}

#[test]
fn a_lid_presses_50_flaps_flat_in_seconds() {
    let base = Panel {
        outline: rectangle(0.0, 0.0, 100.0, 500.0),
    };
    let mut design = Design::with_defaults(0.4, vec![base], vec![]);
    attach(&mut design, 0, rectangle(-60.0, 0.0, 60.0, 500.0)).radius = 0.2;
    let mut folds = vec![Fold::with_defaults(0, 180 * DEGREE, 1, 18)];
    for flap in 0..50 {
        let outline = rectangle(100.0, 10.0 * flap as f64, 90.0, 9.0);
        attach(&mut design, 0, outline).push_limit = Some(180 * DEGREE);
        folds.push(Fold::with_defaults(flap + 1, 160 * DEGREE, 0, 1));
    }

    let started = Instant::now();
    let report = finished(&design, &folds).report().unwrap();
    assert!(started.elapsed().as_secs() < 8, "{:?}", started.elapsed());
    assert_eq!((report.obstructions.len(), report.pushes.len()), (0, 50));
}
