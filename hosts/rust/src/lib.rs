//! A regular slotted shipping case, as an editor would describe it. Lengths are in millimetres, and
//! the front of the sheet ends up inside.

use stet_carton::{Crease, Design, Face, Fold, Joint, Panel, Patch, Point, DEGREE};

pub const LENGTH: f64 = 300.0;
pub const WIDTH: f64 = 200.0;
pub const HEIGHT: f64 = 150.0;
pub const THICKNESS: f64 = 3.0;
const TAB: f64 = 30.0;
const SLOT: f64 = 4.0;
/// A bend carries a flap inward by its radius, and the long flaps still have to clear each other.
const FLAP: f64 = WIDTH / 2.0 - THICKNESS - 1.0;

/// The names of the panels. Panel n hangs from crease n - 1.
pub const PANELS: [&str; 9] = [
    "front wall",
    "right wall",
    "back wall",
    "left wall",
    "glue tab",
    "front flap",
    "right flap",
    "back flap",
    "left flap",
];

pub fn panel(name: &str) -> usize {
    PANELS
        .iter()
        .position(|each| *each == name)
        .expect("a panel's name")
}

pub fn rectangle(x: f64, y: f64, width: f64, height: f64) -> Vec<Point> {
    [
        (x, y),
        (x + width, y),
        (x + width, y + height),
        (x, y + height),
    ]
    .map(|(x, y)| Point { x, y })
    .to_vec()
}

pub fn design() -> Design {
    // The back wall is longer than the front, so that the left wall closes outside the tab.
    let walls = [
        (0.0, LENGTH),
        (LENGTH, WIDTH),
        (LENGTH + WIDTH, LENGTH + THICKNESS),
        (2.0 * LENGTH + WIDTH + THICKNESS, WIDTH),
    ];
    let front = Panel {
        outline: rectangle(0.0, 0.0, LENGTH, HEIGHT),
    };
    let mut design = Design::with_defaults(THICKNESS, vec![front], vec![]);
    for (previous, &(x, width)) in walls[1..].iter().enumerate() {
        attach(&mut design, previous, rectangle(x, 0.0, width, HEIGHT));
    }
    attach(
        &mut design,
        0,
        rectangle(-TAB, SLOT, TAB, HEIGHT - 2.0 * SLOT),
    );

    for (wall, &(x, width)) in walls.iter().enumerate() {
        let flap = rectangle(x + SLOT, HEIGHT, width - 2.0 * SLOT, FLAP);
        // The long flaps bend wide enough to close over the short ones.
        attach(&mut design, wall, flap).radius = if width > WIDTH { THICKNESS } else { 0.0 };
    }

    for crease in &mut design.creases {
        crease.spring_back = 8 * DEGREE;
    }

    let stripe = |name, face, x| Patch {
        panel: panel(name),
        face,
        outline: rectangle(x, 10.0, TAB - 10.0, HEIGHT - 20.0),
    };
    design.joints.push(Joint {
        tab: stripe("glue tab", Face::Back, 5.0 - TAB),
        landing: stripe("left wall", Face::Front, walls[3].0 + WIDTH + 5.0 - TAB),
        ticks: 40,
    });
    design
}

/// Adds a panel, and returns the crease that it hangs from.
pub fn attach(design: &mut Design, parent: usize, outline: Vec<Point>) -> &mut Crease {
    design
        .creases
        .push(Crease::with_defaults((parent, design.panels.len())));
    design.panels.push(Panel { outline });
    design.creases.last_mut().expect("the crease just added")
}

/// The order in which the case is meant to be folded.
pub const STAGES: [&[&str]; 4] = [
    &["glue tab"],
    &["right wall", "back wall", "left wall"],
    &["right flap", "left flap"],
    &["front flap", "back flap"],
];

/// Folds each stage's panels square, in 30 ticks a stage, and holds them until tick `release`.
pub fn plan(stages: &[&[&str]], release: u32) -> Vec<Fold> {
    let mut folds = Vec::new();
    for (names, start) in stages.iter().zip((0..).step_by(30)) {
        folds.extend(names.iter().map(|name| Fold {
            crease: panel(name) - 1,
            to: 90 * DEGREE,
            start,
            ticks: 30,
            hold: release - (start + 30),
        }));
    }
    folds
}

/// The same case, but its flaps may be pushed down as far as the goods inside.
pub fn design_with_loose_flaps() -> Design {
    let mut design = design();
    for crease in &mut design.creases[panel("front flap") - 1..] {
        crease.push_limit = Some(90 * DEGREE);
    }
    design
}

/// Closes the case as a packing line does. Nothing holds the inner flaps once they're tucked in, so
/// they've sprung back by the time that the outer flaps come down on them.
pub fn plan_with_loose_flaps(inner: &[&str], outer: &[&str]) -> Vec<Fold> {
    let mut folds = plan(&STAGES[..2], 160);
    for (names, start, hold) in [(inner, 60, 0), (outer, 100, 30)] {
        folds.extend(names.iter().map(|name| Fold {
            hold,
            ..Fold::with_defaults(panel(name) - 1, 90 * DEGREE, start, 30)
        }));
    }
    folds
}
