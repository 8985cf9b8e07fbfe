//! Random cartons.

use crate::plain::{add, side};
use crate::vary::vary;
use shipping_case::{attach, rectangle};
use std::ops::Range;
use stet_carton::*;

pub struct Random(u64);

impl Random {
    pub fn below(&mut self, limit: usize) -> usize {
        self.0 = self
            .0
            .wrapping_mul(6364136223846793005)
            .wrapping_add(1442695040888963407);
        (self.0 >> 33) as usize % limit
    }

    pub fn pick<T: Copy>(&mut self, choices: &[T]) -> T {
        choices[self.below(choices.len())]
    }
}

/// The seeds of the cartons that every rule is checked on.
pub const SEEDS: Range<u64> = 0..14_000;

/// The first 3,000 are tidy, and the rest are varied. From 8,000 on, they're made to block springs,
/// and from 10,000 on they have push limits instead.
pub fn random_carton(seed: u64) -> (Design, Vec<Fold>) {
    let mut random = Random(seed);
    let (mut design, mut folds) = tidy_carton(&mut random);
    if (8000..10_000).contains(&seed) {
        folds = trap_springs(&mut random, &mut design);
    }
    if seed >= 10_000 {
        loosen(&mut random, &mut design);
    }
    if seed >= 3000 {
        vary(&mut random, &mut design, &mut folds);
    }
    (design, folds)
}

fn loosen(random: &mut Random, design: &mut Design) {
    for crease in &mut design.creases {
        let any_angle = random.below(361) as i64 - 180;
        let limit = random.pick(&[180, 180, -180, 90, 0, any_angle]) * DEGREE;
        crease.push_limit = (random.below(5) > 0).then_some(limit);
    }
}

/// Bends each crease once, mostly the same way, and lets them all go in the same tick. So strong
/// springs often find that other panels, sprung or not, have closed over them.
fn trap_springs(random: &mut Random, design: &mut Design) -> Vec<Fold> {
    let mut folds = Vec::new();
    for (index, crease) in design.creases.iter_mut().enumerate() {
        crease.spring_back = random.pick(&[0, 20, 90]) * DEGREE;
        crease.spring_rate = random.pick(&[3, 10, 40, 90]) * DEGREE;
        let start = random.below(8) as u32;
        folds.push(Fold {
            crease: index,
            to: random.pick(&[90, 120, 180, 180]) * DEGREE,
            start,
            ticks: 4,
            hold: 8 - start,
        });
    }
    folds
}

/// A tree of trapezoids of thickness 1, in which panel n hangs by its first edge from crease n - 1.
/// Round sizes and angles are common, so that panels often touch exactly.
fn tidy_carton(random: &mut Random) -> (Design, Vec<Fold>) {
    let base = Panel {
        outline: rectangle(0.0, 0.0, 30.0, 20.0),
    };
    let mut design = Design::with_defaults(1.0, vec![base], vec![]);
    let mut free_edges = vec![(0, 0), (0, 1), (0, 2), (0, 3)];
    let mut folds = Vec::new();
    for panel in 1..3 + random.below(6) {
        let (parent, edge) = free_edges.swap_remove(random.below(free_edges.len()));
        free_edges.extend([(panel, 1), (panel, 2), (panel, 3)]);
        let outline = random_flap(random, &design.panels[parent].outline, edge);
        let crease = attach(&mut design, parent, outline);
        crease.radius = random.pick(&[0.0, 0.0, 0.5, 1.0, 3.0]);
        crease.spring_back = random.pick(&[0, 0, 10, 60]) * DEGREE;
        crease.spring_rate = random.pick(&[5, 60]) * DEGREE;

        let mut start = 0;
        for _ in 0..random.below(4) {
            let any_angle = random.below(361) as i64 - 180;
            let to = random.pick(&[90, 90, 180, 180, -180, 0, any_angle, any_angle]) * DEGREE;
            let (ticks, hold) = (random.pick(&[1, 1, 2, 5]), random.pick(&[0, 1, 4]));
            start += random.below(6) as u32;
            folds.push(Fold {
                crease: panel - 1,
                to,
                start,
                ticks,
                hold,
            });
            start += ticks + hold;
        }

        let whole = |panel: usize, face| Patch {
            panel,
            face,
            outline: design.panels[panel].outline.clone(),
        };
        let landing = match random.below(3) {
            0 => whole(parent, Face::Front),
            _ => whole(random.below(panel), random.pick(&[Face::Front, Face::Back])),
        };
        let (tab, ticks) = (whole(panel, Face::Front), random.pick(&[1, 3]));
        design.joints.push(Joint {
            tab,
            landing,
            ticks,
        });
    }
    (design, folds)
}

fn random_flap(random: &mut Random, parent: &[Point], edge: usize) -> Vec<Point> {
    let ((a, outward), (b, _)) = (side(parent, edge), side(parent, (edge + 1) % 4));
    let height = random.pick(&[5.0, 12.0, 20.0, 30.0, 45.0]);
    let mut tip = |root, other| {
        let taper = random.pick(&[0.0, 0.0, 0.0, 0.3, -0.2]);
        add(add(root, outward, height), add(other, root, -1.0), taper)
    };
    [b, a, tip(a, b), tip(b, a)]
        .map(|[x, y, _]| Point { x, y })
        .to_vec()
}
