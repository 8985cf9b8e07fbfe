//! Turns a tidy random carton into one that an editor might send.

use crate::plain::{outlines, rescale};
use crate::random::Random;
use stet_carton::*;

pub fn vary(random: &mut Random, design: &mut Design, folds: &mut [Fold]) {
    reshape_panels(random, design);
    redraw_patches(random, design);
    approach_limits(random, design, folds);
    if random.pick(&[false, true]) {
        turn_over(design, folds);
    }
    move_sheet(random, design);
    renumber(random, design, folds);
    design.base = random.below(design.panels.len());
}

fn toward(from: Point, to: Point, part: f64) -> Point {
    Point {
        x: from.x + (to.x - from.x) * part,
        y: from.y + (to.y - from.y) * part,
    }
}

/// Gives panels from 3 to 16 corners, so that many share only part of an edge.
fn reshape_panels(random: &mut Random, design: &mut Design) {
    for (index, Panel { outline }) in design.panels.iter_mut().enumerate() {
        let is_parent = design.creases.iter().any(|each| each.panels.0 == index);
        if !is_parent && random.below(3) == 0 {
            outline.pop();
        }

        for _ in 0..random.below(3) {
            let (count, uncut) = (outline.len(), std::mem::take(outline));
            for (i, &corner) in uncut.iter().enumerate() {
                let part = random.pick(&[0.0, 0.1, 0.25]);
                outline.push(toward(corner, uncut[(i + count - 1) % count], part));
                outline.push(toward(corner, uncut[(i + 1) % count], part));
            }
            outline.dedup();
        }
    }
}

/// Shrinks most patches toward an edge of their panel, which is often a crease.
fn redraw_patches(random: &mut Random, design: &mut Design) {
    for Joint { tab, landing, .. } in &mut design.joints {
        for (patch, sizes) in [
            (&mut *tab, [1.0, 0.5, 0.1]),
            (&mut *landing, [1.0, 1.0, 0.6]),
        ] {
            let whole = &design.panels[patch.panel].outline;
            let edge = random.below(2) * random.below(whole.len() - 1);
            let center = toward(whole[edge], whole[edge + 1], 0.5);
            let size = random.pick(&sizes);
            patch.outline = whole.iter().map(|&p| toward(center, p, size)).collect();
        }
        if random.pick(&[false, true]) {
            std::mem::swap(tab, landing);
        }
    }
}

/// Leaves gaps and tilts at the limits for glue and for stacks, and on either side of them.
fn approach_limits(random: &mut Random, design: &mut Design, folds: &mut [Fold]) {
    for crease in &mut design.creases {
        let gap = random.pick(&[0.0, 0.2, 0.25, 0.3, 0.7, 0.75, 0.8]);
        crease.radius = random.pick(&[crease.radius, gap / 2.0]);
        crease.spring_back = random.pick(&[crease.spring_back, crease.spring_back / 2]);
        crease.spring_rate = random.pick(&[crease.spring_rate, 2 * DEGREE]);
    }
    for fold in folds
        .iter_mut()
        .filter(|fold| fold.to.abs() == 180 * DEGREE)
    {
        let tenths = random.pick(&[3, 20, 45, 50, 55, 280, 300, 320]);
        fold.to -= fold.to.signum() * random.pick(&[0, tenths]) * DEGREE / 10;
    }
}

fn turn_over(design: &mut Design, folds: &mut [Fold]) {
    for Joint { tab, landing, .. } in &mut design.joints {
        for face in [&mut tab.face, &mut landing.face] {
            *face = if *face == Face::Front {
                Face::Back
            } else {
                Face::Front
            };
        }
    }
    for fold in folds {
        fold.to = -fold.to;
    }
    for crease in &mut design.creases {
        crease.push_limit = crease.push_limit.map(|limit| -limit);
    }
}

/// Turns and shifts the sheet, changes its unit, and lists each outline in another order.
fn move_sheet(random: &mut Random, design: &mut Design) {
    let (sin, cos) = random.pick(&[0.0, 0.3, 2.0, 4.1_f64]).sin_cos();
    let shift = random.pick(&[0.0, 333.3]);
    for outline in outlines(design) {
        for p in outline.iter_mut() {
            (p.x, p.y) = (p.x * cos - p.y * sin + shift, p.x * sin + p.y * cos);
        }
        outline.rotate_left(random.below(3));
        if random.pick(&[false, true]) {
            outline.reverse();
        }
    }
    rescale(design, random.pick(&[1e-8, 0.012, 0.35, 3.0, 1e8]));
}

fn renumber(random: &mut Random, design: &mut Design, folds: &mut [Fold]) {
    let panels = shuffle(random, &mut design.panels);
    let creases = shuffle(random, &mut design.creases);
    shuffle(random, &mut design.joints);
    shuffle(random, folds);
    for crease in &mut design.creases {
        let (a, b) = (panels[crease.panels.0], panels[crease.panels.1]);
        crease.panels = random.pick(&[(a, b), (b, a)]);
    }
    for Joint { tab, landing, .. } in &mut design.joints {
        (tab.panel, landing.panel) = (panels[tab.panel], panels[landing.panel]);
    }
    for fold in folds {
        fold.crease = creases[fold.crease];
    }
}

/// Returns where each item went.
fn shuffle<T: Clone>(random: &mut Random, items: &mut [T]) -> Vec<usize> {
    let mut places: Vec<_> = (0..items.len()).collect();
    for i in 1..places.len() {
        places.swap(i, random.below(i + 1));
    }
    let unshuffled = items.to_vec();
    for (item, &place) in unshuffled.into_iter().zip(&places) {
        items[place] = item;
    }
    places
}
