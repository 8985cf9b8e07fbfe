//! What may be in a crease's way, found by trying many moments of a step.

use crate::run::{moments, Run};
use stet_carton::*;

#[derive(Clone, Copy, Debug, PartialEq)]
pub enum Obstacle {
    Panels(usize, usize),
    Bond(BondedJoint),
}

/// How far two panels overlap, or a bond stretches, when it's counted as being in the way.
#[derive(Clone, Copy)]
pub struct Limits {
    depth: f64,
    stretch: f64,
}

/// The library must never let a step go past these.
pub const SURELY: Limits = Limits {
    depth: 0.05,
    stretch: 0.275,
};
/// The library may only stop a step that goes past these.
pub const REALLY: Limits = Limits {
    depth: 1e-3,
    stretch: 0.2499,
};
/// The library times an obstacle to within a tolerance, so these are passed by the time it gives.
pub const NEARLY: Limits = Limits {
    depth: -1e-3,
    stretch: 0.2249,
};
/// Two panels that are past this touch. A bond never holds a spring in this way.
pub const TOUCHING: Limits = Limits {
    depth: -0.025 - 1e-5,
    stretch: f64::INFINITY,
};

impl Obstacle {
    /// Every pair of panels, and every joint that bonded before this tick.
    pub fn all(run: &Run, tick: usize) -> Vec<Obstacle> {
        let panels = 0..run.shape.design.panels.len();
        let pairs = panels.flat_map(|b| (0..b).map(move |a| Obstacle::Panels(a, b)));
        let bonds = run
            .report
            .bonded
            .iter()
            .filter(|bond| bond.tick < tick as i64);
        pairs.chain(bonds.copied().map(Obstacle::Bond)).collect()
    }

    pub fn named_by(run: &Run, stop: &Obstruction) -> Obstacle {
        match stop.cause {
            Cause::Collision { panel, blocker }
            | Cause::WrongOrder { panel, blocker, .. }
            | Cause::TooSoon { panel, blocker, .. } => Obstacle::Panels(panel, blocker),
            Cause::Glued { joint } => {
                let mut bonds = run.report.bonded.iter();
                let bond = bonds.find(|bond| bond.joint == joint && bond.tick < stop.tick);
                Obstacle::Bond(*bond.expect("the joint has bonded"))
            }
        }
    }

    /// Whether turning a crease moves one of its two panels relative to the other.
    pub fn spans(self, run: &Run, crease: usize) -> bool {
        match self {
            Obstacle::Panels(a, b) => run.shape.is_between(crease, a, b),
            Obstacle::Bond(bond) => {
                let Joint { tab, landing, .. } = &run.shape.design.joints[bond.joint];
                run.shape.is_between(crease, tab.panel, landing.panel)
            }
        }
    }

    pub fn is_met(self, run: &Run, degrees: &[f64], limits: Limits) -> bool {
        match self {
            Obstacle::Panels(a, b) => run.shape.overlap(degrees, a, b, limits.depth),
            Obstacle::Bond(bond) => run.stretch(bond, degrees) > limits.stretch,
        }
    }

    /// Whether it's met at any of `count` moments on the way from one set of angles to another.
    pub fn blocks(self, run: &Run, from: &[f64], to: &[f64], limits: Limits, count: u32) -> bool {
        moments(from, to, count).any(|degrees| self.is_met(run, &degrees, limits))
    }

    /// Whether a crease makes the difference in a step: some of the creases meet the obstacle if
    /// this one turns with them, and don't if it keeps still.
    pub fn is_brought_on_by(self, run: &Run, crease: usize, from: &[f64], to: &[f64]) -> bool {
        let mut steps = vec![from.to_vec()];
        for other in (0..to.len()).filter(|&c| c != crease && from[c] != to[c]) {
            if self.spans(run, other) {
                let turned = steps.iter().map(|step| with_angle(step, other, to[other]));
                steps.extend(turned.collect::<Vec<_>>());
            }
        }

        steps.retain(|step| !self.blocks(run, from, step, SURELY, 50));
        look_closely(|count| {
            let mut with_it = steps
                .iter()
                .map(|step| with_angle(step, crease, to[crease]));
            with_it.any(|step| self.blocks(run, from, &step, REALLY, count))
        })
    }
}

/// Whether anything is in the way of a move, during this tick.
pub fn is_blocked(run: &Run, tick: usize, from: &[f64], to: &[f64]) -> bool {
    let obstacles = Obstacle::all(run, tick);
    look_closely(|count| {
        obstacles
            .iter()
            .any(|each| each.blocks(run, from, to, REALLY, count))
    })
}

/// Whether a stop's two panels collide on a route.
pub fn collides(
    run: &Run,
    stop: &Obstruction,
    route: &[Vec<f64>],
    limits: Limits,
    count: u32,
) -> bool {
    let pair = Obstacle::named_by(run, stop);
    pair.is_met(run, &route[0], limits)
        || route
            .windows(2)
            .any(|leg| pair.blocks(run, &leg[0], &leg[1], limits, count))
}

/// Tries a search with more and more moments, since two panels may only graze.
pub fn look_closely(search: impl FnMut(u32) -> bool) -> bool {
    [50, 1000, 20_000].into_iter().any(search)
}

pub fn with_angle(degrees: &[f64], crease: usize, angle: f64) -> Vec<f64> {
    let mut changed = degrees.to_vec();
    changed[crease] = angle;
    changed
}
