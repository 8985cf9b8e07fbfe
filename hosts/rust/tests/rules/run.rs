//! Folds each random carton, and records what the library says after every tick.

use crate::plain::{distance, Shape};
use crate::random::{random_carton, SEEDS};
use crate::timing::Timing;
use std::panic::{catch_unwind, RefUnwindSafe};
use std::sync::LazyLock;
use stet_carton::*;

/// What the library says after one tick.
#[derive(PartialEq)]
pub struct Frame {
    pub degrees: Vec<f64>,
    pub poses: Vec<Pose>,
    pub stackings: Vec<Stacking>,
    pub pushes: Vec<Push>,
}

pub struct Run {
    pub seed: u64,
    /// The thickness that the library was given. In `shape`, it's 1.
    pub thickness: f64,
    pub shape: Shape,
    pub folds: Vec<Fold>,
    /// One for each tick from 0, going on until a little after the folding said it was finished.
    pub frames: Vec<Frame>,
    pub finished_at: usize,
    pub report: Report,
    /// For each tick, the angle that each crease would spring back to, given long enough.
    pub rests: Vec<Vec<f64>>,
}

static RUNS: LazyLock<Vec<Run>> = LazyLock::new(|| record_each(SEEDS));

/// Folds the random carton of each seed, unless its panels overlap on the flat sheet.
pub fn record_each(seeds: impl Iterator<Item = u64>) -> Vec<Run> {
    let runs = in_parallel(&seeds.collect::<Vec<_>>(), |&seed| {
        let (design, folds) = random_carton(seed);
        record(seed, &design, folds)
    });
    runs.into_iter().flatten().collect()
}

/// `check` returns how many cases of its rule a run had, which shows that the rule was exercised.
pub fn check_runs(check: fn(&Run) -> usize) {
    check_each(&RUNS, |run| run.seed, check);
}

pub fn check_each<T: Sync + RefUnwindSafe>(
    runs: &[T],
    seed: fn(&T) -> u64,
    check: fn(&T) -> usize,
) {
    let counts = in_parallel(runs, |run| {
        catch_unwind(|| check(run)).unwrap_or_else(|_| panic!("seed {}", seed(run)))
    });
    let cases: usize = counts.iter().sum();
    println!("{cases} cases");
    assert!(cases >= 100, "only {cases} cases");
}

pub fn in_parallel<T: Sync, R: Send>(items: &[T], work: impl Fn(&T) -> R + Sync) -> Vec<R> {
    std::thread::scope(|scope| {
        let threads: Vec<_> = items
            .chunks(items.len().div_ceil(16))
            .map(|chunk| scope.spawn(|| chunk.iter().map(&work).collect::<Vec<_>>()))
            .collect();
        threads
            .into_iter()
            .flat_map(|thread| thread.join().unwrap())
            .collect()
    })
}

/// Returns `None` if the carton's panels overlap on the flat sheet.
pub fn record(seed: u64, design: &Design, folds: Vec<Fold>) -> Option<Run> {
    let shape = Shape::new(design);
    let mut folding = match Folding::new(design, &folds) {
        Err(stet::Error::Failed(DesignError::PanelsOverlap(a, b))) => {
            let flat = vec![0.0; design.creases.len()];
            assert!(shape.overlap(&flat, a, b, 0.0), "seed {seed}");
            return None;
        }
        other => other.unwrap_or_else(|error| panic!("seed {seed}: {error}")),
    };

    let mut frames = vec![frame(&folding)];
    while !folding.is_finished().unwrap() {
        folding.step().unwrap();
        frames.push(frame(&folding));
    }

    let (finished_at, report) = (frames.len() - 1, folding.report().unwrap());
    for _ in 0..3 {
        folding.step().unwrap();
        frames.push(frame(&folding));
    }
    assert_eq!(folding.report().unwrap(), report, "seed {seed}");

    let mut run = Run {
        rests: vec![vec![0.0; design.creases.len()]],
        seed,
        thickness: design.thickness,
        shape,
        folds,
        frames,
        finished_at,
        report,
    };
    for tick in 1..run.frames.len() {
        let rests = (0..design.creases.len()).map(|crease| run.rest(crease, tick));
        run.rests.push(rests.collect());
    }
    Some(run)
}

pub fn frame(folding: &Folding) -> Frame {
    Frame {
        degrees: folding
            .crease_angles()
            .unwrap()
            .into_iter()
            .map(in_degrees)
            .collect(),
        poses: folding.poses().unwrap(),
        stackings: folding.stackings().unwrap(),
        pushes: folding.report().unwrap().pushes,
    }
}

pub fn in_degrees(angle: i64) -> f64 {
    angle as f64 / DEGREE as f64
}

/// Evenly spaced moments on the way from one set of angles to another.
pub fn moments<'a>(
    from: &'a [f64],
    to: &'a [f64],
    count: u32,
) -> impl Iterator<Item = Vec<f64>> + 'a {
    (1..=count).map(move |i| {
        let part = f64::from(i) / f64::from(count);
        from.iter()
            .zip(to)
            .map(|(a, b)| a + (b - a) * part)
            .collect()
    })
}

impl Run {
    /// Where the plan asks for the creases to be by the end of a tick, before any fold is stopped in it.
    pub fn wanted(&self, tick: usize) -> Vec<f64> {
        self.turned(tick, tick)
    }

    /// Where the folds that aren't stopped take their own creases in a tick, without what they push.
    pub fn unpushed(&self, tick: usize) -> Vec<f64> {
        self.turned(tick, tick + 1)
    }

    /// Where the creases are once a tick's folds have moved and pushed, as `folded` is in the library.
    pub fn folded(&self, tick: usize) -> Vec<f64> {
        let unpushed = self.unpushed(tick).into_iter().enumerate();
        unpushed
            .map(|(crease, angle)| self.pushed_to(crease, tick).unwrap_or(angle))
            .collect()
    }

    /// Where the creases would be at the end of a tick, if nothing were in their springs' way.
    pub fn sprung(&self, tick: usize) -> Vec<f64> {
        let (mut degrees, folded) = (self.frames[tick].degrees.clone(), self.folded(tick));
        for crease in (0..degrees.len()).filter(|&crease| !self.is_held(crease, tick)) {
            let rate = in_degrees(self.shape.design.creases[crease].spring_rate);
            let angle = folded[crease];
            degrees[crease] = angle + (self.rests[tick][crease] - angle).clamp(-rate, rate);
        }
        degrees
    }

    /// Where a tick's folds turn their own creases, if those stopped before `cutoff` are left out.
    fn turned(&self, tick: usize, cutoff: usize) -> Vec<f64> {
        let mut degrees = self.frames[tick - 1].degrees.clone();
        for (index, fold) in self.folds.iter().enumerate() {
            let is_stopped = self
                .report
                .obstructions
                .iter()
                .any(|stop| stop.fold == index && stop.tick < cutoff as i64);
            if fold.is_turning(tick as u32) && !is_stopped {
                let from = self.frames[fold.start as usize].degrees[fold.crease];
                degrees[fold.crease] =
                    from + (in_degrees(fold.to) - from) * fold.progress(tick as u32);
            }
        }
        degrees
    }

    /// The angle that a crease was pushed to in a tick, if it was. The report only shows that by a
    /// new angle. A second push to the same angle shows in the crease ending the tick where its
    /// spring would take it from there, and not from where it began.
    pub fn pushed_to(&self, crease: usize, tick: usize) -> Option<f64> {
        let [before, after] = [tick - 1, tick].map(|tick| &self.frames[tick]);
        let push = after.pushes.iter().find(|push| push.crease == crease)?;
        let (from, to) = (before.degrees[crease], in_degrees(push.to));
        let rate = in_degrees(self.shape.design.creases[crease].spring_rate);
        let is_sprung_from = |angle: f64| {
            let sprung = angle + (self.rests[tick - 1][crease] - angle).clamp(-rate, rate);
            (after.degrees[crease] - sprung).abs() < 1e-9
        };
        let is_repeated = from != to
            && !self.is_held(crease, tick)
            && self.unpushed(tick) != before.degrees
            && (after.degrees[crease] == to || is_sprung_from(to))
            && !is_sprung_from(from);
        (!before.pushes.contains(push) || is_repeated).then_some(to)
    }

    /// A crease's rest angle is dragged along by whatever bends it past its spring-back.
    fn rest(&self, crease: usize, tick: usize) -> f64 {
        let slack = in_degrees(self.shape.design.creases[crease].spring_back);
        let bent = self
            .pushed_to(crease, tick)
            .unwrap_or(self.frames[tick].degrees[crease]);
        self.rests[tick - 1][crease].clamp(bent - slack, bent + slack)
    }

    /// Whether a panel's pose is within `slack` of where these angles put it.
    pub fn is_posed(&self, degrees: &[f64], panel: usize, pose: &Pose, slack: f64) -> bool {
        let [x, y, z, origin] = pose.columns;
        let error = |p: [f64; 3]| {
            let posed = [0, 1, 2]
                .map(|i| x[i] * p[0] + y[i] * p[1] + z[i] * p[2] + origin[i] / self.thickness);
            let base = self.shape.design.base;
            distance(posed, self.shape.carry(degrees, panel, base, p))
        };
        let points = [
            [0.0; 3],
            [99.0, 0.0, 0.0],
            [0.0, 99.0, 0.0],
            [0.0, 0.0, 99.0],
        ];
        points.into_iter().all(|p| error(p) < slack)
    }

    /// How far the part of a tab that bonded has moved on its landing since then.
    pub fn stretch(&self, bond: BondedJoint, degrees: &[f64]) -> f64 {
        let Joint { tab, landing, .. } = &self.shape.design.joints[bond.joint];
        let then = &self.frames[bond.tick as usize].degrees;
        let moved = |anchor| {
            let on_tab = self.shape.carry(then, landing.panel, tab.panel, anchor);
            let now = self.shape.carry(degrees, tab.panel, landing.panel, on_tab);
            distance(anchor, now)
        };
        let anchors = self.shape.lying_over(then, tab, landing).into_iter();
        anchors.map(moved).reduce(f64::max).expect("an overlap")
    }

    /// Whether one fold swings both panels of another's crease.
    pub fn carries(&self, fold: usize, other: usize) -> bool {
        let (a, b) = self.shape.design.creases[self.folds[other].crease].panels;
        let is_carried = |panel| self.shape.hangs_from(panel, self.folds[fold].crease);
        is_carried(a) && is_carried(b)
    }

    pub fn is_held(&self, crease: usize, tick: usize) -> bool {
        let by_fold = self
            .folds
            .iter()
            .any(|fold| fold.crease == crease && fold.is_active(tick as u32));
        by_fold
            || self.report.bonded.iter().any(|bond| {
                let Joint { tab, landing, .. } = &self.shape.design.joints[bond.joint];
                bond.tick < tick as i64 && self.shape.is_between(crease, tab.panel, landing.panel)
            })
    }
}
