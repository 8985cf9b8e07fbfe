//! Folds each random carton, and records what the library says after every tick.

use crate::plain::{distance, Shape};
use crate::random::random_carton;
use std::panic::catch_unwind;
use std::sync::LazyLock;
use stet_carton::*;

/// What the library says after one tick.
#[derive(PartialEq)]
pub struct Frame {
    pub degrees: Vec<f64>,
    pub poses: Vec<Pose>,
    pub stackings: Vec<Stacking>,
}

pub struct Run {
    seed: u64,
    /// The thickness that the library was given. In `shape`, it's 1.
    pub thickness: f64,
    pub shape: Shape,
    pub folds: Vec<Fold>,
    /// One for each tick from 0, going on until a little after the folding said it was finished.
    pub frames: Vec<Frame>,
    pub finished_at: usize,
    pub report: Report,
}

static RUNS: LazyLock<Vec<Run>> = LazyLock::new(|| {
    let seeds: Vec<_> = (0..10_000).collect();
    let runs = in_parallel(&seeds, |&seed| run(seed));
    runs.into_iter().flatten().collect()
});

/// `check` returns how many cases of its rule a run had, which shows that the rule was exercised.
pub fn check_runs(check: fn(&Run) -> usize) {
    let counts = in_parallel(&RUNS, |run| {
        catch_unwind(|| check(run)).unwrap_or_else(|_| panic!("seed {}", run.seed))
    });
    let cases: usize = counts.iter().sum();
    println!("{cases} cases");
    assert!(cases >= 100, "only {cases} cases");
}

fn in_parallel<T: Sync, R: Send>(items: &[T], work: impl Fn(&T) -> R + Sync) -> Vec<R> {
    std::thread::scope(|scope| {
        let threads: Vec<_> = items
            .chunks(1000)
            .map(|chunk| scope.spawn(|| chunk.iter().map(&work).collect::<Vec<_>>()))
            .collect();
        threads
            .into_iter()
            .flat_map(|thread| thread.join().unwrap())
            .collect()
    })
}

/// Returns `None` if the carton's panels overlap on the flat sheet.
fn run(seed: u64) -> Option<Run> {
    let (design, folds) = random_carton(seed);
    let shape = Shape::new(&design);
    let mut folding = match Folding::new(&design, &folds) {
        Err(stet::Error::Failed(DesignError::PanelsOverlap(a, b))) => {
            let flat = vec![0.0; design.creases.len()];
            assert!(shape.overlap(&flat, a, b, 0.0), "seed {seed}");
            return None;
        }
        other => other.unwrap_or_else(|error| panic!("seed {seed}: {error}")),
    };

    let mut frames = vec![frame(&folding)];
    while !folding.is_finished().unwrap() {
        folding.step().unwrap();
        frames.push(frame(&folding));
    }

    let (finished_at, report) = (frames.len() - 1, folding.report().unwrap());
    for _ in 0..3 {
        folding.step().unwrap();
        frames.push(frame(&folding));
    }
    assert_eq!(folding.report().unwrap(), report, "seed {seed}");

    Some(Run {
        seed,
        thickness: design.thickness,
        shape,
        folds,
        frames,
        finished_at,
        report,
    })
}

fn frame(folding: &Folding) -> Frame {
    Frame {
        degrees: folding
            .crease_angles()
            .unwrap()
            .into_iter()
            .map(in_degrees)
            .collect(),
        poses: folding.poses().unwrap(),
        stackings: folding.stackings().unwrap(),
    }
}

pub fn in_degrees(angle: i64) -> f64 {
    angle as f64 / DEGREE as f64
}

/// Evenly spaced moments on the way from one set of angles to another.
pub fn moments<'a>(
    from: &'a [f64],
    to: &'a [f64],
    count: u32,
) -> impl Iterator<Item = Vec<f64>> + 'a {
    (1..=count).map(move |i| {
        let part = f64::from(i) / f64::from(count);
        from.iter()
            .zip(to)
            .map(|(a, b)| a + (b - a) * part)
            .collect()
    })
}

impl Run {
    /// Where the folds take the creases in a tick, if those stopped before `cutoff` are left out.
    pub fn folded(&self, tick: usize, cutoff: usize) -> Vec<f64> {
        let mut degrees = self.frames[tick - 1].degrees.clone();
        for (index, fold) in self.folds.iter().enumerate() {
            let part = (tick as f64 - f64::from(fold.start)) / f64::from(fold.ticks);
            let is_stopped = self
                .report
                .obstructions
                .iter()
                .any(|stop| stop.fold == index && stop.tick < cutoff as i64);
            if 0.0 < part && part <= 1.0 && !is_stopped {
                let from = self.frames[fold.start as usize].degrees[fold.crease];
                degrees[fold.crease] = from + (in_degrees(fold.to) - from) * part;
            }
        }
        degrees
    }

    /// How far the part of a tab that bonded has moved on its landing since then.
    pub fn stretch(&self, bond: BondedJoint, degrees: &[f64]) -> f64 {
        let Joint { tab, landing, .. } = &self.shape.design.joints[bond.joint];
        let then = &self.frames[bond.tick as usize].degrees;
        let moved = |anchor| {
            let on_tab = self.shape.carry(then, landing.panel, tab.panel, anchor);
            let now = self.shape.carry(degrees, tab.panel, landing.panel, on_tab);
            distance(anchor, now)
        };
        let anchors = self.shape.lying_over(then, tab, landing).into_iter();
        anchors.map(moved).reduce(f64::max).expect("an overlap")
    }

    pub fn is_held(&self, crease: usize, tick: usize) -> bool {
        let by_fold = self.folds.iter().any(|fold| {
            fold.crease == crease
                && (fold.start + 1..=fold.start + fold.ticks + fold.hold).contains(&(tick as u32))
        });
        by_fold
            || self.report.bonded.iter().any(|bond| {
                let Joint { tab, landing, .. } = &self.shape.design.joints[bond.joint];
                bond.tick < tick as i64 && self.shape.is_between(crease, tab.panel, landing.panel)
            })
    }
}
