//! Replays each fold that meets a loose flap in slow motion, where no panel can jump over another.

use crate::obstacle::{is_blocked, with_angle, Limits, Obstacle, REALLY, SURELY, TOUCHING};
use crate::random::random_carton;
use crate::run::{check_each, in_degrees, in_parallel, moments, record, Run};
use std::sync::LazyLock;
use std::time::Instant;
use stet_carton::*;

const SLOW_TICKS: u32 = 300;

/// The same folds twice. The last takes one tick in `fast`, and many in `slow`.
struct Replay {
    fast: Run,
    slow: Run,
    /// The last fold's crease, and the ticks before it.
    crease: usize,
    start: usize,
}

static REPLAYS: LazyLock<Vec<Replay>> = LazyLock::new(|| {
    // slow/replays.sh asks for more.
    let count = std::env::var("REPLAY_SEEDS").map_or(700, |text| text.parse().unwrap());
    let seeds: Vec<_> = (10_000..10_000 + count).collect();
    let replays = in_parallel(&seeds, |&seed| replays(seed));
    replays.into_iter().flatten().collect()
});

/// Takes a random carton's folds one to a tick, without springs or glue.
fn replays(seed: u64) -> Vec<Replay> {
    let (mut design, mut folds) = random_carton(seed);
    design.joints.clear();
    for crease in &mut design.creases {
        crease.spring_back = 0;
    }
    for (fold, start) in folds.iter_mut().zip(0..) {
        *fold = Fold::with_defaults(fold.crease, fold.to, start, 1);
    }

    let Some(whole) = record(seed, &design, folds.clone()) else {
        return vec![];
    };
    let replay = |start: usize| {
        let mut folds = folds[..=start].to_vec();
        let fast = record(seed, &design, folds.clone()).unwrap();
        folds[start].ticks = SLOW_TICKS;
        Replay {
            fast,
            crease: folds[start].crease,
            slow: record(seed, &design, folds).unwrap(),
            start,
        }
    };
    let meets_loose_flap = |&start: &usize| {
        whole.frames[start].pushes != whole.frames[start + 1].pushes
            || stop_of(&whole, start).is_some_and(|stop| !loose_between(&whole, stop).is_empty())
    };
    (0..folds.len())
        .filter(meets_loose_flap)
        .map(replay)
        .collect()
}

fn check_replays(check: fn(&Replay) -> usize) {
    check_each(&REPLAYS, |replay| replay.slow.seed, check);
}

fn stop_of(run: &Run, fold: usize) -> Option<&Obstruction> {
    run.report
        .obstructions
        .iter()
        .find(|stop| stop.fold == fold)
}

/// The loose creases between a stop's two panels, each with its limit.
fn loose_between(run: &Run, stop: &Obstruction) -> Vec<(usize, f64)> {
    let pair = Obstacle::named_by(run, stop);
    let creases = run.shape.design.creases.iter().enumerate();
    creases
        .filter(|&(index, _)| pair.spans(run, index) && index != run.folds[stop.fold].crease)
        .filter_map(|(index, crease)| Some((index, in_degrees(crease.push_limit?))))
        .collect()
}

impl Replay {
    /// The angles before and after each tick of the slow fold that moves anything.
    fn moves(&self) -> impl Iterator<Item = (&[f64], &[f64])> {
        let ticks = self.slow.frames[self.start..].windows(2);
        ticks
            .map(|pair| (&pair[0].degrees[..], &pair[1].degrees[..]))
            .filter(|(before, after)| before != after)
    }

    /// The creases that were pushed in one of those ticks.
    fn pushed(&self, before: &[f64], after: &[f64]) -> Vec<usize> {
        let is_pushed = |&crease: &usize| crease != self.crease && before[crease] != after[crease];
        (0..after.len()).filter(is_pushed).collect()
    }

    /// Whether a move brings together any two panels that have this crease between them.
    fn is_blocked_across(&self, crease: usize, from: &[f64], to: &[f64], limits: Limits) -> bool {
        let mut pairs = Obstacle::all(&self.slow, 0);
        pairs.retain(|pair| pair.spans(&self.slow, crease));
        let blocks = |pair: &Obstacle, count| pair.blocks(&self.slow, from, to, limits, count);
        [1, 50, 1000]
            .into_iter()
            .any(|count| pairs.iter().any(|pair| blocks(pair, count)))
    }
}

#[test]
fn a_push_never_takes_one_panel_into_another() {
    check_replays(|replay| {
        let pairs = Obstacle::all(&replay.slow, 0);
        let mut pushes = 0;
        for (before, after) in replay.moves() {
            assert!(!pairs
                .iter()
                .any(|pair| pair.is_met(&replay.slow, after, SURELY)));
            pushes += replay.pushed(before, after).len();
        }
        pushes
    });
}

#[test]
fn a_flap_moves_only_while_it_is_pressed_and_only_as_far_as_it_has_to() {
    check_replays(|replay| {
        let mut pushes = 0;
        for (before, after) in replay.moves() {
            let pushed = replay.pushed(before, after);
            for &crease in &pushed {
                // Each other flap may have been pushed earlier in the tick, or later.
                let mut orders = vec![before.to_vec()];
                for &other in pushed.iter().filter(|&&other| other != crease) {
                    let earlier = orders
                        .iter()
                        .map(|each| with_angle(each, other, after[other]));
                    orders.extend(earlier.collect::<Vec<_>>());
                }
                let is_met_at = |angle, limits| {
                    orders.iter().any(|order| {
                        let from = with_angle(order, crease, angle);
                        let to = with_angle(&from, replay.crease, after[replay.crease]);
                        replay.is_blocked_across(crease, &from, &to, limits)
                    })
                };

                // It would have been hit had it kept still, and it's touched where it ends.
                assert!(
                    is_met_at(before[crease], REALLY),
                    "{crease} {before:?} {after:?}"
                );
                assert!(
                    is_met_at(after[crease], TOUCHING),
                    "{crease} {before:?} {after:?}"
                );
            }
            pushes += pushed.len();
        }
        pushes
    });
}

#[test]
fn a_fold_is_stopped_only_if_something_is_in_its_way() {
    check_replays(|replay| {
        let run = &replay.slow;
        let Some(stop) = stop_of(run, replay.start) else {
            return 0;
        };
        let tick = stop.tick as usize;
        let (from, step) = (&run.frames[tick].degrees, run.wanted(tick));
        assert!(replay.is_blocked_across(replay.crease, from, &step, REALLY));
        1
    });
}

/// Whether a loose crease could have cleared a stopped step, by turning evenly from when it was met.
fn could_have_given(run: &Run, stop: &Obstruction) -> bool {
    let (tick, turning) = (stop.tick as usize, run.folds[stop.fold].crease);
    let (before, step) = (&run.frames[tick].degrees, run.wanted(tick));
    let is_free = |degrees: &Vec<f64>| !Obstacle::named_by(run, stop).is_met(run, degrees, REALLY);
    let met = moments(before, &step, 1000).take_while(is_free).last();
    let from = met.as_ref().unwrap_or(before);
    loose_between(run, stop).into_iter().any(|(crease, limit)| {
        [0.25, 0.5, 1.0, 2.0].into_iter().any(|times| {
            let turn = times * (step[turning] - from[turning]).abs();
            let angle = limit.clamp(from[crease] - turn, from[crease] + turn);
            !is_blocked(run, tick, from, &with_angle(&step, crease, angle))
        })
    })
}

/// The library finds the line of a push once the panels have sunk in by the tolerance. At a corner
/// that's met nearly side on, as in seed 12,960, that may not be the line on which they first met.
#[test]
fn a_fold_is_hardly_ever_stopped_by_a_flap_that_could_have_given() {
    let missed = in_parallel(&REPLAYS, |Replay { slow, start, .. }| {
        stop_of(slow, *start)
            .filter(|stop| could_have_given(slow, stop))
            .map(|_| slow.seed)
    });
    let seeds: Vec<_> = missed.into_iter().flatten().collect();
    println!("of {}, these could have given: {seeds:?}", REPLAYS.len());
    assert!(seeds.len() <= REPLAYS.len() / 1000);
}

/// A corner that's caught by between 1/40 and 1/20 of the thickness may or may not get by, and a
/// flap that's met nearly end on swings far for a tolerance. So a few replays are bound to differ.
#[test]
fn a_fast_fold_nearly_always_ends_as_a_slow_one_does() {
    let (mut verdicts, mut angles) = (0, 0);
    for Replay {
        fast, slow, start, ..
    } in REPLAYS.iter()
    {
        let [fast_end, slow_end] = [fast, slow].map(|run| &run.frames.last().unwrap().degrees);
        match [fast, slow].map(|run| stop_of(run, *start).is_some()) {
            [true, true] => assert_eq!(*fast_end, fast.frames[*start].degrees),
            [false, false] => {
                let mut ends = fast_end.iter().zip(slow_end);
                angles += usize::from(ends.any(|(a, b)| (a - b).abs() > 1.0));
            }
            _ => verdicts += 1,
        }
    }
    println!(
        "of {}, {verdicts} differ in being stopped, and {angles} by a degree",
        REPLAYS.len()
    );
    assert!(verdicts <= REPLAYS.len() / 200 && angles <= REPLAYS.len() / 100);
}

#[test]
fn flaps_that_wedge_each_other_do_not_slow_a_fold_to_a_crawl() {
    let started = Instant::now();
    assert!(!replays(15_376).is_empty());
    assert!(started.elapsed().as_secs() < 60, "{:?}", started.elapsed());
}
