// The advice that a stopped fold should come before another, or after it.

import ../src/design { Design, Fold, degree }
import ../src/report { Obstruction }
import ../src/samples { base_with, flap, rectangle, strip, tray, with_flaps }
import ./designs { springy, walls }
import ./helpers { Pace, after_tick, degrees_of, finished, first_cause, fold, stacks_of }

type TensOfDegrees = Int where 0 <= it <= 2
type Delay = u32 where it <= 20

const lid_stop = "fold 3 stopped at 72.0 degrees in tick 19"

type Start = u32 where 10 <= it <= 40

// A corner of the tray, cut back so that only the lid, 3, and the flap, 4, can meet.
fn corner() -> Design {
  with_flaps(strip([40]), [
    flap(0, (40, 60)),
    flap(0, (0, 40), (50, 70)),
    flap(1, (60, 90), (0, 40), radius: 1.0),
    flap(2, (0, 32), (70, 88)),
  ])
}

// Really makes a swap: runs the folds that had begun by a stop again, with one of them and the
// later ones of its crease put off until the others are long over.
fn is_cured_by_putting_off(design: Design, folds: [Fold], stop: Obstruction, late: Fold) -> Bool {
  swapped = folds.filter(planned => planned.start < stop.tick).map(planned => {
    is_put_off = planned.crease == late.crease and planned.start >= late.start
    Fold { ..planned, start: planned.start + if is_put_off { 100 } else { 0 } }
  })

  finished(design, swapped).report().obstructions.is_empty()
}

// Really makes a wait: the stopped fold's crease keeps still until another fold has arrived. All
// the other creases then stay where they are, and the stopped fold turns alone.
fn is_cured_by_waiting(design: Design, folds: [Fold], stop: Obstruction, awaited: Fold) -> Bool {
  (ours, until) = (folds[stop.fold], awaited.start + awaited.ticks)
  if until <= ours.start { return false }

  meanwhile = folds.filter(planned => {
    planned.start < if planned.crease == ours.crease { ours.start } else { until }
  })

  waited = after_tick(until, design, meanwhile)
  halted = meanwhile.map(planned => if planned.start + planned.ticks > until {
    Fold { ..planned, to: waited.crease_angles()[planned.crease], ticks: until - planned.start }
  } else {
    planned
  })

  waited.report().obstructions.is_empty()
    and first_cause(design, halted + [Fold { ..ours, start: until }]) is none
}

// Whether one of the corner's creases swings another, as each wall's does.
fn carries(crease: Size, other: Size) -> Bool { (crease, other) is (0, 2) | (1, 3) }

// Wall 1 has a lid, 2, with this radius. It closes over the flap, 4, of wall 3.
fn lidded(radius: F64 = 0.4) -> Design {
  base_with([
    flap(0, (100, 140)),
    flap(1, (140, 245), radius: radius),
    flap(0, (-40, 0)),
    flap(3, (-60, -40)),
  ])
}

// The walls rise, and fold 3 closes the lid from tick 10. Fold 2 is the flap's.
fn lid_first(flap: Fold) -> List<Fold> { [fold(0, 90), fold(2, 90), flap, fold(1, 90, 10)] }

fn messages(design: Design, folds: [Fold]) -> List<Text> {
  finished(design, folds).report().obstructions.map(stop => "{stop}")
}

// Wall 1 has a lid, 2, whose tuck, 3, goes inside wall 4.
fn tucked() -> Design {
  base_with([flap(0, (100, 140)), flap(1, (140, 237)), flap(2, (237, 252)), flap(0, (-45, 0))])
}

test "a flap that's closed after its lid is in the wrong order" {
  expect first_cause(tray(), walls() + [fold(4, 90, 10), fold(5, 90, 20)]) == :wrong_order(6, 5, 4)
}

test "the order is traced back through a lid that closed in stages" {
  folds = walls() + [fold(4, 70, 10), fold(4, 90, 20), fold(5, 90, 30)]
  expect first_cause(tray(), folds) == :wrong_order(6, 5, 4)
}

test "a flap that races its lid is told to precede the lid, and not a fold that holds a wall" {
  race = [fold(4, 90, 10, ticks: 1), fold(5, 90, 10, ticks: 1)]
  folding = finished(tray(), walls() + race + [fold(1, 90, 10)])

  // The lid could be bent before its own wall is raised, but it only has to wait for the flap.
  expect folding.report().obstructions.map(stop => stop.cause)
    == [:too_soon(5, 6, 5), :wrong_order(6, 5, 4)]
  expect first_cause(tray(), walls()[1..] + race + [fold(0, 90, 11)]) is none
}

test "a flap isn't told to precede a lid that would then be overbent into it" {
  var design = tray()
  design.panels[5].outline = rectangle(60.0, 0.0, 30.0, 50.0)
  folds = walls() + [fold(4, 110, 10), fold(4, 90, 20), fold(5, 90, 30)]

  // It's the lid's wall that has to wait, and bring the lid down already bent.
  expect first_cause(design, folds) == :wrong_order(6, 5, 0)
}

test "a wrong order is found though a wall was overbent, and has sprung back square" {
  folds = [fold(0, 100), fold(1, 90), fold(4, 90, 30), fold(5, 90, 40)]
  expect first_cause(springy(tray(), 0, 10), folds) == :wrong_order(6, 5, 2)
}

test "a wrong order is found though the flap's wall is still rising" {
  folds = [fold(0, 90), fold(1, 80), fold(4, 90, 10), fold(5, 90, 20), fold(1, 90, 20)]
  expect first_cause(tray(), folds) == :wrong_order(6, 5, 2)
}

test "a flap that races its lid isn't told to precede a wall that's turning too" {
  race = [fold(4, 90, 10, ticks: 1), fold(5, 90, 10, ticks: 1), fold(1, 90, 10, ticks: 1)]
  folding = finished(tray(), [fold(0, 90), fold(1, 89)] + race)
  expect folding.report().obstructions.last()?.cause == :wrong_order(6, 5, 2)
}

test "a lid is told to wait for its flap, and not to precede a fold that carries it" {
  lid = [fold(2, 90, 45), fold(2, 90, 55)]
  folds = [fold(0, 90), fold(1, 90, 30)][..] + lid + [fold(3, 90, 45), fold(1, 90, 45)]
  reason = "panel 4 blocks panel 3, unless this fold comes after fold 4"
  expect messages(corner(), folds)[0] == "fold 2 stopped at 27.0 degrees in tick 49: {reason}"

  // Fold 0 raises the lid's own wall.
  stop = finished(corner(), folds).report().obstructions[0]
  expect is_cured_by_putting_off(corner(), folds, stop, folds[0])
}

test "advice is given just when a swap or a wait would cure a stop, and the better is given" (
  wall_overbend: TensOfDegrees,
  lid_overbend: TensOfDegrees,
  wall_lag: TensOfDegrees,
  lid_delay: Delay,
  flap_delay: Delay,
) {
  design = springy(corner(), 0, 10 * wall_overbend)
  folds = [
    fold(0, 90 + 10 * wall_overbend),
    fold(1, 90 - 10 * wall_lag, 30),
    fold(2, 90 + 10 * lid_overbend, 40 + lid_delay),
    fold(2, 90, 50 + lid_delay),
    fold(3, 90, 45 + flap_delay),
    fold(1, 90, 45 + flap_delay),
  ]

  stop = finished(design, folds).report().first_obstruction() else return
  crease = folds[stop.fold].crease
  others = folds.filter(other => other.crease != crease)
  swaps = others.filter(other => is_cured_by_putting_off(design, folds, stop, other))
  waits = others.filter(other => is_cured_by_waiting(design, folds, stop, other))

  // A swap is better than a wait, unless it puts off a fold that carries the stopped one.
  match stop.cause {
    :wrong_order(_, _, other) => {
      expect swaps.has(folds[other])
      expect waits.is_empty() or not carries(folds[other].crease, crease)
    }
    :too_soon(_, _, other) => {
      expect waits.has(folds[other])
      expect swaps.all(swap => carries(swap.crease, crease))
    }
    :collision(_, _) | :glued(_) => expect swaps.is_empty() and waits.is_empty()
  }
}

test "a covered flap can't be opened, and stays underneath" {
  folding = finished(tray(), walls() + [fold(5, 90, 10), fold(4, 90, 20), fold(5, 0, 30)])
  expect folding.report().first_obstruction()?.cause == :wrong_order(6, 5, 5)
  expect degrees_of(folding)[5] == 90 and stacks_of(folding) == [(5, 6)]
}

test "a lid with no room for its flap collides in either order" {
  var design = tray()
  design.creases[4].radius = 0.0
  expect first_cause(design, walls() + [fold(5, 90, 10), fold(4, 90, 20)]) == :collision(5, 6)
  expect first_cause(design, walls() + [fold(4, 90, 10), fold(5, 90, 20)]) == :collision(6, 5)
}

test "flaps that are too long to meet aren't blamed on the order of their walls" {
  design = Design { ..strip([21, 30, 40, 30, 21]), base: 2 }
  folds = [fold(1, 90), fold(2, 90), fold(0, 90, 10), fold(3, 90, 10)]
  expect first_cause(design, folds) == :collision(0, 4)
}

test "a lid that's closed before its flap is told to wait, whether or not the flap has begun" {
  expect messages(lidded(), lid_first(fold(3, 90, each(u32(20), 14, 18))))
    == ["{lid_stop}: panel 4 blocks panel 2, unless this fold comes after fold 2"]
}

test "a lid waits for the first of its flap's folds that's enough" {
  expect messages(lidded(), lid_first(fold(3, 45, 20, 5)) + [fold(3, 90, 25, 5), fold(3, 95, 30)])
    == ["{lid_stop}: panel 4 blocks panel 2, unless this fold comes after fold 4"]
}

test "a lid that fits in neither order isn't told to wait" {
  expect messages(lidded(0.0), lid_first(fold(3, 90, 20)))
    == ["{lid_stop}: panel 2 would pass through panel 4"]
}

test "of two folds that arrive together, a lid waits for the one with the lower number" {
  (flap, wall) = (fold(3, 90, 25, 5), fold(2, 90, 20))
  (lower, higher) = each((flap, wall), (wall, flap))
  folds = [fold(0, 90), fold(2, 89), fold(1, 90, 10), lower, higher]
  expect first_cause(lidded(), folds) == :too_soon(2, 4, 3)
}

test "a lid isn't told to wait for a flap that has arrived, and sprung back into its way" {
  var design = springy(lidded(), 3, 60)
  design.creases[3].spring_rate = 60 * degree
  expect first_cause(design, lid_first(fold(3, 90, 10, 2))) == :collision(2, 4)
}

test "a wait is judged with a wall where it has sprung back to" {
  // At 82 degrees, wall 3 leans far enough out for the lid to clear the unbent flap.
  (hold, awaited) = each((0, 0), (100, 2))
  folds = [fold(0, 90), fold(2, 90, hold: u32(hold)), fold(3, 90, 18, 20), fold(1, 90, 5, 20)]
  reason = "panel 4 blocks panel 2, unless this fold comes after fold {awaited}"
  expect messages(springy(lidded(), 2, 8), folds)
    == ["fold 3 stopped at 76.5 degrees in tick 23: {reason}"]
}

test "a lid is told to wait for its flap just when that would really close the tray" (
  flap_start: Start,
  flap_ticks: Pace,
  flap_bend: TensOfDegrees,
  lid_start: Start,
  lid_ticks: Pace,
  has_room: Bool,
) {
  design = lidded(if has_room { 0.4 } else { 0.0 })
  flap = fold(3, 80 + 10 * flap_bend, flap_start, flap_ticks)
  others = [fold(0, 90), fold(2, 90), flap]
  stop = finished(design, others + [fold(1, 90, lid_start, lid_ticks)])
      .report().obstructions
      .first_where(each => each.fold == 3)
    else return

  waited = finished(design, others + [fold(1, 90, flap_start + flap_ticks, lid_ticks)])
  expect "{stop}".ends_with("after fold 2") == waited.report().obstructions.is_empty()
}

test "a lid that's closed before its tuck is bent is told to wait for it" {
  folds = [fold(0, 90), fold(3, 90), fold(2, 90, 20)]
  reason = "panel 4 blocks panel 3, unless this fold comes after fold 2"
  expect messages(tucked(), folds + [fold(1, 90, 10)])[0]
    == "fold 3 stopped at 81.0 degrees in tick 20: {reason}"
  expect messages(tucked(), folds + [fold(1, 90, 30)]) == []
}

test "a wait is judged without what the stopped fold has pushed" {
  // The straight tuck leans the far wall in, to where it would be in the bent tuck's way.
  var design = tucked()
  design.creases[3].push_limit = 100 * degree
  folds = [fold(0, 90), fold(3, 91), fold(2, 90, 110)]
  hasty = finished(design, folds + [fold(1, 90, 10, 90)])
  expect degrees_of(hasty)[3] > 95
  expect hasty.report().first_obstruction()?.cause == :too_soon(3, 4, 2)
  expect first_cause(design, folds + [fold(1, 90, 120, 90)]) is none
}
