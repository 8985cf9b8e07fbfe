// How folds turn, and which of them are stopped by a collision.

import ../carton { Folding }
import ../src/design { Design, degree }
import ../src/report { Obstruction }
import ../src/samples { strip, tray }
import ./designs { walls }
import ./helpers { Pace, degrees_of, finished, fold }

type Opening = Int where 1 <= it <= 20

test "a sheet with no folds is finished at once" {
  folding = finished(strip([10]), [])
  expect folding.tick() == 0 and folding.poses().size == 1
}

test "folds run side by side, and carry the panels beyond them" {
  folding = finished(strip([10, 20, 5]), [fold(0, 90), fold(1, -90, start: 5)])
  expect folding.tick() == 15 and degrees_of(folding) == [90, -90]
  expect folding.poses()[2].columns == [[1, 0, 0, 0], [0, 1, 0, 0], [0, 0, 1, 0], [-19, 0, 21, 1]]
}

test "a tray closes if its flap goes before its lid" {
  folding = finished(tray(), walls() + [fold(5, 90, start: 10), fold(4, 90, start: 20)])
  expect folding.report().first_obstruction() is none
  expect degrees_of(folding) == [90, 90, 90, 90, 90, 90]
}

test "a fold stops at its last clear step, however long its steps are" {
  (ticks, clear_steps) = each((1, 0), (2, 1), (7, 4), (140, 90))
  folding = finished(tray(), walls() + [fold(5, 90, 10), fold(4, 140, 20, u32(ticks))])
  angle = clear_steps * 140 * degree / ticks
  expect folding.crease_angles()[4] == angle
  expect folding.report().obstructions
    == [Obstruction { fold: 5, tick: 21 + clear_steps, angle, cause: :collision(5, 6) }]
}

test "a flap is stopped by a roof that it would only meet in the middle of its step" {
  design = Design { ..strip([200, 40, 199, 60]), base: 1 }
  folds = [fold(1, 90), fold(2, 90), fold(0, 80, 10), fold(0, 100, 20, ticks: 1)]
  expect finished(design, folds).report().obstructions
    == [Obstruction { fold: 3, tick: 21, angle: 80 * degree, cause: :wrong_order(0, 3, 0) }]
}

test "other folds go on, but a stopped one doesn't resume when its way clears" {
  folding = finished(strip([30, 10, 30]), [
    fold(0, 90),
    fold(1, 180, start: 10, ticks: 180),
    fold(0, 0, start: 140),
  ])
  expect degrees_of(folding) == [0, 109]
  expect folding.report().obstructions.map(stop => stop.fold) == [1]
}

test "a later fold takes a stopped crease from where it is" {
  var folding = Folding.new(strip([30, 10, 30]), [fold(0, 90), fold(1, 180, 10), fold(1, 8, 20)])
  for _ in 0..21 { folding.step() }
  expect degrees_of(folding) == [90, 98]
}

test "two flaps that meet head on both stop" {
  design = Design { ..strip([30, 10, 30]), base: 1 }
  folding = finished(design, [fold(0, 180, ticks: 180), fold(1, 180, ticks: 180)])
  expect degrees_of(folding) == [99, 99]
  expect folding.report().obstructions.map(stop => stop.cause)
    == [:collision(0, 2), :collision(2, 0)]
}

test "a flap isn't stopped by one that catches up with it" {
  folding = finished(strip([30, 40, 30]), [
    fold(0, 140),
    fold(0, 150, start: 10, ticks: 100),
    fold(1, 180, start: 10, ticks: 30),
  ])
  expect degrees_of(folding)[0] == 150
  expect folding.report().obstructions.map(stop => stop.fold) == [2]
}

test "a fold that's taking two flaps apart isn't stopped when they meet" {
  design = Design { ..strip([30, 5, 5, 30]), base: 1 }
  folds = [fold(0, 180, ticks: 30), fold(2, 180, ticks: 30), fold(1, -5, ticks: 200)]
  folding = finished(design, folds)
  expect folding.report().obstructions.map(stop => stop.fold) == [0, 1]
  expect degrees_of(folding) == [96, -5, 96]
}

test "if no fold would collide by itself, the slowest is spared first, wherever it is" {
  (targets, stopped, kept) = each(
    ([30, 60, 180], [1, 2], [30.0, 0.0, 0.0]),
    ([60, 30, 180], [0, 2], [0.0, 30.0, 0.0]),
    ([180, 60, 30], [0, 1], [0.0, 0.0, 30.0]),
  )
  folds = List.filled_by(3, crease => fold(crease, targets[crease], ticks: 1))
  folding = finished(strip([30, 5, 5, 30]), folds)
  expect folding.report().obstructions.map(stop => (Int(stop.fold), stop.tick))
    == stopped.map(index => (index, 1))
  expect degrees_of(folding) == kept
}

test "a fold that's taking two flaps apart always arrives, however they meet" (
  left: Pace,
  right: Pace,
  opening: Opening,
) {
  closing = [fold(0, 180, ticks: left), fold(2, 180, ticks: right)]
  design = Design { ..strip([30, 5, 5, 30]), base: 1 }
  folding = finished(design, closing + [fold(1, -opening, ticks: 200)])
  expect degrees_of(folding)[1] == -F64(opening) and not folding.report().obstructions.is_empty()
}
