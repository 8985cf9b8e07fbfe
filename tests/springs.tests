// How creases spring back, and lean on what's in their way.

import ../carton { Folding }
import ../src/design { Crease, Design, Fold, degree }
import ../src/report { BondedJoint, MissedJoint, Report }
import ../src/samples { flap, strip, tray, with_flaps }
import ./designs { covered_hem, covering, headroom, is_touch, springy, walls }
import ./helpers { Pace, TenthsOfADegree, degrees_of, finished, fold, stacks_of }

type Microns = Int where 0 <= it <= 3000
type SlowRate = Int where 1 <= it <= 8

fn let_go_too_soon() -> Report {
  missed: List<MissedJoint> = [MissedJoint { joint: 0, longest_touch: 10 }]
  Report { obstructions: [], bonded: [], missed, pushes: [] }
}

test "a crease springs back once its fold lets go" {
  var folding = Folding.new(springy(strip([10, 10]), 0, 3), [fold(0, 90, ticks: 2, hold: 2)])
  var seen = List<F64>()
  while not folding.is_finished() {
    folding.step()
    seen += degrees_of(folding)
  }

  expect seen == [45, 90, 90, 90, 89, 88, 87]
}

test "a crease springs toward where it came from, and no farther" {
  design = springy(strip([10, 10]), 0, 10)
  expect degrees_of(finished(design, [fold(0, -90)])) == [-80]
  expect degrees_of(finished(design, [fold(0, 6)])) == [0]
  expect degrees_of(finished(design, [fold(0, 90), fold(0, 0, start: 10)])) == [10]
  expect degrees_of(finished(design, [fold(0, 90), fold(0, 85, start: 50)])) == [80]
}

test "a springy flap leans on the lid, and rises when the lid is opened" {
  design = springy(tray(), 5, 30)
  closing = walls() + [fold(5, 90, start: 10, hold: 10), fold(4, 90, start: 20)]
  closed = finished(design, closing)
  expect degrees_of(closed)[5] == 90 and closed.report().obstructions == []
  expect degrees_of(finished(design, closing + [fold(4, 0, start: 60)]))[5] == 60
}

test "a flap that's let go too soon springs into the lid's way" {
  folding = finished(springy(tray(), 5, 30), walls() + [fold(5, 90, 10), fold(4, 90, 60)])
  expect folding.report().first_obstruction()?.cause == :collision(5, 6)
}

test "a hem that's let go too soon lifts off its glue, as far as its cover" {
  (rate, ticks) = each((degree, 21), (degree / 4, 23), (40 * degree, 21))
  folding = finished(covered_hem(0.7, rate), covering())
  expect folding.report() == let_go_too_soon() and folding.tick() == ticks
  expect 179.35 < degrees_of(folding)[0] < 179.37 and stacks_of(folding).has((2, 1))
}

test "a hem that rests against its cover lets it open, and then springs on" {
  folding = finished(covered_hem(0.7), covering() + [fold(1, 0, 60)])
  expect folding.report() == let_go_too_soon() and degrees_of(folding) == [160, 0]
}

test "a hem whose cover leaves it no room stays shut, and bonds" {
  folding = finished(covered_hem(0.2), covering())
  expect degrees_of(folding)[0] == 180
  expect folding.report().bonded == [BondedJoint { joint: 0, tick: 40 }]
}

test "a hem that can only lift as far as glue bridges still bonds" {
  folding = finished(covered_hem(0.24), covering())
  expect 179.93 < degrees_of(folding)[0] < 179.96
  expect folding.report().bonded == [BondedJoint { joint: 0, tick: 40 }]
}

test "in each tick a spring takes its whole step or ends against its cover, and then keeps still" (
  room: Microns,
  tenths: TenthsOfADegree,
) {
  radius = 0.2 + F64(room) / 2000.0
  var folding = Folding.new(covered_hem(radius, tenths * degree / 10), covering())
  while folding.tick() < 20 { folding.step() }
  for _ in 0..30 {
    (before, was_touching) =
      (folding.crease_angles()[0], is_touch(headroom(degrees_of(folding), radius)))
    folding.step()
    turned = before - folding.crease_angles()[0]
    expect turned == tenths * degree / 10 or is_touch(headroom(degrees_of(folding), radius))
    expect was_touching == (turned == 0)
  }

  expect folding.is_finished()
}

test "a spring that's within a fortieth of the thickness of its cover doesn't move at all" {
  (room, is_still) = each((-0.01, true), (0.005, true), (0.01, true), (0.0101, false))
  folding = finished(covered_hem(0.2 + room / 2.0, each(degree, 40 * degree)), covering())
  expect (degrees_of(folding)[0] == 180) == is_still
}

test "a spring keeps up with a cover that springs or is folded away, and doesn't stop it" (
  rate: SlowRate,
  is_sprung: Bool,
) {
  var design = covered_hem(0.7, 40 * degree), folds = covering()
  if is_sprung {
    design.creases[1] = Crease {
      ..design.creases[1],
      spring_back: 40 * degree,
      spring_rate: rate * degree,
    }
  } else {
    folds.push(fold(1, 180 - 5 * rate, 20, ticks: 5))
  }

  var folding = Folding.new(design, folds)
  while folding.tick() < 20 { folding.step() }
  for tick in 1..=5 {
    folding.step()
    expect degrees_of(folding)[1] == F64(180 - tick * rate)
      and is_touch(headroom(degrees_of(folding), 0.7))
  }
}

test "a flap that rests against a panel doesn't stop a fold that carries both, or parts them" (
  room: Microns,
  tenths: TenthsOfADegree,
  ticks: Pace,
) {
  covered = covered_hem(0.2 + F64(room) / 2000.0, tenths * degree / 10)
  var design = with_flaps(covered, [flap(0, (0, 100), (50, 70))])
  design.base = 3

  // The cover begins to open so slowly that it never leaves the hem in a single tick.
  opening = Fold { ..fold(1, 180, 90, ticks), to: 180 * degree - degree / 100 }
  folds = covering() + [fold(2, -70, 50, ticks), opening, fold(1, 0, 130, ticks)]
  expect finished(design, folds).report().obstructions == []
}

test "a wall springs up to its neighbor, though they already touch at a corner of the floor" (
  tenths: TenthsOfADegree,
) {
  var design = springy(tray(), 3, 60)
  design.creases[3].spring_rate = tenths * degree / 10

  // The near wall is bent back to 60 degrees, and would spring to 120 but for the left one.
  folding = finished(design, [fold(3, 180), fold(3, 60, 10, hold: 10), fold(2, 120, 20)])
  expect folding.report().obstructions == [] and (degrees_of(folding)[3] - 90.0).abs() < 0.15
}

test "two springs that meet head on share the room" (tenths: TenthsOfADegree) {
  var design = Design { ..strip([9, 10, 9]), base: 1 }
  for edit crease in design.creases {
    (crease.spring_back, crease.spring_rate) = (40 * degree, tenths * degree / 10)
  }

  // Each flap is folded flat and raised again, so they both spring inward from 100 degrees.
  folds = [fold(0, 180), fold(0, 100, 10, hold: 20), fold(1, 180, 20), fold(1, 100, 30)]
  folding = finished(design, folds)
  expect folding.report().obstructions == []

  // Their tips meet at 123.75 degrees. One may slip half a degree farther, within the tolerance.
  for degrees in degrees_of(folding) { expect (degrees - 123.75).abs() < 0.5 }
}

test "a hem lifts off its glue as soon as its cover does, though that's blocked too" {
  var design = springy(covered_hem(0.2), 1, 20)
  design.creases[1].spring_rate = 20 * degree

  // A roof folds in from the side, and leaves 2 above the cover.
  design = with_flaps(design, [flap(0, (30, 60), (50, 90), radius: 1.4)])
  folds = [fold(0, 180, hold: 10), fold(1, 180, 5, hold: 5), fold(2, 180, 10)]
  expect finished(design, folds).report() == let_go_too_soon()
}
