// When a loose flap gives way to a fold, and what's reported.

import ../carton { Folding }
import ../src/design { Design, degree }
import ../src/report { BondedJoint, Report }
import ../src/samples { base_with, flap, rectangle, strip }
import ./designs {
  covered_hem, covering, headroom, is_touch, loose_hem, nearly_shut, pressing, springy,
}
import ./helpers {
  Pace, TenthsOfADegree, after_tick, degrees_of, finished, fold, pushes_of, stops_of,
}

// Whether each crease that was pushed is still where its latest push left it.
fn Folding.is_as_pushed(self) -> Bool {
  @report().pushes.all(push => push.to == @crease_angles()[push.crease])
}

// Panel 1 turns over, and brings the side of its loose flap, 2, down on the base. The flap begins
// at this x.
fn landing_on_flap(left: F64) -> Report {
  design = base_with([flap(0, (100, 150), (10, 40)), flap(1, (left, 145), (40, 65), push_limit: 0)])
  finished(design, [fold(1, 88), fold(0, 180, 10)]).report()
}

test "a cover presses a loose hem flat, which sets its glue" {
  expect 174.3 < degrees_of(after_tick(54, loose_hem(), pressing()))[0] < 174.4

  (ticks, pushed_at, bonded_at) = each((18, 52, 88), (1, 41, 71))
  folding = finished(loose_hem(), pressing(u32(ticks)))
  expect stops_of(folding) == [] and 179.98 <= degrees_of(folding)[0] <= 180
  expect folding.report().bonded == [BondedJoint { joint: 0, tick: bonded_at }]
  expect pushes_of(folding) == [(0, 1, pushed_at, 160.0)] and folding.is_as_pushed()
}

test "a hem doesn't give if it has no limit, is held, or is pressed away from its limit" {
  (design, hemming, kept) = each(
    (loose_hem(none), fold(0, 180), 160.0),
    (loose_hem(), fold(0, 160, hold: 100), 160.0),
    (springy(loose_hem(), 0, 35), fold(0, 180), 145.0),
    (loose_hem(150), fold(0, 180), 160.0),
    (loose_hem(160), fold(0, 180), 160.0),
  )
  folds = [hemming, fold(1, 180, 40, 18)]
  expect degrees_of(after_tick(52, design, folds)) == [kept, 110]

  folding = finished(design, folds)
  expect stops_of(folding) == [(1, 52, 110.0, 2, 1)] and folding.report().missed.size == 1
  expect pushes_of(folding) == []
  if hemming.hold == 0 { expect degrees_of(folding)[0] == kept }
}

test "a fold that would push a hem past its limit is stopped, and doesn't push it in that tick" {
  folding = finished(loose_hem(178), pressing())
  expect stops_of(folding) == [(1, 57, 160.0, 2, 1)] and folding.report().missed.size == 1
  expect 177.63 < degrees_of(folding)[0] < 177.67
  expect degrees_of(folding) == degrees_of(after_tick(56, loose_hem(178), pressing()))
  expect pushes_of(folding) == [(0, 1, 52, 160.0)] and folding.is_as_pushed()
}

test "a fold that's stopped in its first push has pushed nothing" {
  folding = finished(loose_hem(178), pressing(1))
  expect stops_of(folding) == [(1, 41, 0.0, 2, 1)] and pushes_of(folding) == []
  expect degrees_of(folding) == [160, 0]
}

test "a push bends a crease for good, but for its spring-back" {
  design = Design { ..springy(loose_hem(), 0, 5), joints: [] }
  folding = finished(design, [fold(0, 165), fold(1, 180, 40, 18), fold(1, 0, 80, 18)])
  expect stops_of(folding) == [] and 174.98 <= degrees_of(folding)[0] <= 175
  expect pushes_of(folding) == [(0, 1, 52, 160.0)]
  expect 179_980_000 <= folding.report().pushes[0].to <= 180 * degree
}

test "a crease that's pushed again keeps its entry, with the angle of its latest push" {
  folds = pressing() + [fold(1, 0, 60), fold(1, 140, 100)]
  folding = finished(Design { ..loose_hem(), joints: [] }, folds)
  expect pushes_of(folding) == [(0, 1, 52, 160.0)] and folding.is_as_pushed()
  expect 174.3 < degrees_of(folding)[0] < 174.4
}

test "a flap that a fold carries is bent by what it runs into" {
  design = base_with([flap(0, (100, 140)), flap(1, (140, 200), push_limit: 0)])
  (ticks, pushed_at) = each((15, 23), (1, 11))
  folding = finished(design, [fold(1, 90), fold(0, 150, 10, u32(ticks))])
  expect pushes_of(folding) == [(1, 1, pushed_at, 90.0)] and folding.is_as_pushed()
  expect stops_of(folding) == [] and 49.44 < degrees_of(folding)[1] < 49.51
}

test "a pushed hem ends each tick against its cover, at any pace and any spring rate" (
  ticks: Pace,
  tenths: TenthsOfADegree,
) {
  design = loose_hem(180, tenths * degree / 10)
  var folding = after_tick(220, design, [fold(0, 180), fold(1, 180, 220, ticks)])
  for _ in 0..ticks {
    folding.step()
    expect degrees_of(folding)[0] == 160 or is_touch(headroom(degrees_of(folding), 0.2))
  }

  expect stops_of(folding) == [] and degrees_of(folding)[0] >= 179.98
}

test "a hem that would be pried open can't slip away ahead of its cover, at any pace" (
  ticks: Pace,
) {
  folding = finished(loose_hem(), [fold(0, 173), fold(1, 180, 40, ticks)])
  expect stops_of(folding).size == 1 and degrees_of(folding)[0] == 153
}

test "a flap that's met end on doesn't give, whichever way its limit lies" {
  // The lid comes down flat on the wall's top edge, and is told to go on.
  var design = Design { ..strip([21, 40, 21, 60]), base: 1 }
  design.creases[0].push_limit = each(0, 180) * degree
  folds = [fold(0, 90), fold(1, 90), fold(2, 120, 10, each(u32(1), 12, 1200))]
  folding = finished(design, folds)
  expect stops_of(folding).size == 1
    and degrees_of(folding)[0] == 90
    and degrees_of(folding)[2] <= 90
}

test "a flap that's met nearly end on gives, and one that's met end on doesn't" {
  nearly = landing_on_flap(108)
  expect nearly.obstructions == []
  expect nearly.pushes.map(push => "{push}")
    == ["crease 1 was pushed from 88.0 to 0.0 degrees, first by fold 1 in tick 16"]

  end_on = landing_on_flap(105)
  expect end_on.pushes == []
  expect end_on.obstructions.map(stop => "{stop}")
    == ["fold 1 stopped at 90.0 degrees in tick 16: panel 2 would pass through panel 0"]
}

test "a crease isn't pushed while a bond holds it" {
  // The cover only fits if the hem is pressed from 179.9 degrees to 180.
  folds = [nearly_shut(10), fold(1, 180, 50)]
  var design = springy(loose_hem(), 0, 0)
  design.joints[0].tab.outline = rectangle(110.0, 10.0, 10.0, 30.0)
  design.joints[0].landing.outline = rectangle(80.0, 10.0, 10.0, 30.0)
  expect stops_of(finished(design, folds)) == [(1, 60, 162.0, 2, 1)]
  expect stops_of(finished(Design { ..design, joints: [] }, folds)) == []
}

test "a crease isn't pushed while a stopped fold holds it" {
  design = base_with([flap(0, (100, 140)), flap(1, (140, 200), push_limit: 0)])
  stopped = [fold(0, 90), fold(1, 180, 10, 2, hold: 100), fold(0, 150, 20, 6)]
  expect stops_of(finished(design, stopped)) == [(1, 12, 90.0, 2, 0), (2, 24, 120.0, 2, 0)]
}

test "a spring only leans on a loose flap" {
  var design = covered_hem(0.7)
  design.creases[1].push_limit = 0
  folding = finished(design, covering())
  expect degrees_of(folding) == degrees_of(finished(covered_hem(0.7), covering()))
  expect pushes_of(folding) == []
}
