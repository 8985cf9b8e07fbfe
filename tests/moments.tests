// What's shown partway through a tick.

import ../carton { Folding }
import ../src/design { BadMoment, Design, Fold, degree }
import ../src/report { Pose }
import ../src/samples { base_with, flap, strip }
import ./designs { covered_hem, covering, headroom, is_touch, loose_hem, pressing, springy }
import ./helpers { after_tick, degrees_of, finished, fold, stops_of }

fn Folding.degrees_at(self, moment: F64) -> List<F64> {
  @crease_angles_at(moment).map(angle => F64(angle) / 1e6)
}

// Each hundredth of a tick, with both of its ends.
fn moments() -> List<F64> { List.filled_by(101, count => F64(count) / 100.0) }

fn one_flap() -> Design { base_with([flap(0, (100, 160))]) }

// Where a pose takes the point (x, 0, 0).
fn carried(pose: Pose, x: F64) -> List<F64> {
  List.filled_by(3, i => pose.columns[0][i] * x + pose.columns[3][i])
}

test "before the first tick, every moment is flat" {
  folding = Folding.new(one_flap(), [fold(0, 90, ticks: 2)])
  for moment in moments() {
    expect folding.degrees_at(moment) == [0] and folding.poses_at(moment) == folding.poses()
  }
}

test "the moments of the latest tick can be asked for in any order" {
  folds = [fold(0, 90, ticks: 2)]
  var folding = after_tick(1, one_flap(), folds)
  expect [1.0, 0.0, 0.5].map(moment => folding.degrees_at(moment)[0]) == [45, 0, 22.5]
  expect folding.degrees_at(0.7) == [31.5]

  folding.step()
  expect folding.degrees_at(0.25) == [56.25]
  expect finished(one_flap(), folds).degrees_at(0.25) == [56.25]
}

test "a moment that isn't from 0 to 1 is refused, and the folding goes on" {
  moment = each(-0.01, 1.01, 0.0 / 0.0, F64.infinity(), -1e-300)
  var folding = after_tick(each(0, 1), one_flap(), [fold(0, 90, ticks: 2)])
  expect folding.crease_angles_at(moment) fails BadMoment { .. }
  expect folding.poses_at(moment) fails BadMoment { .. }

  folding.finish()
  expect folding.tick() == 2 and degrees_of(folding) == [90]
}

test "the numbers next to 0 and 1 are moments too" {
  folding = after_tick(1, one_flap(), [fold(0, 90, ticks: 2)])
  expect folding.degrees_at(-0.0) == [0] and folding.degrees_at(5e-324) == [0]
  expect folding.degrees_at(1.0 - F64.epsilon() / 2.0) == [45]
}

test "a held crease keeps still through its tick, and then springs evenly" {
  var design = springy(one_flap(), 0, 10)
  design.creases[0].spring_rate = 4 * degree
  folds = [fold(0, 90, ticks: 1, hold: 3)]
  held = after_tick(2, design, folds)
  for moment in moments() { expect held.degrees_at(moment) == [90] }

  expect [5, 6, 7].map(tick => after_tick(tick, design, folds).degrees_at(0.5)[0]) == [88, 84, 81]
  expect finished(design, folds).tick() == 7
}

test "a fold doesn't move in the tick in which it's stopped" {
  design = base_with([flap(0, (100, 190)), flap(0, (-60, 0), radius: 0.2)])
  var folding = after_tick(21, design, [fold(0, 160), fold(1, 180, 10, 18)])
  expect folding.degrees_at(0.5) == [160, 105]

  folding.step()
  expect stops_of(folding) == [(1, 22, 110.0, 2, 1)]
  for moment in moments() { expect folding.degrees_at(moment) == [160, 110] }
}

test "a blocked spring turns evenly to where it ends the tick" {
  folding = after_tick(21, covered_hem(0.7, 40 * degree), covering())
  turned = 180.0 - degrees_of(folding)[0]
  expect 0.6 < turned < 0.7
  for moment in moments() {
    expect (folding.degrees_at(moment)[0] - (180.0 - turned * moment)).abs() <= 1e-6
  }
}

test "a spring waits for the folds, and they share the tick by how far they turn" {
  var design = springy(strip([30, 30, 30]), 0, 10)
  design.creases[0].spring_rate = 10 * degree
  folding = after_tick(2, design, [fold(0, 90, ticks: 1), fold(1, 30, 1, 1)])
  expect [0.25, 0.75, 0.875].map(moment => folding.degrees_at(moment))
    == [[90, 10], [90, 30], [85, 30]]
}

test "a fold turns evenly while it pushes, and the hem only moves once it's met" {
  folding = after_tick(41, loose_hem(), pressing(1))
  for moment in moments() {
    [hem, cover] = folding.degrees_at(moment) else panic("there are two creases")
    expect (cover - 180.0 * moment).abs() <= 2e-6
    gap = headroom(folding.degrees_at(moment), 0.2)
    expect is_touch(gap) or (hem == 160 and gap > 0.0)
  }
}

test "a spring is never shown ahead of the cover that it follows" {
  folding = after_tick(21, covered_hem(0.7, 40 * degree), covering() + [fold(1, 90, 20, 1)])
  expect degrees_of(folding) == [160, 90]
  for moment in moments() { expect headroom(folding.degrees_at(moment), 0.7) >= 0.0 }
}

test "a flap that's pushed, and springs back in the same tick, is shown doing both" {
  // The tip of panel 2 brushes panel 1 aside, from 110 degrees to about 104, and passes under it.
  var design = springy(base_with([flap(0, (100, 190), push_limit: 0), flap(0, (-97, 0))]), 0, 10)
  design.creases[0].spring_rate = 10 * degree
  folding = after_tick(11, design, [fold(0, 120, ticks: 1), fold(1, 180, 10, 1)])
  expect folding.degrees_at(0.0) == [110, 0] and folding.degrees_at(1.0) == [110, 180]

  pushed_to = folding.report().pushes[0].to
  expect 103 * degree < pushed_to < 105 * degree
  expect moments().map(moment => folding.crease_angles_at(moment)[0]).min() == pushed_to
}

test "a flap that's kicked shut in one tick stands upright halfway through it" {
  folding = after_tick(1, one_flap(), [fold(0, 180, ticks: 1)])
  expect folding.degrees_at(0.5) == [90]

  poses = folding.poses_at(0.5)
  expect poses[0] == Folding.new(one_flap(), []).poses()[0]
  for i, expected in [100.2, 0.0, 60.2] {
    expect (carried(poses[1], 160.0)[i] - expected).abs() < 1e-9
  }
}

test "folds that turn together are halfway where they'd be at half the speed" {
  design = base_with([flap(0, (100, 160)), flap(1, (160, 200))])
  fast = after_tick(1, design, [fold(0, 90, ticks: 1), fold(1, -60, ticks: 1)])
  slow = after_tick(1, design, [fold(0, 90, ticks: 2), fold(1, -60, ticks: 2)])
  expect fast.degrees_at(0.5) == [45, -30] and fast.poses_at(0.5) == slow.poses()
}

test "the longest panel doesn't jump, though its crease's angle goes by whole units" {
  folding = after_tick(1, strip([10, 9e6]), [Fold { ..fold(0, 0, ticks: 1), to: 1 }])
  rise = carried(folding.poses()[1], 9e6)[2]
  expect rise > 0.15
  for moment in moments() {
    expect (carried(folding.poses_at(moment)[1], 9e6)[2] - rise * moment).abs() < 1e-6
  }
}
