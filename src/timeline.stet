// Where the creases are at each moment of a tick. They follow the route that was searched, since a
// straight move from the tick's start to its end could take one panel through another.

import ./design { Angle, BadMoment }
import ./motion { Move }
import ./route { Partway, end_of }
import ./swing { largest_turn }

pub type Timeline {
  // The angles at each corner of the route, from the tick's start to its end.
  pub readonly route: List<List<Angle>>,
  // The time on the tick's clock as each leg ends. The clock counts in an Angle's units, and gives
  // each move as long as the largest turn in it.
  clock_times: List<F64>,
}
  claim @route.size == @clock_times.size + 1

// A tick in which nothing moves.
pub fn Timeline.still(take angles: List<Angle>) -> Timeline {
  Timeline { route: [angles], clock_times: [] }
}

// The folds' move, and then the springs' route from where that ends.
pub fn Timeline.new(take folds: Move, springs: [List<Angle>]) -> Timeline {
  require folds.route.size == folds.progress.size + 1 and springs.size > 0

  claim result.route == folds.route + springs[1..]

  // The folds keep their own pace through their legs, however fast the flaps that they push swing.
  var route = take folds.route, clock = 0.0
  if route.size > 1 { clock = F64(largest_turn(route[0], end_of(route))) }

  var clock_times = folds.progress.map(share => share * clock)
  for leg in 1..springs.size {
    clock += F64(largest_turn(springs[leg - 1], springs[leg]))
    route.push(springs[leg])
    clock_times.push(clock)
  }

  Timeline { route, clock_times }
}

pub fn Timeline.at(self, moment: F64) -> Partway fails BadMoment {
  claim succeeds == (0.0 <= moment <= 1.0)
  claim if succeeds { @is_on_route(result) }

  if not (0.0 <= moment <= 1.0) { fail BadMoment { moment } }
  if moment == 0.0 or @clock_times.is_empty() { return @corner(0) }
  if moment == 1.0 { return @corner(@route.size - 1) }

  // A push may have taken thousands of legs.
  clock = moment * @clock_times[@clock_times.size - 1]
  leg = @clock_times.partition_point(end => end < clock)
  (start, end) = (if leg == 0 { 0.0 } else { @clock_times[leg - 1] }, @clock_times[leg])
  Partway { from: @route[leg], to: @route[leg + 1], time: (clock - start) / (end - start) }
}

// Whether it's at one of the route's corners, or in one of its legs.
pub spec fn Timeline.is_on_route(self, partway: Partway) -> Bool {
  any index, corner in @route {
    partway.from == corner and (partway.to == corner or @route.get(index + 1) == partway.to)
  }
}

fn Timeline.corner(self, index: Size) -> Partway {
  Partway { from: @route[index], to: @route[index], time: 0.0 }
}
