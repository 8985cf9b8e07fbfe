// Where the creases are at each moment of a tick. They follow the route that was searched, since a
// straight move from the tick's start to its end could take one panel through another.

import ./design { Angle, BadMoment }
import ./motion { Step, is_between }
import ./swing { largest_turn }

pub type Timeline {
  // The angles at each corner of the route, from the tick's start to its end.
  pub readonly route: List<List<Angle>>,
  // When each leg ends, on a clock that gives each move as long as the largest turn in it.
  ends: List<F64>,
}
  claim @route.size == @ends.size + 1

// A time from 0 to 1 in a leg, in which each crease turns at an even speed.
pub data Partway { from: [Angle], to: [Angle], time: F64 }

// A tick in which nothing moves.
pub fn Timeline.still(take angles: List<Angle>) -> Timeline {
  Timeline { route: [angles], ends: [] }
}

// The folds' move, and then the springs' route from where that ends.
pub fn Timeline.new(take folds: Step, springs: [List<Angle>]) -> Timeline {
  require folds.route.size == folds.ends.size + 1 and springs.size > 0

  claim result.route == folds.route + springs[1..]

  var route = take folds.route, ends = take folds.ends, clock = 0.0

  // The folds keep their own pace through their legs, however fast the flaps that they push swing.
  if route.size > 1 { clock = F64(largest_turn(route[0], route[route.size - 1])) }
  for edit end in ends { end *= clock }

  for leg in 1..springs.size {
    clock += F64(largest_turn(springs[leg - 1], springs[leg]))
    route.push(springs[leg])
    ends.push(clock)
  }

  Timeline { route, ends }
}

pub fn Timeline.at(self, moment: F64) -> Partway fails BadMoment {
  claim succeeds == (0.0 <= moment <= 1.0)
  claim if succeeds { @is_on_route(result) }

  if not (0.0 <= moment <= 1.0) { fail BadMoment { moment } }
  if moment == 0.0 or @ends.is_empty() { return @corner(0) }
  if moment == 1.0 { return @corner(@route.size - 1) }

  // A push may have taken thousands of legs.
  clock = moment * @ends[@ends.size - 1]
  leg = @ends.partition_point(end => end < clock)
  start = if leg == 0 { 0.0 } else { @ends[leg - 1] }
  Partway { from: @route[leg], to: @route[leg + 1], time: (clock - start) / (@ends[leg] - start) }
}

// Whether it's at one of the route's corners, or in one of its legs.
pub spec fn Timeline.is_on_route(self, partway: Partway) -> Bool {
  any index, corner in @route {
    partway.from == corner and (partway.to == corner or @route.get(index + 1) == partway.to)
  }
}

fn Timeline.corner(self, index: Size) -> Partway {
  Partway { from: @route[index], to: @route[index], time: 0.0 }
}

// Each crease's angle, to the nearest unit.
pub fn Partway.angles(self) -> List<Angle> {
  require @from.size == @to.size

  claim is_between(@from, @to, result)

  List<Angle>.filled_by(@from.size, crease => {
    whole = @to[crease] - @from[crease]
    part = (F64(whole) * @time).round().to_int(min(whole, 0), max(whole, 0))
      else panic("the time is from 0 to 1")
    @from[crease] + part
  })
}
