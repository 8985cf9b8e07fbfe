// A route is a list of corners, each of which has every crease's angle. In a leg from one corner to
// the next, each crease turns at an even speed.

import ./design { Angle }

// The angles that a route ends at.
pub fn end_of(route: [List<Angle>]) -> read List<Angle> {
  require route.size > 0

  claim route.last() == result

  route[route.size - 1]
}

// A time from 0 to 1 in a leg.
pub data Partway { from: [Angle], to: [Angle], time: F64 }

// Rounding toward the start makes a leg shorter, however near its end the time is.
pub type Rounding = nearest | toward_start

// Each crease's angle, in whole units. It's inline so that each caller only pays for its own
// rounding.
pub inline fn Partway.angles(self, rounding: Rounding) -> List<Angle> {
  require @from.size == @to.size

  claim is_between(@from, @to, result)

  List<Angle>.filled_by(@from.size, crease => {
    whole = @to[crease] - @from[crease]
    part = match rounding {
      :nearest => (F64(whole) * @time).round()
      :toward_start => (F64(whole) * @time).trunc()
    }

    turn = part.to_int(min(whole, 0), max(whole, 0)) else panic("the time is from 0 to 1")
    @from[crease] + turn
  })
}

pub spec fn is_between(from: [Angle], to: [Angle], angles: [Angle]) -> Bool {
  angles.size == from.size == to.size and every crease, angle in angles {
    min(from[crease], to[crease]) <= angle <= max(from[crease], to[crease])
  }
}
