// How one panel moves relative to another during a step, in which each crease turns at an even
// speed. Time runs from 0 to 1.

import ./design { Angle }
import ./hinge { Placement, in_degrees, inverse }
import ./sheet { Link, Sheet }

data Turn { link: Link, from: F64, to: F64 }

pub type Swing {
  turns: List<Turn>,
  // These bound the motion of every point of either panel, as seen from the other.
  pub readonly speed: F64,
  acceleration: F64,
  // The total of any sudden changes in velocity.
  jolt: F64,
}

// The motion of panel `b` relative to panel `a`, as the creases go from one set of angles to
// another.
pub fn Swing.new(sheet: Sheet, a: Size, b: Size, from: [Angle], to: [Angle]) -> Swing {
  var turns = List<Turn>(), radians = 0.0, jolt = 0.0

  // No point of either panel is ever farther than this from the axis of a crease between them.
  var reach = sheet.spans[a] + sheet.spans[b]
  for link in sheet.path(a, b) {
    hinge = link.hinge
    turn = Turn { link, from: in_degrees(from[hinge.crease]), to: in_degrees(to[hinge.crease]) }
    turned = (turn.to - turn.from).abs().to_radians()
    radians += turned
    reach += sheet.spans[hinge.parent] + 2.0 * hinge.lift

    // As a crease passes through flat, its axis jumps to the other face of the board.
    if turn.from * turn.to < 0.0 { jolt += turned * 2.0 * hinge.lift }
    turns.push(turn)
  }

  Swing { turns, speed: radians * reach, acceleration: radians * radians * reach, jolt }
}

pub fn Swing.at(self, time: F64) -> Placement {
  var placement = Placement.identity()
  for turn in @turns {
    child = turn.link.hinge.turn(turn.from + (turn.to - turn.from) * time)
    placement = placement.times(if turn.link.is_toward_base { inverse(child) } else { child })
  }

  placement
}

// How far a point can stray, during this much time, from the straight line between where it starts
// and where it ends.
pub fn Swing.sag(self, duration: F64) -> F64 {
  @acceleration * duration * duration / 8.0 + @jolt * duration / 4.0
}

// Returns the last time before the panels' placement stops being allowed, to within `precision` of
// travel, or none if it's allowed to the end. `allows_stride` is given a stride's two ends and its
// sag, and says whether all of it is surely allowed.
pub fn Swing.first_failure(
  self,
  precision: F64,
  allows: fn(Placement) -> Bool,
  allows_stride: fn(Placement, Placement, F64) -> Bool,
) -> F64? {
  if @speed == 0.0 { return none }

  // Strides grow while the way is plainly clear, and shrink where it may not be.
  var time = 0.0, stride = 1.0, start = @at(0.0)
  while time < 1.0 {
    stride = min(stride, 1.0 - time)
    end = @at(time + stride)
    if @speed * stride <= precision {
      if not allows(end) { return time }
    } else if not allows_stride(start, end, @sag(stride)) {
      stride /= 2.0
      continue
    }

    time += stride
    stride *= 2.0
    start = end
  }

  none
}

pub fn with_angle(angles: [Angle], crease: Size, angle: Angle) -> List<Angle> {
  var changed = copy angles
  changed[crease] = angle
  changed
}

pub fn largest_turn(from: [Angle], to: [Angle]) -> Int {
  var largest = 0
  for crease, angle in from { largest = max(largest, (to[crease] - angle).abs()) }
  largest
}
