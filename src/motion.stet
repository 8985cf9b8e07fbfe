// Moves the creases by one step, apart from those that are blocked.

import ./collision
import ./design { Angle }
import ./sheet { Sheet }

// A crease that couldn't turn, since `panel`, which it carries, would have hit `blocker`.
pub data Stop { crease: Size, panel: Size, blocker: Size }

// The stops are in the order that they happened.
pub data Step { angles: List<Angle>, stops: List<Stop> }

pub fn step(sheet: Sheet, from: [Angle], wanted: [Angle]) -> Step {
  require from.size == wanted.size

  // No crease moves unless the step that's finally taken was found clear.
  claim result.angles == from or collision.first_hit(sheet, from, result.angles) is none

  // A crease that's stopped stays where it was, and each other takes its whole step.
  claim is_all_or_nothing(from, wanted, result.angles, result.stops)

  var angles = copy wanted, stops = List<Stop>()
  while angles != from and collision.first_hit(sheet, from, angles) is some(hit) {
    invariant is_all_or_nothing(from, wanted, angles, stops)

    for stop in culprits(sheet, hit, from, angles) {
      invariant is_all_or_nothing(from, wanted, angles, stops)

      angles[stop.crease] = from[stop.crease]
      stops.push(stop)
    }
  }

  Step { angles, stops }
}

spec fn is_all_or_nothing(from: [Angle], wanted: [Angle], angles: [Angle], stops: [Stop]) -> Bool {
  angles.size == from.size == wanted.size and every crease, angle in angles {
    angle == if stops.any(stop => stop.crease == crease) { from[crease] } else { wanted[crease] }
  }
}

// Of the creases that are turning between two panels, blames those that would cause their collision
// alone, so that a flap isn't stopped by another that catches up with it. If it takes several to
// cause it, all are blamed.
fn culprits(sheet: Sheet, hit: collision.Hit, from: [Angle], to: [Angle]) -> List<Stop> {
  var turning = List<Stop>()
  for link in sheet.path(hit.a, hit.b) {
    crease = link.hinge.crease
    (panel, blocker) = if link.is_toward_base { (hit.a, hit.b) } else { (hit.b, hit.a) }
    if from[crease] != to[crease] { turning.push(Stop { crease, panel, blocker }) }
  }

  enough_alone = turning.filter(stop => {
    alone = with_angle(from, stop.crease, to[stop.crease])
    collision.hit_time(sheet, hit.a, hit.b, from, alone) is not none
  })

  if enough_alone.is_empty() { turning } else { enough_alone }
}

pub fn with_angle(angles: [Angle], crease: Size, angle: Angle) -> List<Angle> {
  var changed = copy angles
  changed[crease] = angle
  changed
}
