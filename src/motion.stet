// Moves the creases by one step, apart from those that are blocked.

import ./bond { Bond }
import ./collision
import ./design { Angle }
import ./report { Cause }
import ./sheet { Sheet }

// A crease that couldn't turn.
pub data Stop { crease: Size, cause: Cause }

// The stops are in the order that they happened.
pub data Step { angles: List<Angle>, stops: List<Stop> }

// Two panels that can't go on past this time in a step. They'd tear the bond at this index, or if
// there's none, they'd collide.
data Block { a: Size, b: Size, time: F64, bond: Size? }

pub fn step(sheet: Sheet, bonds: [Bond], from: [Angle], wanted: [Angle]) -> Step {
  require from.size == wanted.size

  // No crease moves unless the step that's finally taken was found clear, and tears no bond.
  claim result.angles == from or collision.first_hit(sheet, from, result.angles) is none
  claim result.angles == from
    or every bond in bonds { bond.tear_time(sheet, from, result.angles) is none }

  // A crease that's stopped stays where it was, and each other takes its whole step.
  claim is_all_or_nothing(from, wanted, result.angles, result.stops)

  // A stop that's put down to glue names the joint of one of the bonds.
  claim every stop in result.stops {
    if stop.cause is :glued(joint) { bonds.any(bond => bond.joint == joint) }
  }

  // Nothing is stopped unless something was found in the way.
  claim result.stops.is_empty()
    or (wanted != from and first_block(sheet, bonds, from, wanted) is not none)

  var angles = copy wanted, stops = List<Stop>()
  while angles != from and first_block(sheet, bonds, from, angles) is some(block) {
    invariant is_all_or_nothing(from, wanted, angles, stops)

    for stop in culprits(sheet, bonds, block, from, angles) {
      angles[stop.crease] = from[stop.crease]
      stops.push(stop)
    }
  }

  Step { angles, stops }
}

spec fn is_all_or_nothing(from: [Angle], wanted: [Angle], angles: [Angle], stops: [Stop]) -> Bool {
  angles.size == from.size == wanted.size and every crease, angle in angles {
    angle == if stops.any(stop => stop.crease == crease) { from[crease] } else { wanted[crease] }
  }
}

fn first_block(sheet: Sheet, bonds: [Bond], from: [Angle], to: [Angle]) -> Block? {
  claim (result is none)
    == (collision.first_hit(sheet, from, to) is none
      and every bond in bonds { bond.tear_time(sheet, from, to) is none })

  var first = collision.first_hit(sheet, from, to)
    .map(hit => Block { a: hit.a, b: hit.b, time: hit.time, bond: none })
  for index, bond in bonds {
    time = bond.tear_time(sheet, from, to) else continue
    if first is some(block) and block.time <= time { continue }
    first = Block { a: bond.landing_panel, b: bond.tab_panel, time, bond: index }
  }

  first
}

// Of the creases that are turning between two panels, blames those that would be blocked alone, so
// that a flap isn't stopped by another that catches up with it. If none would, it spares each that
// the others are blocked without, starting with the slowest, and blames the rest.
fn culprits(sheet: Sheet, bonds: [Bond], block: Block, from: [Angle], to: [Angle]) -> List<Stop> {
  claim every stop in result {
    if stop.cause is :glued(joint) { bonds.any(bond => bond.joint == joint) }
  }

  var turning = List<Stop>()
  for link in sheet.path(block.a, block.b) {
    crease = link.hinge.crease
    cause: Cause = match block.bond {
      some(index) => :glued(bonds[index].joint)
      none if link.is_toward_base => :collision(block.a, block.b)
      none => :collision(block.b, block.a)
    }

    if from[crease] != to[crease] { turning.push(Stop { crease, cause }) }
  }

  enough_alone = turning.filter(stop => {
    block.is_met(sheet, bonds, from, with_angle(from, stop.crease, to[stop.crease]))
  })

  if not enough_alone.is_empty() { return enough_alone }

  var needed = copy to
  for stop in turning.sorted_by(stop => (to[stop.crease] - from[stop.crease]).abs()) {
    without = with_angle(needed, stop.crease, from[stop.crease])
    if block.is_met(sheet, bonds, from, without) { needed = without }
  }

  turning.filter(stop => needed[stop.crease] != from[stop.crease])
}

// Whether the same panels would collide, or the same bond would tear, in another step.
fn Block.is_met(self, sheet: Sheet, bonds: [Bond], from: [Angle], to: [Angle]) -> Bool {
  match @bond {
    some(index) => bonds[index].tear_time(sheet, from, to) is not none
    none => collision.hit_time(sheet, @a, @b, from, to) is not none
  }
}

pub fn with_angle(angles: [Angle], crease: Size, angle: Angle) -> List<Angle> {
  var changed = copy angles
  changed[crease] = angle
  changed
}
