// Moves the creases by one step, apart from those that are blocked. A fold's crease then stays
// where it was, and a spring's goes as far as it can.

import ./bond { Bond }
import ./collision
import ./design { Angle }
import ./report { Cause }
import ./sheet { Sheet }

// A crease that couldn't turn.
pub data Stop { crease: Size, cause: Cause }

// The stops are in the order that they happened.
pub data Step { angles: List<Angle>, stops: List<Stop> }

// Two panels that can't go on past this time in a step. They'd tear the bond at this index, or if
// there's none, they'd collide.
data Block { a: Size, b: Size, time: F64, bond: Size? }

pub fn step(sheet: Sheet, bonds: [Bond], from: [Angle], wanted: [Angle]) -> Step {
  require from.size == wanted.size

  // No crease moves unless the step that's finally taken was found clear, and tears no bond.
  claim result.angles == from or collision.first_hit(sheet, from, result.angles) is none
  claim result.angles == from
    or every bond in bonds { bond.tear_time(sheet, from, result.angles) is none }

  // A crease that's stopped stays where it was, and each other takes its whole step.
  claim is_all_or_nothing(from, wanted, result.angles, result.stops)

  // A stop that's put down to glue names the joint of one of the bonds.
  claim every stop in result.stops {
    if stop.cause is :glued(joint) { bonds.any(bond => bond.joint == joint) }
  }

  // Nothing is stopped unless something was found in the way.
  claim result.stops.is_empty()
    or (wanted != from and first_block(sheet, bonds, from, wanted) is not none)

  var angles = copy wanted, stops = List<Stop>()
  while angles != from and first_block(sheet, bonds, from, angles) is some(block) {
    invariant is_all_or_nothing(from, wanted, angles, stops)

    for stop in culprits(sheet, bonds, block, from, angles) {
      angles[stop.crease] = from[stop.crease]
      stops.push(stop)
    }
  }

  Step { angles, stops }
}

spec fn is_all_or_nothing(from: [Angle], wanted: [Angle], angles: [Angle], stops: [Stop]) -> Bool {
  angles.size == from.size == wanted.size and every crease, angle in angles {
    angle == if stops.any(stop => stop.crease == crease) { from[crease] } else { wanted[crease] }
  }
}

// Takes a step in which the creases that are blocked then go as far as they can. They follow the
// others, since a flap that keeps up with a rising lid would cut through it in one straight move.
// It returns the angles at each corner of the route, from the first to the last.
pub fn lean(sheet: Sheet, bonds: [Bond], from: [Angle], wanted: [Angle]) -> List<List<Angle>> {
  require from.size == wanted.size

  claim result.size > 0 and result[0] == from
  claim every leg in 1..result.size { is_clear(sheet, bonds, result[leg - 1], result[leg]) }
  claim every angles in result { is_between(from, wanted, angles) }
  claim if is_clear(sheet, bonds, from, wanted) { result[result.size - 1] == wanted }

  whole = step(sheet, bonds, from, wanted)
  var route: List<List<Angle>> = [copy from, whole.angles]
  if whole.stops.is_empty() { return route }

  // Creases that were stopped by the same two panels share the room, before each tries by itself.
  teams = whole.stops.chunks_by(panels).filter(team => team.size > 1) + whole.stops.chunks(1).list()
  loop {
    corners = route.size
    for team in teams {
      angles = route[route.size - 1]
      to = List<Angle>.filled_by(angles.size, crease => {
        if team.any(stop => stop.crease == crease) { wanted[crease] } else { angles[crease] }
      })

      reached = as_far_as_clear(sheet, bonds, angles, to)
      if reached != angles { route.push(reached) }
    }

    // One that has moved may have made room for another.
    if route.size == corners { return route }
  }
}

pub spec fn is_clear(sheet: Sheet, bonds: [Bond], from: [Angle], to: [Angle]) -> Bool {
  to == from
    or (collision.first_hit(sheet, from, to) is none
      and every bond in bonds { bond.tear_time(sheet, from, to) is none })
}

pub spec fn is_between(from: [Angle], to: [Angle], angles: [Angle]) -> Bool {
  angles.size == from.size == to.size and every crease, angle in angles {
    min(from[crease], to[crease]) <= angle <= max(from[crease], to[crease])
  }
}

fn panels(stop: Stop) -> (Size, Size)? {
  if stop.cause is :collision(a, b) { (min(a, b), max(a, b)) } else { none }
}

// Cuts a step short, where it first comes up against something that would block it.
fn as_far_as_clear(sheet: Sheet, bonds: [Bond], from: [Angle], wanted: [Angle]) -> List<Angle> {
  require from.size == wanted.size

  claim is_clear(sheet, bonds, from, result) and is_between(from, wanted, result)

  // A shorter step is searched at other moments, which may find a graze that the longer one passed.
  var to = cut_short(from, wanted, collision.first_contact(sheet, from, wanted))
  while to != from and first_block(sheet, bonds, from, to) is some(block) {
    to = cut_short(from, to, min(block.time, collision.first_contact(sheet, from, to)))
  }

  to
}

// The angles at a time from 0 to 1 in a step. They're rounded toward `from`, so any time before the
// end gives a shorter step.
fn cut_short(from: [Angle], to: [Angle], time: F64) -> List<Angle> {
  require from.size == to.size

  claim is_between(from, to, result)

  List<Angle>.filled_by(from.size, crease => {
    whole = to[crease] - from[crease]
    part = (F64(whole) * time).to_int(min(whole, 0), max(whole, 0)) else panic("it's from 0 to 1")
    from[crease] + part
  })
}

fn first_block(sheet: Sheet, bonds: [Bond], from: [Angle], to: [Angle]) -> Block? {
  claim (result is none)
    == (collision.first_hit(sheet, from, to) is none
      and every bond in bonds { bond.tear_time(sheet, from, to) is none })

  var first = collision.first_hit(sheet, from, to)
    .map(hit => Block { a: hit.a, b: hit.b, time: hit.time, bond: none })
  for index, bond in bonds {
    time = bond.tear_time(sheet, from, to) else continue
    if first is some(block) and block.time <= time { continue }
    first = Block { a: bond.landing_panel, b: bond.tab_panel, time, bond: index }
  }

  first
}

// Of the creases that are turning between two panels, blames those that would be blocked alone, so
// that a flap isn't stopped by another that catches up with it. If none would, it spares each that
// the others are blocked without, starting with the slowest, and blames the rest.
fn culprits(sheet: Sheet, bonds: [Bond], block: Block, from: [Angle], to: [Angle]) -> List<Stop> {
  claim every stop in result {
    if stop.cause is :glued(joint) { bonds.any(bond => bond.joint == joint) }
  }

  var turning = List<Stop>()
  for link in sheet.path(block.a, block.b) {
    crease = link.hinge.crease
    cause: Cause = match block.bond {
      some(index) => :glued(bonds[index].joint)
      none if link.is_toward_base => :collision(block.a, block.b)
      none => :collision(block.b, block.a)
    }

    if from[crease] != to[crease] { turning.push(Stop { crease, cause }) }
  }

  enough_alone = turning.filter(stop => {
    block.is_met(sheet, bonds, from, with_angle(from, stop.crease, to[stop.crease]))
  })

  if not enough_alone.is_empty() { return enough_alone }

  var needed = copy to
  for stop in turning.sorted_by(stop => (to[stop.crease] - from[stop.crease]).abs()) {
    without = with_angle(needed, stop.crease, from[stop.crease])
    if block.is_met(sheet, bonds, from, without) { needed = without }
  }

  turning.filter(stop => needed[stop.crease] != from[stop.crease])
}

// Whether the same panels would collide, or the same bond would tear, in another step.
fn Block.is_met(self, sheet: Sheet, bonds: [Bond], from: [Angle], to: [Angle]) -> Bool {
  match @bond {
    some(index) => bonds[index].tear_time(sheet, from, to) is not none
    none => collision.hit_time(sheet, @a, @b, from, to) is not none
  }
}

pub fn with_angle(angles: [Angle], crease: Size, angle: Angle) -> List<Angle> {
  var changed = copy angles
  changed[crease] = angle
  changed
}
