// Moves the springs by one step. One that's blocked goes as far as it can, and leans on what's in
// its way.

import ./blame { Stop }
import ./bond { Bond }
import ./collision
import ./design { Angle }
import ./motion { first_block, is_clear, is_clear_route }
import ./push { Loose }
import ./route { Partway, end_of, is_between }
import ./sheet { Sheet }

// Takes a step in which the creases that are blocked then go as far as they can. They follow the
// others, since a flap that keeps up with a rising lid would cut through it in one straight move.
// It returns the angles at each corner of the route, from the first to the last.
pub fn step(sheet: Sheet, bonds: [Bond], from: [Angle], wanted: [Angle]) -> List<List<Angle>> {
  require from.size == wanted.size

  claim is_clear_route(sheet, bonds, from, result)
  claim every angles in result { is_between(from, wanted, angles) }
  claim if is_clear(sheet, bonds, from, wanted) { end_of(result) == wanted }

  whole = motion.step(sheet, bonds, Loose(), from, wanted)
  if whole.stops.is_empty() { return whole.move.route }

  var route = copy whole.move.route

  // Creases that were stopped by the same two panels share the room, before each tries by itself.
  teams = whole.stops.chunks_by(panels).filter(team => team.size > 1) + whole.stops.chunks(1).list()
  loop {
    corners = route.size
    for team in teams {
      angles = end_of(route)
      to = List<Angle>.filled_by(angles.size, crease => {
        if team.any(stop => stop.crease == crease) { wanted[crease] } else { angles[crease] }
      })

      reached = as_far_as_clear(sheet, bonds, angles, to)
      if reached != angles { route.push(reached) }
    }

    // One that has moved may have made room for another.
    if route.size == corners { return route }
  }
}

// The two panels that stopped a crease, the same whichever of them it carries.
fn panels(stop: Stop) -> (Size, Size)? {
  if stop.cause is :collision(a, b) { (min(a, b), max(a, b)) } else { none }
}

// Cuts a step short, where it first comes up against something that would block it.
fn as_far_as_clear(sheet: Sheet, bonds: [Bond], from: [Angle], wanted: [Angle]) -> List<Angle> {
  require from.size == wanted.size

  claim is_clear(sheet, bonds, from, result) and is_between(from, wanted, result)

  // A shorter step is searched at other moments, which may find a graze that the longer one passed.
  contact = collision.first_contact(sheet, from, wanted)
  var to = Partway { from, to: wanted, time: contact }.angles(:toward_start)
  while to != from and first_block(sheet, bonds, from, to) is some(block) {
    time = min(block.time, collision.first_contact(sheet, from, to))
    to = Partway { from, to, time }.angles(:toward_start)
  }

  to
}
