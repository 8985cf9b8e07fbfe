// Moves the creases by one step, apart from those that are blocked. A fold pushes loose creases out
// of its way, or else stays where it was.

import ./blame { Stop }
import ./bond { Bond }
import ./collision { Pair }
import ./design { Angle }
import ./push { Loose, Press }
import ./route { Partway, end_of }
import ./sheet { Sheet }

// A move that was found clear.
pub data Move {
  // The angles at each of its corners, from the first to the last.
  route: List<List<Angle>>,
  // How much of the move is done by the end of each leg, from 0 to 1.
  progress: List<F64> = [],
  // In the order that they happened.
  presses: List<Press> = [],
}

// The creases that were stopped, in the order that it happened, and the move that the rest made.
pub data Step { move: Move, stops: List<Stop> }

pub type Obstacle =
  // The bond at this index would tear.
  | tear(Size)
  | collision(Pair)
  // Pushing can't part the first of the `stuck` pairs, and the rest are caught in the same jam. The
  // `pressed` pairs had pushed flaps earlier in the step.
  | jam(stuck: List<Pair>, pressed: List<Pair>)

// A step can't go on past this time.
pub data Block { obstacle: Obstacle, time: F64 }

pub type Attempt = clear(Move) | blocked(Obstacle)

pub fn step(sheet: Sheet, bonds: [Bond], loose: Loose, from: [Angle], wanted: [Angle]) -> Step {
  require from.size == wanted.size

  // No crease moves unless each leg of the route that's finally taken was found clear, and tears no
  // bond.
  claim is_clear_route(sheet, bonds, from, result.move.route)
  claim every angles in result.move.route { is_on_the_way(loose, from, wanted, angles) }

  // A crease that's stopped stays where it was, and each other takes its whole step.
  claim is_all_or_nothing(loose, from, wanted, end_of(result.move.route), result.stops)

  // On the way, one that isn't loose never goes beyond where it ends, so a stopped one keeps still.
  claim every angles in result.move.route {
    is_on_the_way(loose, from, end_of(result.move.route), angles)
  }

  // A stop that's put down to glue names the joint of one of the bonds.
  claim every stop in result.stops {
    if stop.cause is :glued(joint) { bonds.any(bond => bond.joint == joint) }
  }

  // Nothing is stopped or pushed unless something was found in the way.
  claim if leaves_alone(loose, from, wanted) and is_clear(sheet, bonds, from, wanted) {
    result.stops.is_empty() and result.move.route.last() == wanted
  }

  if wanted == from { return Step { move: Move { route: [copy from] }, stops: [] } }

  var to = copy wanted, stops = List<Stop>()
  loop {
    invariant is_all_or_nothing(loose, from, wanted, to, stops)

    match attempt(sheet, bonds, loose, from, to) {
      :clear(move) => return Step { move, stops }
      :blocked(obstacle) => for stop in blame.culprits(sheet, bonds, loose, obstacle, from, to) {
        to[stop.crease] = from[stop.crease]
        stops.push(stop)
      }
    }
  }
}

// Whether a step asks nothing of the loose creases, as a step of the plan's never does.
pub spec fn leaves_alone(loose: Loose, from: [Angle], wanted: [Angle]) -> Bool {
  every crease, _ in loose { wanted.get(crease) == from.get(crease) }
}

spec fn is_all_or_nothing(
  loose: Loose,
  from: [Angle],
  wanted: [Angle],
  angles: [Angle],
  stops: [Stop],
) -> Bool {
  angles.size == from.size == wanted.size and every crease, angle in angles {
    loose.has(crease)
      or angle
        == if stops.any(stop => stop.crease == crease) { from[crease] } else { wanted[crease] }
  }
}

// Whether each crease is between where it began and its push limit if it's loose, or else the angle
// that's wanted.
pub spec fn is_on_the_way(loose: Loose, from: [Angle], wanted: [Angle], angles: [Angle]) -> Bool {
  angles.size == from.size == wanted.size and every crease, angle in angles {
    end = loose.get(crease) else wanted[crease]
    min(from[crease], end) <= angle <= max(from[crease], end)
  }
}

// Tries to take the whole of a step. It goes in one leg if that's clear, and in short ones while it
// pushes, so that a fast fold pushes as a slow one does. Given `among`, it overlooks every other
// pair of panels.
pub fn attempt(
  sheet: Sheet,
  bonds: [Bond],
  loose: Loose,
  from: [Angle],
  wanted: [Angle],
  among: List<Pair>? = none,
) -> Attempt {
  require from.size == wanted.size

  claim if result is :clear(Move { route, .. }) {
    route.size > 0
      and if among is none { is_clear_route(sheet, bonds, from, route) }
      and every angles in route { is_on_the_way(loose, from, wanted, angles) }
      and is_all_or_nothing(loose, from, wanted, end_of(route), [])
  }

  claim if among is none
      and leaves_alone(loose, from, wanted)
      and is_clear(sheet, bonds, from, wanted) {
    result is :clear(Move { route, .. }) and route.last() == wanted
  }

  if wanted == from { return :clear(Move { route: [copy from] }) }

  var route: List<List<Angle>> = [copy from], progress = List<F64>(), presses = List<Press>()
  var time = 0.0, stride = 1.0
  loop {
    invariant route.size > 0 and if among is none { is_clear_route(sheet, bonds, from, route) }
    invariant if among is none
        and leaves_alone(loose, from, wanted)
        and is_clear(sheet, bonds, from, wanted) {
      route.size == 1 and time + stride >= 1.0
    }

    here = end_of(route)
    is_last = time + stride >= 1.0
    partway = Partway { from, to: wanted, time: time + stride }
    planned = if is_last { copy wanted } else { partway.angles(:toward_start) }
    var to = List<Angle>.filled_by(from.size, crease => if loose.has(crease) {
      here[crease]
    } else {
      planned[crease]
    })

    if first_block(sheet, bonds, here, to, among) is some(block) {
      if not block.obstacle.may_give(sheet, loose) { return :blocked(block.obstacle) }

      match push.make_room(sheet, loose, here, to, among) {
        :made(pushed, more) => {
          to = pushed
          presses += more
        }
        :jammed(stuck) => {
          pressed = presses.map(press => press.hit.panels())
          return :blocked(:jam(push.whole_jam(sheet, stuck, presses, here), pressed))
        }
        :too_far => {
          stride = min(stride, 1.0 - time) / 2.0
          continue
        }
      }

      if first_block(sheet, bonds, here, to, among) is some(tear) { return :blocked(tear.obstacle) }
    }

    route.push(to)
    progress.push(if is_last { 1.0 } else { time + stride })
    if is_last { return :clear(Move { route, progress, presses }) }
    (time, stride) = (time + stride, 2.0 * stride)
  }
}

// Whether there's a loose crease between two panels that collide.
fn Obstacle.may_give(self, sheet: Sheet, loose: Loose) -> Bool {
  self is :collision((a, b)) and sheet.path(a, b).any(link => loose.has(link.hinge.crease))
}

pub spec fn is_clear(sheet: Sheet, bonds: [Bond], from: [Angle], to: [Angle]) -> Bool {
  to == from
    or (collision.first_hit(sheet, from, to) is none
      and every bond in bonds { bond.tear_time(sheet, from, to) is none })
}

pub spec fn is_clear_route(
  sheet: Sheet,
  bonds: [Bond],
  from: [Angle],
  route: [List<Angle>],
) -> Bool {
  route.size > 0
    and route[0] == from
    and every leg in 1..route.size { is_clear(sheet, bonds, route[leg - 1], route[leg]) }
}

// The first thing that's in the way of a straight move. Given `among`, it overlooks every other
// pair of panels.
pub fn first_block(
  sheet: Sheet,
  bonds: [Bond],
  from: [Angle],
  to: [Angle],
  among: List<Pair>? = none,
) -> Block? {
  claim if among is none {
    (result is none)
      == (collision.first_hit(sheet, from, to) is none
        and every bond in bonds { bond.tear_time(sheet, from, to) is none })
  }

  var first = collision.hits(sheet, from, to, among)
    .min_by(hit => hit.time)
    .map(hit => Block { obstacle: :collision(hit.panels()), time: hit.time })
  for index, bond in bonds {
    time = bond.tear_time(sheet, from, to) else continue
    if first is some(block) and block.time <= time { continue }
    first = Block { obstacle: :tear(index), time }
  }

  first
}
