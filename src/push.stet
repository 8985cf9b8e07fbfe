// Turns loose creases to make room for the folds, over a short leg of their step.

import ./collision { Hit, Pair }
import ./design { Angle }
import ./hinge { Hinge, in_degrees }
import ./sheet { Link, Sheet }
import ./swing { Swing, largest_turn, with_angle }

// The creases that are loose, each with its push limit.
pub type Loose = Map<Size, Angle>

// A loose crease gave way where these two panels met. `pusher` is the crease of the fold that was
// behind it.
pub data Press { crease: Size, pusher: Size, hit: Hit }

pub type Room =
  // The leg is clear if it ends at these angles.
  | made(List<Angle>, List<Press>)
  // Nothing can part the first two panels. The others kept flaps from giving way.
  | jammed(List<Pair>)
  // It takes a shorter leg to tell.
  | too_far

// A leg as the folds would make it, with no loose crease moving.
type Leg {
  sheet: read Sheet,
  from: [Angle],
  wanted: [Angle],
  among: read List<Pair>?,
  // Its collisions, latest first.
  hits: List<Hit>,
  // No panel of those moves farther than this, as seen from the one that it meets.
  travel: F64,
  // A leg that's this short has to be decided, or a fold could creep on for ever.
  is_shortest: Bool,
}

// How one pass through a leg's collisions ends.
type Pass =
  | cleared(List<Angle>, List<Press>)
  // The flap on this crease has been pushed into this collision, and can go no further.
  | flap_stuck(Size, Hit)
  // Nothing gives to this collision, and no flap was pushed into it.
  | jammed(Hit)
  | too_far

// How two panels come to collide in a pass.
type Meeting =
  // They press steadily, and nothing has given way to them yet. If nothing can, they're blocked.
  | first
  // They press steadily, though something has given way already.
  | again
  // A flap keeps pushing back the flap that pushes it.
  | wedged
  // They don't press steadily, so it's too early to say what would give.
  | unsteady

// Two panels that collide again this often in one leg are wedged between creases that undo each
// other's work.
const max_rounds = 8

// Two panels press from the start of a leg if they meet within this many of an Angle's units. The
// longest panels move by more than the tolerance in one unit, so a push may leave them several
// apart. The figure is a margin for that, and not a length in the design. At 4, a flap that's 4
// million thicknesses long creeps, and takes over 30 s to push where it otherwise takes 2.
const max_lead_in = 16.0

// Given a leg in which only the folds move, works out where the loose creases have to be by its
// end. Given `among`, it overlooks every other pair of panels.
pub fn make_room(
  sheet: Sheet,
  loose: Loose,
  from: [Angle],
  wanted: [Angle],
  among: List<Pair>?,
) -> Room {
  require from.size == wanted.size

  // Only a loose crease is turned, toward its limit and never past it.
  claim if result is :made(to, _) { is_pushed_from(loose, wanted, to) }

  leg = Leg.new(sheet, from, wanted, among)

  // Each pass leaves out one more crease, whose flap was stuck or whose push was needless. If the
  // leg turns out to need that push after all, the room that was made with it stands.
  var needless = List<Size>(), stuck = List<(Size, Hit)>(), made: Room? = none
  loop {
    invariant if made is some(:made(to, _)) { is_pushed_from(loose, wanted, to) }

    movable = loose.filter((crease, _) => {
      not needless.has(crease) and not stuck.any(((flap, _)) => flap == crease)
    })

    match leg.push_in_turn(movable) {
      :cleared(to, presses) => {
        if not leg.is_settled(to, presses, stuck.map(((_, hit)) => hit)) { break }
        made = :made(to, presses)
        needless.push(needless_push(sheet, presses, from, to) else break)

        // Without that push, the flaps that were stuck may not be.
        stuck.clear()
      }
      :flap_stuck(crease, hit) => stuck.insert(0, (crease, hit))
      :jammed(hit) => {
        return made else :jammed([hit.panels()] + stuck.map(((_, earlier)) => earlier.panels()))
      }
      :too_far => break
    }
  }

  made else :too_far
}

fn Leg.new(sheet: Sheet, from: [Angle], wanted: [Angle], among: List<Pair>?) -> Leg {
  hits = latest_first(collision.hits(sheet, from, wanted, among))
  travel = hits.map(hit => Swing.new(sheet, hit.a, hit.b, from, wanted).speed).max() else 0.0
  is_shortest = travel <= sheet.board.tolerance() / 8.0 or largest_turn(from, wanted) <= 1
  Leg { sheet, from, wanted, among, hits, travel, is_shortest }
}

// Makes room for each of the leg's collisions, earliest first, until nothing gives to one.
fn Leg.push_in_turn(self, loose: Loose) -> Pass {
  claim if result is :cleared(to, _) { is_pushed_from(loose, @wanted, to) }

  var queue = copy @hits, to = copy @wanted, presses = List<Press>()
  while @next_hit(edit queue, to) is some(hit) {
    driver = driving_link(@sheet, hit, @from, to)
    meeting = @meeting(hit, presses, to)
    if meeting is :first | :again
        and give_way(@sheet, loose, hit, driver, @from, to) is some((crease, angle)) {
      to[crease] = angle
      presses.push(Press { crease, pusher: pusher(presses, driver.hinge.crease), hit })
      continue
    }

    if not @is_shortest and not @is_stuck(meeting) { return :too_far }
    if pushed_flap(@sheet, loose, hit, driver, @from, to) is some(crease) {
      return :flap_stuck(crease, hit)
    }

    return if @is_shortest { :jammed(hit) } else { :too_far }
  }

  :cleared(to, presses)
}

// The next collision, now that the leg ends at `to`. One search fills the queue for many flaps, so
// each is tried again, in case a push has eased it since.
fn Leg.next_hit(self, edit queue: List<Hit>, to: [Angle]) -> Hit? {
  loop {
    if queue.is_empty() {
      queue = latest_first(collision.hits(@sheet, @from, to, @among))
    }

    Hit { a, b, .. } = try queue.pop()
    if collision.hit_time(@sheet, a, b, @from, to) is some(time) { return Hit { a, b, time } }
  }
}

fn Leg.meeting(self, hit: Hit, presses: [Press], to: [Angle]) -> Meeting {
  rounds = presses.count(press => press.hit.panels() == hit.panels())
  if rounds < max_rounds and (@is_shortest or is_steady(@sheet, hit, @from, to)) {
    if rounds == 0 { :first } else { :again }
  } else {
    if rounds == 0 { :unsteady } else { :wedged }
  }
}

// Whether two panels that nothing has given way to are blocked or wedged for the whole leg. Any
// others may go part of the way.
fn Leg.is_stuck(self, meeting: Meeting) -> Bool {
  // Within half a thickness, a flap can't pass the middle of the panel that it meets. Beyond that,
  // its shortest way out is by the far face, so it would seem to press from the other side.
  meeting is :first | :wedged and @travel <= @sheet.board.thickness / 2.0
}

// Whether pushes that clear the leg can be taken in one piece. Each has to go straight, and a flap
// that was left out as stuck has to stay against what stopped it to the end.
fn Leg.is_settled(self, to: [Angle], presses: [Press], stuck: [Hit]) -> Bool {
  @is_shortest
    or (presses.all(press => is_straight(@sheet, press.hit, @from, to))
      and stuck.all(hit => has_no_gap(@sheet, hit, to)))
}

// A crease that gave way to a collision which a later push, for other panels, would have cleared.
fn needless_push(sheet: Sheet, presses: [Press], from: [Angle], to: [Angle]) -> Size? {
  for i, Press { crease, hit, .. } in presses {
    between = turning(sheet, hit, from, to).map(link => link.hinge.crease)
    is_eased = presses[i + 1..].any(later => {
      later.crease != crease and between.has(later.crease) and later.hit.panels() != hit.panels()
    })

    if not is_eased { continue }

    unpushed = with_angle(to, crease, from[crease])
    if collision.hit_time(sheet, hit.a, hit.b, from, unpushed) is none { return crease }
  }

  none
}

pub spec fn is_pushed_from(loose: Loose, from: [Angle], to: [Angle]) -> Bool {
  to.size == from.size and every crease, angle in to {
    end = loose.get(crease) else from[crease]
    min(from[crease], end) <= angle <= max(from[crease], end)
  }
}

// Adds to a jam the panels that have pushed a flap into it, and still touch. They may not happen to
// press in the very leg that jams.
pub fn whole_jam(sheet: Sheet, stuck: [Pair], presses: [Press], angles: [Angle]) -> List<Pair> {
  var pairs = copy stuck
  for press in reverse presses {
    is_part = not pairs.has(press.hit.panels())
      and pairs.any(((a, b)) => sheet.path(a, b).any(link => link.hinge.crease == press.crease))
      and has_no_gap(sheet, press.hit, angles)
    if is_part { pairs.push(press.hit.panels()) }
  }

  pairs
}

// The crease of the fold that's behind a crease's move.
fn pusher(presses: [Press], crease: Size) -> Size {
  presses.first_where(press => press.crease == crease)?.pusher else crease
}

fn latest_first(hits: [Hit]) -> List<Hit> { hits.sorted_by(hit => hit.time).reversed() }

// Whether two panels press on each other from the start of a leg, and in much the same way
// throughout. Otherwise a flap that turned evenly through the leg could slip away ahead of time.
fn is_steady(sheet: Sheet, hit: Hit, from: [Angle], to: [Angle]) -> Bool {
  is_straight(sheet, hit, from, to)
    and hit.contact_time(sheet, from, to) * F64(largest_turn(from, to)) <= max_lead_in
}

fn is_straight(sheet: Sheet, hit: Hit, from: [Angle], to: [Angle]) -> Bool {
  Swing.new(sheet, hit.a, hit.b, from, to).sag(1.0) <= sheet.board.tolerance()
}

// The creases between two panels that turn in a leg.
fn turning(sheet: Sheet, hit: Hit, from: [Angle], to: [Angle]) -> List<Link> {
  sheet.path(hit.a, hit.b).filter(link => from[link.hinge.crease] != to[link.hinge.crease])
}

// How much wider the gap between two panels would end if one crease kept still.
fn closing(sheet: Sheet, hit: Hit, crease: Size, from: [Angle], to: [Angle]) -> F64 {
  gap(sheet, hit.panels(), with_angle(to, crease, from[crease])) - gap(sheet, hit.panels(), to)
}

// The crease that does most to bring two panels together.
fn driving_link(sheet: Sheet, hit: Hit, from: [Angle], to: [Angle]) -> Link {
  turning(sheet, hit, from, to).max_by(link => closing(sheet, hit, link.hinge.crease, from, to))
    else panic("panels only collide if a crease between them turns")
}

// A crease whose push has helped to bring two panels together.
fn pushed_flap(
  sheet: Sheet,
  loose: Loose,
  hit: Hit,
  driver: Link,
  from: [Angle],
  to: [Angle],
) -> Size? {
  if loose.has(driver.hinge.crease) { return driver.hinge.crease }

  turning(sheet, hit, from, to)
    .map(link => link.hinge.crease)
    .first_where(crease => loose.has(crease) and closing(sheet, hit, crease, from, to) > 0.0)
}

// Of the loose creases that can ease a collision, finds the one nearest the panel that's in the
// way, and the angle that it has to turn to. One that's only caught in its bend goes last.
fn give_way(
  sheet: Sheet,
  loose: Loose,
  hit: Hit,
  driver: Link,
  from: [Angle],
  to: [Angle],
) -> (Size, Angle)? {
  claim if result is some((crease, angle)) {
    loose.get(crease) is some(limit)
      and crease < to.size
      and min(to[crease], limit) <= angle <= max(to[crease], limit)
  }

  // Panels sink into each other by the tolerance before they collide. Winning that back a little in
  // each leg keeps a push in proportion to its leg, however far the flap swings for it.
  (before, after) = (gap(sheet, hit.panels(), from), gap(sheet, hit.panels(), to))
  needed = min(before + (before - after), 0.0) - sheet.board.rounding()

  (carried, blocker) = if driver.is_toward_base { (hit.a, hit.b) } else { (hit.b, hit.a) }
  var last_resort: (Size, Angle)? = none
  for link in sheet.path(blocker, carried) {
    crease = link.hinge.crease
    limit = loose.get(crease) else continue
    angle = parting_angle(sheet, hit, to, crease, limit, needed)
    if angle == to[crease] { continue }
    if not is_caught_in_bend(sheet, hit, link.hinge, to, angle) { return (crease, angle) }
    last_resort = last_resort else (crease, angle)
  }

  last_resort
}

// Whether turning a crease to this angle only parts two panels by opening the crease itself. A tip
// that slides over it has sunk in by the tolerance, so it catches an edge that the bend would
// cover.
fn is_caught_in_bend(sheet: Sheet, hit: Hit, hinge: Hinge, angles: [Angle], angle: Angle) -> Bool {
  // The outside of the bend is this far from its axis.
  reach = hinge.lift + sheet.board.thickness / 2.0
  sides = [hinge.parent, sheet.child(hinge.crease)]
  is_on_crease = [hit.a, hit.b].any(tip => {
    not sides.has(tip) and sides.all(side => gap(sheet, (tip, side), angles) <= reach)
  })

  if not is_on_crease { return false }

  turned = with_angle(angles, hinge.crease, angle)
  gain = gap(sheet, hit.panels(), turned) - gap(sheet, hit.panels(), angles)
  gain <= reach * in_degrees((angle - angles[hinge.crease]).abs()).to_radians()
}

// Turns a crease toward its limit until two panels have the gap that's needed, or turning no longer
// widens it.
fn parting_angle(
  sheet: Sheet,
  hit: Hit,
  angles: [Angle],
  crease: Size,
  limit: Angle,
  needed: F64,
) -> Angle {
  claim crease < angles.size and min(angles[crease], limit) <= result <= max(angles[crease], limit)

  start = angles[crease]
  if start == limit { return start }

  swing = Swing.new(sheet, hit.a, hit.b, angles, with_angle(angles, crease, limit))
  (ours, theirs) = (sheet.slabs[hit.a], sheet.slabs[hit.b])
  room = (limit - start).abs()

  // Where panels have sunk in at a corner, the shortest way out may not be the way that they came,
  // and the gap only responds once the flap has moved by a few tolerances.
  ahead = sheet.board.thickness / 4.0 / swing.speed

  // A push whose line passes within half a thickness of the crease's axis meets the flap end on.
  least_gain = ahead * in_degrees(room).to_radians() * sheet.board.thickness / 2.0

  // It turns by notches, in each of which neither panel moves by more than an eighth of the
  // tolerance.
  notch = (F64(room) * sheet.board.tolerance() / 8.0 / swing.speed).to_int_clamped(1, room)
  notches = first_where_not(room.ceil_div(notch), count => {
    time = F64(count * notch) / F64(room)
    now = ours.clearance(theirs, swing.at(time))
    now < needed and not ours.overlaps(theirs, swing.at(time + ahead), -(now + least_gain))
  })

  turn = min(notches * notch, room)
  if limit > start { start + turn } else { start - turn }
}

// The first number from 0 at which `holds` is false, or else `end`. It works outward from 0, since
// `holds` may be true again much farther on.
fn first_where_not(end: Size, holds: fn(Int) -> Bool) -> Size {
  claim result <= end

  var low = 0, high = 0
  while high < end and holds(high) { (low, high) = (high + 1, min(4 * high + 1, end)) }
  while low < high {
    middle = (low + high) / 2
    if holds(middle) { low = middle + 1 } else { high = middle }
  }

  high
}

// Whether two panels are within the tolerance of each other, anywhere and at any tilt.
fn has_no_gap(sheet: Sheet, hit: Hit, angles: [Angle]) -> Bool {
  gap(sheet, hit.panels(), angles) <= sheet.board.tolerance()
}

// The gap between two panels, or minus the depth of their overlap.
fn gap(sheet: Sheet, panels: Pair, angles: [Angle]) -> F64 {
  (a, b) = panels
  sheet.slabs[a].clearance(sheet.slabs[b], Swing.new(sheet, a, b, angles, angles).at(0.0))
}
