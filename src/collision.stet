// Finds where panels would pass through each other. It checks all of a step and not just its end,
// since a fast flap could otherwise jump over a thin panel.

import extra/space { Bounds }
import extra/space/bvh
import ./design { Angle }
import ./hinge { Placement }
import ./sheet { Sheet }
import ./slab { Slab }
import ./swing { Swing }

// Two panels that collide, at a time from 0 to 1 in the step.
pub data Hit { a: Size, b: Size, time: F64 }

pub type Pair = (Size, Size)

pub fn Hit.panels(self) -> Pair { (@a, @b) }

// The earliest collision as the creases go from one set of angles, which is clear, to another.
pub fn first_hit(sheet: Sheet, from: [Angle], to: [Angle]) -> Hit? {
  hits(sheet, from, to).min_by(hit => hit.time)
}

// Each pair's earliest collision on the way. Given `among`, it overlooks every other pair.
pub fn hits(sheet: Sheet, from: [Angle], to: [Angle], among: List<Pair>? = none) -> List<Hit> {
  pairs = among else pairs_that_may_meet(sheet, from, to)
  pairs.filter_map(((a, b)) => Hit { a, b, time: try hit_time(sheet, a, b, from, to) })
}

// The earliest time in a step at which two panels that would collide come up against each other, or
// 1 if none would.
pub fn first_contact(sheet: Sheet, from: [Angle], to: [Angle]) -> F64 {
  var earliest = 1.0
  for (a, b) in pairs_that_may_meet(sheet, from, to) {
    time = hit_time(sheet, a, b, from, to) else continue
    earliest = min(earliest, Hit { a, b, time }.contact_time(sheet, from, to))
    if earliest == 0.0 { break }
  }

  earliest
}

// The pairs of panels whose boxes touch at some time in a step, in order.
fn pairs_that_may_meet(sheet: Sheet, from: [Angle], to: [Angle]) -> List<(Size, Size)> {
  swings =
    List.filled_by(sheet.slabs.size, panel => Swing.new(sheet, sheet.base(), panel, from, to))

  // Over a whole step, the far end of a long chain may sag so much that its boxes would take in
  // every panel. So the step is cut into slices, in which the sag is small beside an average panel
  // and its bend. Without the bends, one very wide crease would call for millions of slices.
  bends = sheet.hinges.sum(hinge => 2.0 * (hinge?.lift else 0.0))
  max_sag = (sheet.spans.sum() + bends) / F64(sheet.spans.size) / 8.0
  var slices = 1
  while swings.any(swing => swing.sag(1.0 / F64(slices)) > max_sag) { slices *= 2 }

  var pairs = Set<(Size, Size)>()
  for slice in 0..slices {
    (start, end) = (F64(slice) / F64(slices), F64(slice + 1) / F64(slices))
    (before, after) = (sheet.place_partway(from, to, start), sheet.place_partway(from, to, end))
    swept = List.filled_by(swings.size, panel => {
      slab = sheet.slabs[panel]
      sag = swings[panel].sag(end - start)
      slab.bounds(before[panel]).union(slab.bounds(after[panel])).expand(sag)
    })

    pairs.extend(near_pairs(swept))
  }

  pairs.keys().sorted()
}

// When two panels collide during a step. It only returns a time if they overlap by more than the
// tolerance, and it only returns none if they never overlap by more than twice that.
pub fn hit_time(sheet: Sheet, a: Size, b: Size, from: [Angle], to: [Angle]) -> F64? {
  tolerance = sheet.board.tolerance()
  ours = sheet.slabs[a]
  theirs = sheet.slabs[b]
  Swing.new(sheet, a, b, from, to).first_failure(
    tolerance,
    placement => not ours.overlaps(theirs, placement, tolerance),
    (start, end, sag) => stay_parted(ours, theirs, start, end, sag, tolerance),
  )
}

// When its two panels come up against each other, on their way to this collision. It's exactly 0 if
// they start within the tolerance of that.
pub fn Hit.contact_time(self, sheet: Sheet, from: [Angle], to: [Angle]) -> F64 {
  (tolerance, rounding) = (sheet.board.tolerance(), sheet.board.rounding())
  swing = Swing.new(sheet, @a, @b, from, to)
  (ours, theirs) = (sheet.slabs[@a], sheet.slabs[@b])

  // Panels can touch and still have room, as two walls do that share a corner of the floor. They're
  // only against each other if going halfway to the collision uses up a fair part of their slack.
  var time = 0.0, gap = ours.clearance(theirs, swing.at(0.0))
  while swing.speed * (@time - time) > tolerance {
    halfway = (time + @time) / 2.0
    later_gap = ours.clearance(theirs, swing.at(halfway))
    if gap <= tolerance and gap - later_gap >= (gap + tolerance) / 8.0 { break }
    (time, gap) = (halfway, later_gap)
  }

  if time == 0.0 { return 0.0 }

  // They close right up but don't sink in, which leaves the whole tolerance for later folds.
  // This many halvings narrow the longest step to less than an Angle's unit.
  var too_late = @time
  for _ in 0..30 {
    halfway = (time + too_late) / 2.0
    if ours.overlaps(theirs, swing.at(halfway), max(-gap, 0.0) + rounding) {
      too_late = halfway
    } else {
      time = halfway
    }
  }

  time
}

// Whether two panels are clear of each other at the first set of angles, and through all the rest.
pub fn is_pair_clear(sheet: Sheet, a: Size, b: Size, route: [List<Angle>]) -> Bool {
  start = Swing.new(sheet, a, b, route[0], route[0]).at(0.0)
  if sheet.slabs[a].overlaps(sheet.slabs[b], start, sheet.board.tolerance()) { return false }

  for i in 1..route.size {
    if hit_time(sheet, a, b, route[i - 1], route[i]) is not none { return false }
  }

  true
}

// Whether one plane parts two slabs at both ends of a stride, with room for the sag between them.
// The plane may travel with either slab.
fn stay_parted(
  a: Slab,
  b: Slab,
  start: Placement,
  end: Placement,
  sag: F64,
  tolerance: F64,
) -> Bool {
  needed = sag - 2.0 * tolerance
  rewind = start.linear.times(end.linear.transpose())
  a.any_direction(b, end, direction => {
    a.gap(b, end, direction) >= max(needed, -tolerance)
      and max(a.gap(b, start, direction), a.gap(b, start, rewind.apply(direction))) >= needed
  })
}

// Two panels that would be cut from the same part of the sheet.
pub fn overlap_when_flat(sheet: Sheet) -> (Size, Size)? {
  flat = Placement.identity()
  near_pairs(sheet.slabs.map(slab => slab.bounds(flat)))
    .first_where(((a, b)) => sheet.slabs[a].overlaps(sheet.slabs[b], flat, sheet.board.tolerance()))
}

// The pairs of boxes that touch, in order, with the lower number first in each.
pub fn near_pairs(boxes: [Bounds<F64>]) -> List<(Size, Size)> {
  tree = bvh.new(boxes)
  var pairs = List<(Size, Size)>(), found = List<Int>()
  for a, box in boxes {
    tree.query_box(box, edit found)
    found.sort()
    for b in found {
      if a < b { pairs.push((a, b)) }
    }
  }

  pairs
}
