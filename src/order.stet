// Tells a collision that a different order of folds would avoid from one that it wouldn't. A swap
// and a wait are both tried by giving each crease a course. Their rules for that differ, and are in
// `swapping_course` and `waiting_course`.

import ./collision { Pair }
import ./course { Course, angles_at, corners }
import ./design { Angle }
import ./plan { Plan, arrival }
import ./push_log { PushLog }
import ./report { Cause }
import ./route { end_of }
import ./sheet { Sheet }
import ./swing { with_angle }

// A fold that's blocked in this tick, and the carton as the tick began.
pub data Blocked {
  fold: Size,
  tick: Int,
  sheet: read Sheet,
  plan: read Plan,
  push_log: read PushLog,
  angles: [Angle],
}

// Looks for a fold between the two panels that this one should have come before or after. Only
// those two panels are tried, since others may be in the way for the same reason, as both of a
// box's outer flaps are.
pub fn Blocked.explain(self, cause: Cause) -> Cause {
  claim result == cause
    or (cause is :collision(a, b)
      and result is :wrong_order(c, d, _) | :too_soon(c, d, _)
      and (a, b) == (c, d))

  :collision(panel, blocker) = cause else return cause

  // Waiting is better advice than closing a lid before its own wall is raised.
  rival = @to_precede((panel, blocker))
  if rival is some(other) and not @is_carried_by(other) {
    return :wrong_order(panel, blocker, other)
  }

  if @to_follow((panel, blocker)) is some(other) { return :too_soon(panel, blocker, other) }
  if rival is some(other) { :wrong_order(panel, blocker, other) } else { cause }
}

fn Blocked.is_carried_by(self, other: Size) -> Bool {
  @sheet.carries(@plan.folds[other].crease, @plan.folds[@fold].crease)
}

// The most recent fold that could have been put off to clear the two panels.
fn Blocked.to_precede(self, panels: Pair) -> Size? {
  (panel, blocker) = panels
  ours = @plan.folds[@fold]
  between = @sheet.creases_between(panel, blocker)
  courses = between.filter_map(crease => @swapping_course(crease))

  var rivals =
    between.filter(crease => crease != ours.crease).flat_map(crease => @plan.begun(crease))
  rivals.sort_by(other => -Int(@plan.folds[other].start))
  for other in rivals {
    since = max(ours.start, @plan.folds[other].start)
    planned = corners(courses, since).map(tick => angles_at(courses, @angles, tick))

    // A fold isn't to blame if the way is just as clear without putting it off.
    if collision.is_pair_clear(@sheet, panel, blocker, put_off(@plan, other, planned))
        and not collision.is_pair_clear(@sheet, panel, blocker, planned) {
      return other
    }
  }

  none
}

// In a swap, a crease only finishes its latest fold, and doesn't begin another. One that has come
// to rest has no course, and so stays where it is.
fn Blocked.swapping_course(self, crease: Size) -> Course? {
  latest = try @plan.begun(crease).last()
  if @plan.has_arrived(latest, @tick) { return none }

  Course { crease, from: @plan.start_angle(latest), folds: [@plan.folds[latest]] }
}

// The same route, but a fold and those that have followed it on its crease wait until the end.
fn put_off(plan: Plan, fold: Size, route: [List<Angle>]) -> List<List<Angle>> {
  late = plan.folds[fold]
  waiting = route.map(angles => with_angle(angles, late.crease, plan.start_angle(fold)))

  // Turning alone, the crease meets the same things whatever order its targets come in.
  var lowest = late.to, highest = late.to
  for other in plan.begun(late.crease).map(index => plan.folds[index]) {
    if other.start > late.start {
      (lowest, highest) = (min(lowest, other.to), max(highest, other.to))
    }
  }

  waiting + [lowest, highest].map(target => with_angle(end_of(waiting), late.crease, target))
}

// The first fold to arrive that this one could have waited for, and then turned alone, with the two
// panels clear throughout.
fn Blocked.to_follow(self, panels: Pair) -> Size? {
  (panel, blocker) = panels
  ours = @plan.folds[@fold]
  between = @sheet.creases_between(panel, blocker).filter(crease => crease != ours.crease)
  courses = between.map(crease => @waiting_course(crease))
  unturned = with_angle(@angles, ours.crease, @plan.start_angle(@fold))

  due = between.flat_map(crease => @plan.due_after(crease, ours.start)).sorted()
  arriving = due.group_by(other => arrival(@plan.folds[other]))

  var here = angles_at(courses, unturned, ours.start)
  for tick in corners(courses, ours.start)[1..] {
    next = angles_at(courses, unturned, tick)
    if not collision.is_pair_clear(@sheet, panel, blocker, [here, next]) { return none }

    here = next
    others = arriving.get(tick) else continue
    turned = with_angle(here, ours.crease, ours.to)
    if collision.hit_time(@sheet, panel, blocker, here, turned) is none { return others[0] }
  }

  none
}

// In a wait, a crease makes every fold that's due after the blocked one starts, begun or not. If it
// has come to rest, its latest fold ends where it is, whether a spring or a push left it there.
fn Blocked.waiting_course(self, crease: Size) -> Course {
  // A fold that had waited wouldn't have pushed anything, so what followed its push is overlooked.
  (tick, angle) = match @push_log.first_by(@fold, crease) {
    some(push) => (push.tick, push.from)
    none => (@tick, @angles[crease])
  }

  due = @plan.due_after(crease, @plan.folds[@fold].start)
  var folds = due.map(fold => @plan.folds[fold])
  latest = folds.find_last_where(fold => fold.start < tick)
    else return Course { crease, from: angle, folds }
  if @plan.has_arrived(due[latest], tick) { folds[latest].to = angle }

  Course { crease, from: @plan.start_angle(due[0]), folds }
}
