// Tells a collision that a different order of folds would avoid from one that it wouldn't.

import ./collision { Pair }
import ./design { Angle }
import ./plan { Plan, arrival }
import ./push_log { PushLog }
import ./report { Cause }
import ./sheet { Sheet }
import ./swing { with_angle }

// Looks for a fold between the two panels that `fold`, which was blocked in this tick, should have
// come before or after. Only those two panels are tried, since others may be in the way for the
// same reason, as both of a box's outer flaps are.
pub fn explain(
  sheet: Sheet,
  plan: Plan,
  push_log: PushLog,
  angles: [Angle],
  tick: Int,
  fold: Size,
  cause: Cause,
) -> Cause {
  claim result == cause
    or (cause is :collision(a, b)
      and result is :wrong_order(c, d, _) | :too_soon(c, d, _)
      and (a, b) == (c, d))

  :collision(panel, blocker) = cause else return cause

  // Waiting is better advice than closing a lid before its own wall is raised.
  rival = to_precede(sheet, plan, angles, tick, fold, (panel, blocker))
  if rival is some(other) and not sheet.carries(plan.folds[other].crease, plan.folds[fold].crease) {
    return :wrong_order(panel, blocker, other)
  }

  if to_follow(sheet, plan, push_log, angles, tick, fold, (panel, blocker)) is some(other) {
    return :too_soon(panel, blocker, other)
  }

  if rival is some(other) { :wrong_order(panel, blocker, other) } else { cause }
}

// The most recent fold that could have been put off to clear the two panels.
fn to_precede(
  sheet: Sheet,
  plan: Plan,
  angles: [Angle],
  tick: Int,
  fold: Size,
  panels: Pair,
) -> Size? {
  (panel, blocker) = panels
  ours = plan.folds[fold]
  between = sheet.creases_between(panel, blocker)
  var rivals =
    between.filter(crease => crease != ours.crease).flat_map(crease => plan.begun(crease))
  rivals.sort_by(other => -Int(plan.folds[other].start))
  unfinished = between.filter_map(crease => plan.unfinished(crease, tick))

  for other in rivals {
    planned = replay(plan, unfinished, angles, max(ours.start, plan.folds[other].start))

    // A fold isn't to blame if the way is just as clear without putting it off.
    if collision.is_clear_route(sheet, panel, blocker, put_off(plan, other, planned))
        and not collision.is_clear_route(sheet, panel, blocker, planned) {
      return other
    }
  }

  none
}

// The first fold to arrive that `fold` could have waited for, and then turned alone, with the two
// panels clear throughout.
fn to_follow(
  sheet: Sheet,
  plan: Plan,
  push_log: PushLog,
  angles: [Angle],
  tick: Int,
  fold: Size,
  panels: Pair,
) -> Size? {
  (panel, blocker) = panels
  ours = plan.folds[fold]
  between = sheet.creases_between(panel, blocker).filter(crease => crease != ours.crease)

  // A fold that had waited wouldn't have pushed anything.
  courses = between.map(crease => match push_log.first_by(fold, crease) {
    some(push) => plan.course(crease, ours.start, push.tick, push.from)
    none => plan.course(crease, ours.start, tick, angles[crease])
  })

  due = between.flat_map(crease => plan.due_after(crease, ours.start)).sorted()
  arriving = due.group_by(other => arrival(plan.folds[other]))

  var here = with_angle(angles, ours.crease, plan.start_angle(fold))
  for corner in corners(plan, due, ours.start) {
    var next = copy here
    for i, crease in between { next[crease] = courses[i].angle_at(corner) }
    if corner > ours.start and not collision.is_clear_route(sheet, panel, blocker, [here, next]) {
      return none
    }

    here = next
    others = arriving.get(corner) else continue
    turned = with_angle(here, ours.crease, ours.to)
    if collision.hit_time(sheet, panel, blocker, here, turned) is none { return others[0] }
  }

  none
}

// The tick `since`, and each later one at which one of these folds begins or arrives.
fn corners(plan: Plan, folds: [Size], since: Int) -> List<Int> {
  var ticks: List<Int> = [since]
  for index in folds {
    fold = plan.folds[index]
    ticks += [Int(fold.start), arrival(fold)].filter(tick => tick > since)
  }

  ticks.sort()
  ticks.dedup()
  ticks
}

// The route that the creases take from the end of a tick, if these folds all run to their targets
// on time and the other creases keep their angles. It bends where a fold begins or arrives.
fn replay(plan: Plan, folds: [Size], angles: [Angle], since: Int) -> List<List<Angle>> {
  corners(plan, folds, since).map(tick => {
    var reached = copy angles
    for fold in folds {
      reached[plan.folds[fold].crease] = plan.angle_if_clear(fold, tick)
    }

    reached
  })
}

// The same route, but a fold and those that have followed it on its crease wait until the end.
fn put_off(plan: Plan, fold: Size, route: [List<Angle>]) -> List<List<Angle>> {
  late = plan.folds[fold]
  waiting = route.map(angles => with_angle(angles, late.crease, plan.start_angle(fold)))

  // Turning alone, the crease meets the same things whatever order its targets come in.
  var lowest = late.to, highest = late.to
  for other in plan.begun(late.crease).map(index => plan.folds[index]) {
    if other.start > late.start {
      (lowest, highest) = (min(lowest, other.to), max(highest, other.to))
    }
  }

  end = waiting[waiting.size - 1]
  waiting + [lowest, highest].map(target => with_angle(end, late.crease, target))
}
