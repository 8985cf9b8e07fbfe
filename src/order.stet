// Tells a collision that a different order of folds would avoid from one that it wouldn't.

import ./collision
import ./design { Angle }
import ./plan { Plan }
import ./report { Cause }
import ./sheet { Sheet }
import ./swing { with_angle }

// Looks for the most recent fold between the two panels that `fold`, which was blocked in this
// tick, should have come before. Only those two panels are tried, since others may be in the way
// for the same reason, as both of a box's outer flaps are.
pub fn explain(
  sheet: Sheet,
  plan: Plan,
  angles: [Angle],
  tick: Int,
  fold: Size,
  cause: Cause,
) -> Cause {
  claim result == cause
    or (cause is :collision(a, b) and result is :wrong_order(c, d, _) and (a, b) == (c, d))

  :collision(panel, blocker) = cause else return cause

  ours = plan.folds[fold]
  between = sheet.path(panel, blocker).map(link => link.hinge.crease)
  var rivals =
    between.filter(crease => crease != ours.crease).flat_map(crease => plan.begun(crease))
  rivals.sort_by(other => -Int(plan.folds[other].start))
  unfinished = between.filter_map(crease => plan.unfinished(crease, tick))

  for other in rivals {
    planned = replay(plan, unfinished, angles, max(ours.start, plan.folds[other].start))

    // A fold isn't to blame if the way is just as clear without putting it off.
    if collision.is_clear_route(sheet, panel, blocker, put_off(plan, other, planned))
        and not collision.is_clear_route(sheet, panel, blocker, planned) {
      return :wrong_order(panel, blocker, other)
    }
  }

  cause
}

// The route that the creases take from the end of a tick, if these folds all run to their targets
// on time and the other creases keep their angles. It bends where a fold begins or arrives.
fn replay(plan: Plan, folds: [Size], angles: [Angle], since: Int) -> List<List<Angle>> {
  var ticks: List<Int> = [since]
  for index in folds {
    fold = plan.folds[index]
    ticks += [Int(fold.start), Int(fold.start) + fold.ticks].filter(tick => tick > since)
  }

  ticks.sort()
  ticks.dedup()
  ticks.map(tick => {
    var reached = copy angles
    for fold in folds {
      reached[plan.folds[fold].crease] = plan.angle_if_clear(fold, tick)
    }

    reached
  })
}

// The same route, but a fold and those that have followed it on its crease wait until the end.
fn put_off(plan: Plan, fold: Size, route: [List<Angle>]) -> List<List<Angle>> {
  late = plan.folds[fold]
  waiting = route.map(angles => with_angle(angles, late.crease, plan.start_angle(fold)))

  // Turning alone, the crease meets the same things whatever order its targets come in.
  var lowest = late.to, highest = late.to
  for other in plan.begun(late.crease).map(index => plan.folds[index]) {
    if other.start > late.start {
      (lowest, highest) = (min(lowest, other.to), max(highest, other.to))
    }
  }

  end = waiting[waiting.size - 1]
  waiting + [lowest, highest].map(target => with_angle(end, late.crease, target))
}
