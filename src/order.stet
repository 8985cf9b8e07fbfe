// Tells a collision that a different order of folds would avoid from one that it wouldn't.

import ./collision
import ./design { Angle }
import ./motion { with_angle }
import ./plan { Plan }
import ./report { Cause }
import ./sheet { Sheet }

// Looks for the most recent fold between the two panels that `fold` should have come before. Only
// those two panels are tried, since others may be in the way for the same reason, as both of a
// box's outer flaps are. The step that was blocked went from `angles` to `wanted`.
pub fn explain(
  sheet: Sheet,
  plan: Plan,
  angles: [Angle],
  wanted: [Angle],
  fold: Size,
  cause: Cause,
) -> Cause {
  claim result == cause
    or (cause is :collision(a, b) and result is :wrong_order(c, d, _) and (a, b) == (c, d))

  :collision(panel, blocker) = cause else return cause

  ours = plan.folds[fold].crease
  between = sheet.path(panel, blocker).map(link => link.hinge.crease)
  var earlier = between.filter(crease => crease != ours).flat_map(crease => plan.begun(crease))
  earlier.sort_by(other => -Int(plan.folds[other].start))

  // A swap only helps if the panels can end up where all the folds so far were taking them.
  var goal = copy angles
  for crease in between {
    if plan.begun(crease).last() is some(last) { goal[crease] = plan.folds[last].to }
  }

  without_ours = with_angle(angles, ours, plan.start_angle(fold))
  for other in earlier {
    theirs = plan.folds[other].crease
    without_either = with_angle(without_ours, theirs, plan.start_angle(other))
    swapped = route(without_either, ours, theirs, goal)
    if not collision.is_clear_route(sheet, panel, blocker, swapped) { continue }

    // A crease that's at rest isn't to blame if the way is just as clear with it left as it is.
    is_bystander = wanted[theirs] == angles[theirs]
      and collision.is_clear_route(sheet, panel, blocker, route(without_ours, ours, theirs, goal))
    if not is_bystander { return :wrong_order(panel, blocker, other) }
  }

  cause
}

// The angles at the start, then as each of two creases reaches its goal, and then as the rest do.
fn route(start: [Angle], first: Size, second: Size, goal: [Angle]) -> List<List<Angle>> {
  one = with_angle(start, first, goal[first])
  both = with_angle(one, second, goal[second])
  [start, one, both, goal]
}
