// Tells a collision that a different order of folds would avoid from one that it wouldn't.

import ./collision
import ./design { Angle }
import ./motion { with_angle }
import ./plan { Plan }
import ./report { Cause }
import ./sheet { Sheet }

// Looks for the most recent fold between the two panels that `fold` should have come before. Only
// those two panels are tried, since others may be in the way for the same reason, as both of a
// box's outer flaps are.
pub fn explain(sheet: Sheet, plan: Plan, angles: [Angle], fold: Size, cause: Cause) -> Cause {
  :collision(panel, blocker) = cause else return cause

  between = sheet.path(panel, blocker).map(link => link.hinge.crease)
  var earlier = between
    .filter(crease => crease != plan.folds[fold].crease)
    .flat_map(crease => plan.begun(crease))
  earlier.sort_by(other => -Int(plan.folds[other].start))

  // A swap only helps if the panels can end up where all the folds so far were taking them.
  var goal = copy angles
  for crease in between {
    if plan.begun(crease).last() is some(last) { goal[crease] = plan.folds[last].to }
  }

  for other in earlier {
    route = swapped_route(plan, angles, goal, fold, other)
    if collision.is_clear_route(sheet, panel, blocker, route) {
      return :wrong_order(panel, blocker, other)
    }
  }

  cause
}

// The angles before either fold, then as each one's crease reaches its goal, and then as the rest
// do.
fn swapped_route(
  plan: Plan,
  angles: [Angle],
  goal: [Angle],
  first: Size,
  second: Size,
) -> List<List<Angle>> {
  (ours, theirs) = (plan.folds[first].crease, plan.folds[second].crease)
  var neither = copy angles
  neither[ours] = plan.start_angle(first)
  neither[theirs] = plan.start_angle(second)

  one = with_angle(neither, ours, goal[ours])
  both = with_angle(one, theirs, goal[theirs])
  [neither, one, both, goal]
}
