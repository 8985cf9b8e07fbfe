// Tells a collision that a different order of folds would avoid from one that it wouldn't.

import ./collision
import ./design { Angle }
import ./motion { with_angle }
import ./plan { Plan }
import ./report { Cause }
import ./sheet { Sheet }

// Looks for the most recent fold between the two panels that `fold` should have come before. Only
// those two panels are tried, since others may be in the way for the same reason, as both of a
// box's outer flaps are.
pub fn explain(sheet: Sheet, plan: Plan, angles: [Angle], fold: Size, cause: Cause) -> Cause {
  :collision(panel, blocker) = cause else return cause

  crease = plan.folds[fold].crease
  var earlier = sheet.path(panel, blocker)
    .filter(link => link.hinge.crease != crease)
    .flat_map(link => plan.begun(link.hinge.crease))
  earlier.sort_by(other => -Int(plan.folds[other].start))

  precedes = earlier.first_where(other => {
    collision.is_clear_route(sheet, panel, blocker, swapped_route(plan, angles, fold, other))
  }) else return cause

  :wrong_order(panel, blocker, precedes)
}

// The angles before either fold, then after `first`, and then after all that's been asked of
// `second`'s crease.
fn swapped_route(plan: Plan, angles: [Angle], first: Size, second: Size) -> List<List<Angle>> {
  (ours, theirs) = (plan.folds[first].crease, plan.folds[second].crease)
  last = plan.begun(theirs).last() else panic("the second fold has begun")

  neither =
    with_angle(with_angle(angles, ours, plan.start_angle(first)), theirs, plan.start_angle(second))
  one = with_angle(neither, ours, plan.folds[first].to)
  both = with_angle(one, theirs, plan.folds[last].to)
  [neither, one, both]
}
