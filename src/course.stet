// Where creases would be if nothing stopped their folds, and nothing sprang or was pushed.

import ./design { Angle, Fold }
import ./plan { angle_after, arrival }

// A crease that starts at an angle and makes these folds, each from where the last one ended.
pub data Course { crease: Size, from: Angle, folds: List<Fold> = [] }

fn Course.angle_at(self, tick: Int) -> Angle {
  latest = @folds.partition_point(fold => fold.start < tick) - 1
  fold = @folds.get(latest) else return @from
  angle_after(fold, if latest == 0 { @from } else { @folds[latest - 1].to }, tick - fold.start)
}

// Where the creases are at the end of a tick. One that has no course is where `angles` has it.
pub fn angles_at(courses: [Course], angles: [Angle], tick: Int) -> List<Angle> {
  var reached = copy angles
  for course in courses { reached[course.crease] = course.angle_at(tick) }
  reached
}

// The tick `since`, and each later one at which a fold begins or arrives. From one of these to the
// next, each crease turns at an even speed.
pub fn corners(courses: [Course], since: Int) -> List<Int> {
  var ticks: List<Int> = [since]
  for course in courses {
    for fold in course.folds {
      ticks += [Int(fold.start), arrival(fold)].filter(tick => tick > since)
    }
  }

  ticks.sort()
  ticks.dedup()
  ticks
}
