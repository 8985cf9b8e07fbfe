// Decides which creases to stop when a step is blocked.

import ./bond { Bond }
import ./collision { Pair }
import ./design { Angle }
import ./motion { Obstacle }
import ./push { Loose }
import ./report { Cause }
import ./sheet { Sheet }
import ./swing { with_angle }

// A crease that couldn't turn.
pub data Stop { crease: Size, cause: Cause }

// Of the creases that are turning between an obstacle's panels, blames those that would be blocked
// alone, so that a flap isn't stopped by another that catches up with it. If none would, it spares
// each that the others are blocked without, starting with the slowest, and blames the rest.
pub fn culprits(
  sheet: Sheet,
  bonds: [Bond],
  loose: Loose,
  obstacle: Obstacle,
  from: [Angle],
  to: [Angle],
) -> List<Stop> {
  claim every stop in result {
    if stop.cause is :glued(joint) { bonds.any(bond => bond.joint == joint) }
  }

  turning = suspects(sheet, bonds, obstacle, from, to)
  if turning.size == 1 { return turning }

  enough_alone = turning.filter(stop => {
    is_met(obstacle, sheet, bonds, loose, from, with_angle(from, stop.crease, to[stop.crease]))
  })

  if not enough_alone.is_empty() { return enough_alone }

  var needed = copy to
  for stop in turning.sorted_by(stop => (to[stop.crease] - from[stop.crease]).abs()) {
    without = with_angle(needed, stop.crease, from[stop.crease])
    if is_met(obstacle, sheet, bonds, loose, from, without) { needed = without }
  }

  turning.filter(stop => needed[stop.crease] != from[stop.crease])
}

// The creases that are turning between an obstacle's panels, each with the panel that it carries
// and the one that it meets, or else the joint.
fn suspects(
  sheet: Sheet,
  bonds: [Bond],
  obstacle: Obstacle,
  from: [Angle],
  to: [Angle],
) -> List<Stop> {
  pairs: List<Pair> = match obstacle {
    :tear(index) => [(bonds[index].landing_panel, bonds[index].tab_panel)]
    :collision(pair) => [pair]
    :jam(stuck, _) => stuck
  }

  var turning = List<Stop>()
  for (a, b) in pairs {
    for link in sheet.path(a, b) {
      crease = link.hinge.crease
      if from[crease] == to[crease] or turning.any(stop => stop.crease == crease) { continue }

      cause: Cause = match obstacle {
        :tear(index) => :glued(bonds[index].joint)
        :collision(_) | :jam(_, _) => if link.is_toward_base {
          :collision(a, b)
        } else {
          :collision(b, a)
        }
      }

      turning.push(Stop { crease, cause })
    }
  }

  turning
}

// Whether the same bond would tear, or the same panels would collide or jam, in another step.
fn is_met(
  obstacle: Obstacle,
  sheet: Sheet,
  bonds: [Bond],
  loose: Loose,
  from: [Angle],
  to: [Angle],
) -> Bool {
  match obstacle {
    :tear(index) => bonds[index].tear_time(sheet, from, to) is not none
    :collision((a, b)) => collision.hit_time(sheet, a, b, from, to) is not none
    :jam(stuck, pressed) => {
      among = Set.of(stuck + pressed).keys()
      match motion.attempt(sheet, [], loose, from, to, among) {
        :blocked(:jam(pairs, _)) => stuck.has(pairs[0])
        :blocked(:collision(pair)) => stuck.has(pair)
        :blocked(:tear(_)) | :clear(_) => false
      }
    }
  }
}
