// Keeps track of which panels lie on top of which.

import ./collision
import ./contact { Surface }
import ./design { Angle, Face, degree }
import ./hinge { Placement }
import ./report { Stacking }
import ./sheet { Sheet }

// A flap that has sprung open by more than this no longer lies on anything.
const max_tilt_degrees = 30.0

// A lip that's bent by no more than this lies as the panel that it hangs from does.
const max_slight_bend = 30 * degree

// How a panel was brought to face another. Of the two, the one with the higher rank is on top, so
// slight bends only decide if neither was folded.
table Approach  | rank: Int {
  folded_toward | 4
  folded_away   | 3
  bent_toward   | 2
  bent_away     | 1
  unbent        | 0
}

pub type Layers { pub readonly stackings: List<Stacking> }
  // Two panels have just one order.
  claim every i, stacking in @stackings {
    every j in 0..i { not same_panels(@stackings[j], stacking) }
  }

pub fn Layers.new() -> Layers { Layers { stackings: [] } }

fn same_panels(a: Stacking, b: Stacking) -> Bool {
  (a.upper, a.lower) == (b.upper, b.lower) or (a.upper, a.lower) == (b.lower, b.upper)
}

// Call this at the end of every tick. Its folds took the creases from `before` to `folded`, and its
// springs took them on to `after`, which gives these placements.
pub fn Layers.observe(
  edit self,
  sheet: Sheet,
  before: [Angle],
  folded: [Angle],
  after: [Angle],
  placements: [Placement],
) {
  if after == before { return }

  unfolded =
    @stackings.filter(stacking => is_unfolded(sheet, stacking, before, folded, after, placements))
  @update(unfolded, touching(sheet, after, placements))
}

fn Layers.update(edit self, unfolded: [Stacking], touching: [Stacking]) {
  // Stacked panels keep their order until one is unfolded, whatever order they seem to have now.
  claim every stacking in old @stackings { unfolded.has(stacking) or @stackings.has(stacking) }

  // Every pair that touches is listed, and nothing else is added or outlasts its unfolding.
  claim every stacking in touching { @stackings.any(listed => same_panels(listed, stacking)) }
  claim every listed in @stackings {
    touching.has(listed) or ((old @stackings).has(listed) and not unfolded.has(listed))
  }

  var kept = @stackings.filter(stacking => not unfolded.has(stacking))
  for stacking in touching {
    if not kept.any(other => same_panels(other, stacking)) { kept.push(stacking) }
  }

  @stackings = kept
}

// Whether it still has each earlier pair, unless a crease between the two has turned in this tick,
// and they were then found to be unfolded.
pub spec fn Layers.keeps_order_of(
  self,
  earlier: Layers,
  sheet: Sheet,
  before: [Angle],
  folded: [Angle],
  after: [Angle],
) -> Bool {
  every stacking in earlier.stackings {
    @stackings.has(stacking)
      or (is_turned(sheet, stacking, before, after)
        and is_unfolded(sheet, stacking, before, folded, after, sheet.place(after)))
  }
}

// Whether it lists each pair that's found together at these angles, and has gained no other.
pub spec fn Layers.adds_touching_to(self, earlier: Layers, sheet: Sheet, angles: [Angle]) -> Bool {
  found = touching(sheet, angles, sheet.place(angles))
  every stacking in found { @stackings.any(listed => same_panels(listed, stacking)) }
    and every listed in @stackings { earlier.stackings.has(listed) or found.has(listed) }
}

// The panels that lie on each other now.
fn touching(sheet: Sheet, angles: [Angle], placements: [Placement]) -> List<Stacking> {
  reach = sheet.board.stacking_gap()
  boxes = List.filled_by(placements.size, i => sheet.slabs[i].bounds(placements[i]).expand(reach))
  var found = List<Stacking>()
  for (a, b) in collision.near_pairs(boxes) {
    are_alike = placements[a].linear.z.dot(placements[b].linear.z) > 0.0
    for a_face in Face.all {
      b_face: Face = if are_alike == (a_face == :front) { :back } else { :front }
      a_approach = approach(sheet, angles, a, a_face, b)
      b_approach = approach(sheet, angles, b, b_face, a)
      stacking = if a_approach.rank > b_approach.rank {
        Stacking { upper: a, upper_face: a_face, lower: b, lower_face: b_face }
      } else {
        Stacking { upper: b, upper_face: b_face, lower: a, lower_face: a_face }
      }

      width = gap(sheet, stacking, placements) else continue
      if width <= reach { found.push(stacking) }
    }
  }

  found
}

fn approach(sheet: Sheet, angles: [Angle], panel: Size, face: Face, other: Size) -> Approach {
  // Each crease that carries it, nearest first. A positive bend is toward the other panel.
  bends = sheet.path(panel, other)
    .filter(link => link.is_toward_base)
    .map(link => angles[link.hinge.crease] * if face == :front { 1 } else { -1 })
  if bends.first_where(bend => bend.abs() > max_slight_bend) is some(fold) {
    return if fold > 0 { :folded_toward } else { :folded_away }
  }

  if bends.all(bend => bend == 0) { return :unbent }
  if bends.sum() > 0 { :bent_toward } else { :bent_away }
}

// Whether two panels have stopped being stacked in a tick. A gap that's too wide for a stack only
// counts if the folds widened it, so a flap may spring a little way open and be pressed back.
fn is_unfolded(
  sheet: Sheet,
  stacking: Stacking,
  before: [Angle],
  folded: [Angle],
  after: [Angle],
  placements: [Placement],
) -> Bool {
  if not is_turned(sheet, stacking, before, after) { return false }

  width = gap(sheet, stacking, placements) else return true
  width > sheet.board.stacking_gap() and is_widened(sheet, stacking, before, folded)
}

fn is_widened(sheet: Sheet, stacking: Stacking, from: [Angle], to: [Angle]) -> Bool {
  earlier = gap(sheet, stacking, sheet.place(from)) else F64.infinity()
  later = gap(sheet, stacking, sheet.place(to)) else F64.infinity()
  later > earlier + sheet.board.rounding()
}

// Whether any crease between two panels differs from one set of angles to another.
fn is_turned(sheet: Sheet, stacking: Stacking, from: [Angle], to: [Angle]) -> Bool {
  sheet.path(stacking.upper, stacking.lower)
    .any(link => from[link.hinge.crease] != to[link.hinge.crease])
}

// The narrowest gap between two faces, or none if they aren't lying over each other.
fn gap(sheet: Sheet, stacking: Stacking, placements: [Placement]) -> F64? {
  lower = whole_face(sheet, stacking.lower, stacking.lower_face)
  upper = whole_face(sheet, stacking.upper, stacking.upper_face)
  facing = try contact.facing(sheet.board, lower, upper, placements)
  if facing.is_within_tilt(max_tilt_degrees) { facing.narrowest_gap } else { none }
}

fn whole_face(sheet: Sheet, panel: Size, face: Face) -> Surface {
  Surface { panel, face, outline: sheet.slabs[panel].outline }
}
