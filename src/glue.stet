// The design's joints, and when each one bonds.

import ./bond { Bond }
import ./contact { Surface }
import ./cure { Cure }
import ./design { DesignError, Joint, Patch }
import ./hinge { Placement }
import ./sheet { Sheet }

// Without this, a speck of overlap beside a crease would touch at any angle.
const max_tilt_degrees = 5.0

// A checked joint.
pub type Seam {
  joint: Size,
  tab: Surface,
  landing: Surface,
  pub readonly cure: Cure,
  pub readonly bond: Bond? = none,
}
  claim (@bond is not none) == (@cure.bonded_at is not none)

pub fn seams(sheet: Sheet, joints: [Joint]) -> List<Seam> fails DesignError {
  var checked = List<Seam>()
  for index, joint in joints {
    (tab, landing) = (surface(sheet, joint.tab, index), surface(sheet, joint.landing, index))
    if tab.panel == landing.panel { fail :joint_on_one_panel(index) }
    checked.push(Seam { joint: index, tab, landing, cure: Cure.new(joint.ticks) })
  }

  checked
}

fn surface(sheet: Sheet, patch: Patch, joint: Size) -> Surface fails DesignError {
  board = sheet.board
  slab = sheet.slabs.get(patch.panel) else fail :unknown_panel(patch.panel)
  if not board.can_hold(patch.outline) { fail :patch_off_panel(joint) }

  outline = board.polygon(patch.outline) else fail :patch_not_convex(joint)
  if outline.edges.any(edge => slab.outline.depth(edge.start) < -board.tolerance()) {
    fail :patch_off_panel(joint)
  }

  Surface { panel: patch.panel, face: patch.face, outline }
}

pub fn Seam.is_bonded(self) -> Bool { @cure.bonded_at is not none }

// Call this at the end of every tick.
pub fn Seam.observe(edit self, sheet: Sheet, placements: [Placement], tick: Int) {
  // A bond is never undone, or made again somewhere else.
  claim if old @bond is not none { identical(@bond, old @bond) }

  if @is_bonded() { return }

  is_touching = contact.facing(sheet.board, @landing, @tab, placements) is some(facing)
    and facing.is_within_tilt(max_tilt_degrees)
    and sheet.board.is_within(facing.widest_gap, sheet.board.glue_film())
  @cure.observe(is_touching, tick)
  if @cure.bonded_at is not none { @bond = Bond.new(sheet, @joint, @landing, @tab, placements) }
}
