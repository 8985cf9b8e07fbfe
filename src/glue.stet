// The design's joints, and when each one bonds.

import ./board { Board }
import ./bond { Bond }
import ./contact { Surface }
import ./cure { Cure, Touch }
import ./design { Angle, DesignError, Joint, Patch }
import ./hinge { Placement }
import ./sheet { Sheet }

// Without this, a speck of overlap beside a crease would touch at any angle.
const max_tilt_degrees = 5.0

// A checked joint.
pub type Seam {
  pub readonly joint: Size,
  tab: Surface,
  landing: Surface,
  pub readonly cure: Cure,
  pub readonly bond: Bond? = none,
}
  claim (@bond is not none) == (@cure.bonded_at is not none)
  claim if @bond is some(bond) { bond.joint == @joint }

pub fn seams(sheet: Sheet, joints: [Joint]) -> List<Seam> fails DesignError {
  claim if succeeds {
    result.size == joints.size and every index, seam in result {
      seam.joint == index
        and seam.cure.needed == joints[index].ticks
        and seam.cure.touches.is_empty()
    }
  }

  var checked = List<Seam>()
  for index, joint in joints {
    (tab, landing) = (surface(sheet, joint.tab, index), surface(sheet, joint.landing, index))
    if tab.panel == landing.panel { fail :joint_on_one_panel(index) }
    checked.push(Seam { joint: index, tab, landing, cure: Cure.new(joint.ticks) })
  }

  checked
}

fn surface(sheet: Sheet, patch: Patch, joint: Size) -> Surface fails DesignError {
  board = sheet.board
  slab = sheet.slabs.get(patch.panel) else fail :unknown_panel(patch.panel)
  if not board.can_hold(patch.outline) { fail :patch_off_panel(joint) }

  outline = board.polygon(patch.outline) else fail :patch_not_convex(joint)
  if outline.edges.any(edge => slab.outline.depth(edge.start) < -board.tolerance()) {
    fail :patch_off_panel(joint)
  }

  Surface { panel: patch.panel, face: patch.face, outline }
}

pub fn Seam.is_bonded(self) -> Bool { @cure.bonded_at is not none }

// The creases between its two panels.
pub fn Seam.creases(self, sheet: Sheet) -> List<Size> {
  sheet.creases_between(@landing.panel, @tab.panel)
}

// Whether glue could bridge the patches.
pub fn Seam.is_touching(self, board: Board, placements: [Placement]) -> Bool {
  contact.facing(board, @landing, @tab, placements) is some(facing)
    and facing.is_within_tilt(max_tilt_degrees)
    and facing.widest_gap <= board.glue_film()
}

// How the patches end a tick, at these placements.
pub fn Seam.touch(self, board: Board, placements: [Placement], was_parted: Bool) -> Touch {
  claim (result != :apart) == @is_touching(board, placements)
  claim if result != :apart { (result == :rejoined) == was_parted }

  if not @is_touching(board, placements) { return :apart }
  if was_parted { :rejoined } else { :touching }
}

// Whether its cure has counted each of this many ticks, or else has no more need to.
pub spec fn Seam.is_up_to(self, tick: Int) -> Bool {
  @cure.touches.size == tick or (@cure.bonded_at is not none and @cure.touches.size < tick)
}

// Whether it has counted just one more tick than `before`, unless that had bonded.
pub spec fn Seam.is_after_observing(
  self,
  before: Seam,
  board: Board,
  placements: [Placement],
  was_parted: Bool,
) -> Bool {
  if before.cure.bonded_at is not none { return identical(self, before) }

  @joint == before.joint
    and identical(@tab, before.tab)
    and identical(@landing, before.landing)
    and @cure.needed == before.cure.needed
    and @cure.touches == before.cure.touches + [before.touch(board, placements, was_parted)]
}

// Call this at the end of every tick. Its folds pushed these creases on the way to `folded`, and
// its springs then brought the panels to these placements.
pub fn observe(
  edit seams: List<Seam>,
  sheet: Sheet,
  pushed: Set<Size>,
  folded: [Angle],
  placements: [Placement],
  tick: Int,
) {
  proved require every seam in seams { seam.is_up_to(tick - 1) }

  parted = pushed_apart(sheet, seams, pushed, folded)
  for i, edit seam in seams { seam.observe(sheet, placements, parted[i], tick) }
}

// For each seam, whether a tick has pushed a crease between its panels, and left its patches apart
// at these angles.
fn pushed_apart(sheet: Sheet, seams: [Seam], pushed: Set<Size>, angles: [Angle]) -> List<Bool> {
  claim result.size == seams.size
  claim every i, seam in seams {
    result[i]
      == (any crease in seam.creases(sheet) { pushed.has(crease) }
        and not seam.is_touching(sheet.board, sheet.place(angles)))
  }

  if pushed.is_empty() { return List.filled(seams.size, false) }

  placements = sheet.place(angles)
  seams.map(seam => {
    seam.creases(sheet).any(crease => pushed.has(crease))
      and not seam.is_touching(sheet.board, placements)
  })
}

// Counts a tick, given whether its pushes had left the patches apart.
fn Seam.observe(edit self, sheet: Sheet, placements: [Placement], was_parted: Bool, tick: Int) {
  proved require @is_up_to(tick - 1)

  // A bond is never undone, or made again somewhere else.
  claim if old @bond is not none { identical(self, old self) }
  claim @is_after_observing(old self, sheet.board, placements, was_parted) and @is_up_to(tick)

  if @is_bonded() { return }

  @cure.observe(@touch(sheet.board, placements, was_parted), tick)
  if @cure.bonded_at is not none { @bond = Bond.new(sheet, @joint, @landing, @tab, placements) }
}
