// What the editor gets back.

import ./design { Angle, Face }
import ./hinge { in_degrees }

// A rigid motion, as the columns of a 4 by 4 matrix. It takes (x, y, z, 1) on the flat sheet to its
// place in the carton. The middle of the board is at z = 0, and its front at half the thickness.
pub data Pose { columns: [[F64; 4]; 4] }

// A panel that lies directly on another, with these faces together. The upper one is the one that's
// folded toward the other, such as the outer of two flaps, whichever way up the carton is. But a
// panel is never the upper of one that hangs from it, so the base is always the lower. A
// crease within 30 degrees of flat counts as flat here, unless no sharper one lies between the two.
pub data Stacking { upper: Size, upper_face: Face, lower: Size, lower_face: Face }

pub data Report {
  // Each fold that has been stopped, earliest first. The later ones may be due to the first.
  obstructions: List<Obstruction>,
  // Each of the design's joints is in just one of these two lists.
  bonded: List<BondedJoint>,
  missed: List<MissedJoint>,
  // Each crease that has been pushed, once, in order of first tick and then of crease.
  pushes: List<Push>,
}

// A joint that bonded at the end of this tick.
pub data BondedJoint { joint: Size, tick: Int }

// A joint that hasn't bonded. Until the folding is finished, it still may.
pub data MissedJoint {
  joint: Size,
  // The most ticks in a row that its patches touched for, or none if they never met.
  longest_touch: Size?,
}

pub MissedJoint is Shown {
  fn text(self) -> Text {
    ticks = @longest_touch else return "the patches of joint {@joint} never touched"
    "the patches of joint {@joint} touched for only {ticks.with_noun("tick", "ticks")}"
  }
}

export fn Report.first_obstruction(self) -> Obstruction? { @obstructions.first() }

// A fold that couldn't take its step in this tick, and so stopped at this angle.
pub data Obstruction { fold: Size, tick: Int, angle: Angle, cause: Cause }

pub type Cause =
  // `panel` is one that the fold carries, and `blocker` is in its way.
  | collision(panel: Size, blocker: Size)
  // The same, but those two would have cleared each other had the fold that `should_precede` names
  // been put off until the folds that are under way, this one among them, were done.
  | wrong_order(panel: Size, blocker: Size, should_precede: Size)
  // The other kind of wrong order. Those two would have cleared each other had this fold waited
  // until the one that `should_follow` names had arrived, and then turned alone.
  | too_soon(panel: Size, blocker: Size, should_follow: Size)
  // The fold would tear a bonded joint.
  | glued(joint: Size)

pub Obstruction is Shown {
  fn text(self) -> Text {
    reason = match @cause {
      :collision(panel, blocker) => "panel {panel} would pass through panel {blocker}"
      :wrong_order(panel, blocker, other) =>
        "panel {blocker} blocks panel {panel}, unless this fold comes before fold {other}"
      :too_soon(panel, blocker, other) =>
        "panel {blocker} blocks panel {panel}, unless this fold comes after fold {other}"
      :glued(joint) => "it would tear joint {joint}"
    }

    "fold {@fold} stopped at {in_degrees(@angle).to_fixed(1)} degrees in tick {@tick}: {reason}"
  }
}

// A loose crease that has given way. That isn't an obstruction, but it may scuff the print.
pub data Push {
  crease: Size,
  // A fold that was pushing it in `tick`, directly or through other flaps.
  fold: Size,
  // The first tick in which it was pushed.
  tick: Int,
  // Its angle before that tick.
  from: Angle,
  // Its angle after its latest push, which it may since have sprung back from.
  to: Angle,
}

pub Push is Shown {
  fn text(self) -> Text {
    angles = "from {in_degrees(@from).to_fixed(1)} to {in_degrees(@to).to_fixed(1)} degrees"
    "crease {@crease} was pushed {angles}, first by fold {@fold} in tick {@tick}"
  }
}
