// What the editor gets back.

import ./design { Angle }
import ./hinge { in_degrees }

// A rigid motion, as the columns of a 4 by 4 matrix. It takes (x, y, z, 1) on the flat sheet to its
// place in the carton. The middle of the board is at z = 0, and its front at half the thickness.
pub data Pose { columns: [[F64; 4]; 4] }

pub data Report {
  // Each fold that has been stopped, earliest first. The later ones may be due to the first.
  obstructions: List<Obstruction>,
}

export fn Report.first_obstruction(self) -> Obstruction? { @obstructions.first() }

// A fold that couldn't take its step in this tick, and so stopped at this angle.
pub data Obstruction { fold: Size, tick: Int, angle: Angle, cause: Cause }

// `panel` is one that the fold carries, and `blocker` is in its way.
pub type Cause = collision(panel: Size, blocker: Size)

pub Obstruction is Shown {
  fn text(self) -> Text {
    reason = match @cause {
      :collision(panel, blocker) => "panel {panel} would pass through panel {blocker}"
    }

    "fold {@fold} stopped at {in_degrees(@angle).to_fixed(1)} degrees in tick {@tick}: {reason}"
  }
}
