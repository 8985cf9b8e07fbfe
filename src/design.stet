// What the editor supplies, and why it may be refused. Lengths are in any one unit. A panel, a
// crease, a joint or a fold is named by its position in its list.

// One degree, in the units of an Angle.
export const degree = 1_000_000

// How far a crease is bent, in millionths of a degree. At 0 it's flat. A positive angle brings the
// fronts of its two panels together, and a negative one their backs.
pub type Angle = Int where -180 * degree <= it <= 180 * degree

pub type SpringBack = Int where 0 <= it <= 180 * degree
pub type SpringRate = Int where 1 <= it <= 180 * degree
pub type TickCount = u32 where it >= 1

// A point on the flat sheet, as seen from the front.
pub data Point { x: F64, y: F64 }

pub type Face = front | back

// A convex piece of board. Its corners may run in either direction.
pub data Panel { outline: List<Point> }

// Joins two panels along the edge that they share.
pub data Crease {
  panels: (Size, Size),
  // The inside radius of the bend, which makes room for other layers. At 90 degrees a flap clears
  // what would be its inner face by this much, and at 180 by twice as much.
  radius: F64 = 0.0,
  // How much of a fold it undoes once it's let go, in the units of an Angle.
  spring_back: SpringBack = 0,
  // How far it springs in each tick.
  spring_rate: SpringRate = degree,
  // The angle that a fold may push it toward, while no fold or bond holds it. With none, it's never
  // pushed.
  push_limit: Angle? = none,
}

// A convex area on one face of a panel. On either face, it's in the sheet's own coordinates.
pub data Patch { panel: Size, face: Face, outline: List<Point> }

// Two patches that are meant to bond, which takes this many ticks of unbroken touch.
pub data Joint { tab: Patch, landing: Patch, ticks: TickCount }

pub data Design {
  thickness: F64,
  panels: List<Panel>,
  // These have to connect all the panels, without forming a ring.
  creases: List<Crease>,
  joints: List<Joint> = [],
  // The panel that's held still while the others swing.
  base: Size = 0,
}

// Turns a crease at an even speed, from whatever angle it has when the fold begins.
pub data Fold {
  crease: Size,
  to: Angle,
  // How many ticks pass before it begins.
  start: u32,
  // How many ticks it turns for.
  ticks: TickCount,
  // How many more ticks it keeps the crease still, before it lets go.
  hold: u32 = 0,
}

pub type DesignError =
  | bad_thickness
  | unknown_panel(Size)
  | panel_out_of_range(Size)
  | panel_not_convex(Size)
  | panel_detached(Size)
  | panels_overlap(Size, Size)
  | bad_radius(Size)
  | no_shared_edge(Size)
  | crease_ring(Size)
  | patch_not_convex(Size)
  | patch_off_panel(Size)
  | joint_on_one_panel(Size)
  | unknown_crease(Size)
  | folds_overlap(Size, Size)

pub DesignError is Shown {
  fn text(self) -> Text {
    match self {
      :bad_thickness => "the thickness has to be from 1e-9 to 1e9"
      :unknown_panel(panel) => "there's no panel {panel}"
      :panel_out_of_range(panel) => "panel {panel} isn't within 1e7 thicknesses of the origin"
      :panel_not_convex(panel) => "panel {panel} isn't a convex polygon"
      :panel_detached(panel) => "no creases lead from the base to panel {panel}"
      :panels_overlap(a, b) => "panels {a} and {b} overlap on the flat sheet"
      :bad_radius(crease) => "the radius of crease {crease} has to be from 0 to 1e7 thicknesses"
      :no_shared_edge(crease) => "the panels of crease {crease} don't share an edge"
      :crease_ring(crease) => "crease {crease} closes a ring of panels on the flat sheet"
      :patch_not_convex(joint) => "a patch of joint {joint} isn't a convex polygon"
      :patch_off_panel(joint) => "a patch of joint {joint} isn't inside its panel"
      :joint_on_one_panel(joint) => "both patches of joint {joint} are on the same panel"
      :unknown_crease(crease) => "there's no crease {crease}"
      :folds_overlap(a, b) => "folds {a} and {b} need the same crease at the same time"
    }
  }
}

// A number that was given as a moment of a tick, and isn't from 0 to 1.
pub data BadMoment { moment: F64 }

pub BadMoment is Shown {
  fn text(self) -> Text {
    "a moment has to be a number from 0 to 1, but this one is {@moment}"
  }
}
