// Measures the space between two surfaces that face each other.

import ./board { Board }
import ./design { Face }
import ./hinge { Placement, in_degrees, inverse }
import ./polygon { Edge, Polygon, Vec3 }

// All or part of one face of a panel.
pub data Surface { panel: Size, face: Face, outline: Polygon }

// Its corners in the flat sheet.
fn Surface.corners(self, board: Board) -> List<Vec3> {
  @outline.edges.map(edge => Vec3.of(edge.start, outward(@face) * board.thickness / 2.0))
}

// The gaps are measured only where the two surfaces overlap. `tilt` is in degrees from parallel.
pub data Facing { tilt: F64, narrowest_gap: F64, widest_gap: F64 }

// It allows half of an Angle's unit for rounding, since a crease may rest exactly at the limit.
pub fn Facing.is_within_tilt(self, degrees: F64) -> Bool { @tilt <= degrees + in_degrees(1) / 2.0 }

// Returns none unless each surface is turned toward the other, and part of `b` lies over `a`.
pub fn facing(board: Board, a: Surface, b: Surface, placements: [Placement]) -> Facing? {
  relative = inverse(placements[a.panel]).times(placements[b.panel])
  alignment = -outward(a.face) * outward(b.face) * relative.linear.z.z
  if alignment <= 0.0 { return none }

  half = board.thickness / 2.0
  gaps = overlap(board, a, b, relative).map(corner => outward(a.face) * corner.z - half)
  (narrowest_gap, widest_gap) = (try gaps.min(), try gaps.max())
  if narrowest_gap < -half { return none }  // They're back to back.

  tilt = relative.linear.z.xy().length().atan2(alignment).to_degrees()
  Facing { tilt, narrowest_gap, widest_gap }
}

// The corners of the part of `b` that lies over `a`, once `relative` has placed it on `a`'s panel.
pub fn overlap(board: Board, a: Surface, b: Surface, relative: Placement) -> List<Vec3> {
  var corners = b.corners(board).map(corner => relative.transform_point(corner))

  // The inset keeps surfaces that only meet at their edges from counting.
  for edge in a.outline.edges { corners = clip(corners, edge, inset: board.tolerance()) }
  corners
}

table outward(face: Face) -> F64 {
  :front => 1.0
  :back  => -1.0
}

// The part of a convex polygon in space that lies at least `inset` inside an edge, seen along z.
fn clip(corners: [Vec3], edge: Edge, inset: F64) -> List<Vec3> {
  var kept = List<Vec3>()
  for i, corner in corners {
    next = corners[(i + 1) % corners.size]
    (depth, next_depth) = (edge.depth(corner.xy()) - inset, edge.depth(next.xy()) - inset)
    if depth >= 0.0 { kept.push(corner) }
    if (depth >= 0.0) != (next_depth >= 0.0) {
      kept.push(corner.mix(next, depth / (depth - next_depth)))
    }
  }

  kept
}
