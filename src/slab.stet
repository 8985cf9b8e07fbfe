// A panel as a solid: its outline, with the board's thickness.

import vectors { vec3 }
import extra/space { Bounds }
import ./hinge { Placement }
import ./polygon { Polygon, Vec3 }

pub data Slab { outline: Polygon, half_thickness: F64 }

const up = vec3(0.0, 0.0, 1.0)

// The smallest box that holds the slab once it's placed.
pub fn Slab.bounds(self, placement: Placement) -> Bounds<F64> {
  var middle = Bounds<F64>.empty()
  for edge in @outline.edges {
    middle = middle.expand_to_point(placement.transform_point(Vec3.of(edge.start, 0.0)))
  }

  to_face = placement.linear.z.abs() * @half_thickness
  Bounds { low: middle.low - to_face, high: middle.high + to_face }
}

// How far the slab reaches in a direction.
fn Slab.extent(self, direction: Vec3) -> F64 {
  var farthest = -F64.infinity()
  for edge in @outline.edges {
    distance = edge.start.dot(direction.xy())
    if distance > farthest { farthest = distance }
  }

  farthest + direction.z.abs() * @half_thickness
}

// How far `other` lies beyond this slab along a unit direction, if `placement` places it relative
// to this one. It's negative if their extents overlap.
pub fn Slab.gap(self, other: Slab, placement: Placement, direction: Vec3) -> F64 {
  back = placement.linear.transpose().apply(-direction)
  direction.dot(placement.at) - other.extent(back) - @extent(direction)
}

// Whether two slabs overlap by more than `depth`.
pub fn Slab.overlaps(self, other: Slab, placement: Placement, depth: F64) -> Bool {
  not @any_direction(other, placement, direction => @gap(other, placement, direction) >= -depth)
}

// The widest gap between two slabs along any direction that might part them, or minus the depth of
// their overlap. From one corner to another, it's somewhat less than their distance.
pub fn Slab.clearance(self, other: Slab, placement: Placement) -> F64 {
  var widest = -F64.infinity()
  _ = @any_direction(other, placement, direction => {
    widest = max(widest, @gap(other, placement, direction))
    false
  })

  widest
}

// Whether `accepts` holds for any of the unit directions that might part two slabs. By the
// separating axis theorem, one of them has a positive gap if the slabs are apart, and otherwise the
// widest gap is minus the depth of their overlap.
pub fn Slab.any_direction(
  self,
  other: Slab,
  placement: Placement,
  accepts: fn(Vec3) -> Bool,
) -> Bool {
  if either_way(up, accepts) or either_way(placement.linear.z, accepts) { return true }

  // Most slabs are parted by one of their faces, so those come before the many pairs of edges.
  if @outline.edges.any(edge => accepts(Vec3.of(-edge.direction.perpendicular(), 0.0))) {
    return true
  }

  for edge in other.outline.edges {
    outward = Vec3.of(-edge.direction.perpendicular(), 0.0)
    if accepts(-placement.transform_vector(outward)) { return true }
  }

  // An edge that runs through one board may cross one of the same kind, or the other's rim.
  if up.cross(placement.linear.z).normalize() is some(normal) and either_way(normal, accepts) {
    return true
  }

  for edge in @outline.edges {
    normal = Vec3.of(edge.direction, 0.0).cross(placement.linear.z).normalize() else continue
    if either_way(normal, accepts) { return true }
  }

  for edge in other.outline.edges {
    along = placement.transform_vector(Vec3.of(edge.direction, 0.0))
    if along.cross(up).normalize() is some(normal) and either_way(normal, accepts) { return true }
  }

  @widest_between_rims(other, placement) is some(normal) and accepts(normal)
}

// Of the directions at right angles to an edge of each outline, returns the one with the widest
// gap. Rounded flaps have thousands of these, so each is measured from its own two edges, which are
// the slabs' extremes if it points out of one and into the other.
fn Slab.widest_between_rims(self, other: Slab, placement: Placement) -> Vec3? {
  var best: Vec3? = none, widest = -F64.infinity()
  for theirs in other.outline.edges {
    start = placement.transform_point(Vec3.of(theirs.start, 0.0))
    along = placement.transform_vector(Vec3.of(theirs.direction, 0.0))
    inward = placement.linear.z.cross(along)
    for ours in @outline.edges {
      across = Vec3.of(ours.direction, 0.0).cross(along)
      outward = if ours.direction.cross(across.xy()) > 0.0 { -across } else { across }
      if outward.dot(inward) < 0.0 { continue }

      // Between edges that are all but parallel, rounding would choose the direction.
      length = outward.length()
      if length < 1e-9 { continue }

      board = outward.z.abs() * @half_thickness
        + outward.dot(placement.linear.z).abs() * other.half_thickness
      gap = (outward.dot(start - Vec3.of(ours.start, 0.0)) - board) / length
      if gap > widest { (best, widest) = (outward / length, gap) }
    }
  }

  best
}

fn either_way(direction: Vec3, accepts: fn(Vec3) -> Bool) -> Bool {
  accepts(direction) or accepts(-direction)
}
