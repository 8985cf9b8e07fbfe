// A panel as a solid: its outline, with the board's thickness.

import vectors { vec3 }
import extra/space { Bounds }
import ./hinge { Placement }
import ./polygon { Polygon, Vec3 }

pub data Slab { outline: Polygon, half_thickness: F64 }

const up = vec3(0.0, 0.0, 1.0)

// The smallest box that holds the slab once it's placed.
pub fn Slab.bounds(self, placement: Placement) -> Bounds<F64> {
  var middle = Bounds<F64>.empty()
  for edge in @outline.edges {
    middle = middle.expand_to_point(placement.transform_point(Vec3.of(edge.start, 0.0)))
  }

  to_face = placement.linear.z.abs() * @half_thickness
  Bounds { low: middle.low - to_face, high: middle.high + to_face }
}

// How far the slab reaches in a direction.
fn Slab.extent(self, direction: Vec3) -> F64 {
  var farthest = -F64.infinity()
  for edge in @outline.edges {
    distance = edge.start.dot(direction.xy())
    if distance > farthest { farthest = distance }
  }

  farthest + direction.z.abs() * @half_thickness
}

// How far `other` lies beyond this slab along a unit direction, if `placement` places it relative
// to this one. It's negative if their extents overlap.
pub fn Slab.gap(self, other: Slab, placement: Placement, direction: Vec3) -> F64 {
  back = placement.linear.transpose().apply(-direction)
  direction.dot(placement.at) - other.extent(back) - @extent(direction)
}

// Whether two slabs overlap by more than `depth`.
pub fn Slab.overlaps(self, other: Slab, placement: Placement, depth: F64) -> Bool {
  not @any_direction(other, placement, direction => @gap(other, placement, direction) >= -depth)
}

// Whether `accepts` holds for any of the unit directions that might part two slabs. By the
// separating axis theorem, one of them has a positive gap if the slabs are apart, and otherwise the
// widest gap is minus the depth of their overlap.
pub fn Slab.any_direction(
  self,
  other: Slab,
  placement: Placement,
  accepts: fn(Vec3) -> Bool,
) -> Bool {
  if either_way(up, accepts) or either_way(placement.linear.z, accepts) { return true }

  // Most slabs are parted by one of their faces, so those come before the many pairs of edges.
  if @outline.edges.any(edge => accepts(Vec3.of(-edge.direction.perpendicular(), 0.0))) {
    return true
  }

  for edge in other.outline.edges {
    outward = Vec3.of(-edge.direction.perpendicular(), 0.0)
    if accepts(-placement.transform_vector(outward)) { return true }
  }

  other.any_edge(edge => {
    theirs = placement.transform_vector(edge)
    @any_edge(
      ours => ours.cross(theirs).normalize() is some(normal) and either_way(normal, accepts)
    )
  })
}

// Tries the direction of each edge, including those that run through the board.
fn Slab.any_edge(self, accepts: fn(Vec3) -> Bool) -> Bool {
  accepts(up) or @outline.edges.any(edge => accepts(Vec3.of(edge.direction, 0.0)))
}

fn either_way(direction: Vec3, accepts: fn(Vec3) -> Bool) -> Bool {
  accepts(direction) or accepts(-direction)
}
