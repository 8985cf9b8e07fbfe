import vectors { vec2 }
import extra/space

fn square() -> Slab {
  corners = [vec2(-5.0, -5.0), vec2(5.0, -5.0), vec2(5.0, 5.0), vec2(-5.0, 5.0)]
  Slab { outline: Polygon.of(corners, 0.01) else panic("it's convex"), half_thickness: 0.5 }
}

fn placed(axis: Vec3, degrees: F64, at: Vec3) -> Placement {
  linear = space.Mat3.from_axis_cos_sin(axis, space.direction_from_degrees(degrees))
  Placement { linear: linear else panic("the axis isn't 0"), at }
}

fn are_apart(placement: Placement) -> Bool {
  slab = square()
  slab.any_direction(slab, placement, direction => slab.gap(slab, placement, direction) >= 0.0)
}

test "slabs may touch face to face, edge to edge, or edge to face" {
  (degrees, at) = each(
    (0.0, vec3(0.0, 0.0, 1.0)),
    (0.0, vec3(-10.0, 0.0, 0.0)),
    (90.0, vec3(0.0, 0.0, -5.5)),
    (90.0, vec3(5.5, 0.0, 0.0)),
  )
  expect are_apart(placed(vec3(0.0, 1.0, 0.0), degrees, at))
  expect not are_apart(placed(vec3(0.0, 1.0, 0.0), degrees, at * 0.99))
}

test "slabs whose edges cross are parted by a direction that neither faces" {
  cube = Slab { ..square(), half_thickness: 5.0 }

  // Each cube turns an edge to the other, so they meet when their centers are 14.14 apart.
  (distance, is_apart) = each((14.2, true), (14.1, false))
  placement = placed(vec3(1.0, 0.0, 0.0), 45.0, Vec3.zero())
    .times(placed(vec3(0.0, 1.0, 0.0), 45.0, up * distance))
  expect cube.any_direction(cube, placement, way => cube.gap(cube, placement, way) >= 0.0)
    == is_apart
}

test "bounds include the thickness" {
  bounds = square().bounds(placed(vec3(0.0, 1.0, 0.0), 90.0, up))
  expect bounds == Bounds { low: vec3(-0.5, -5.0, -4.0), high: vec3(0.5, 5.0, 6.0) }
}

fn hexagon() -> Slab {
  corners = List.filled_by(6, i => space.direction_from_degrees(F64(i * i * 11)) * 5.0)
  Slab { outline: Polygon.of(corners, 0.01) else panic("it's convex"), half_thickness: 2.0 }
}

type Offset = Int where -8 <= it <= 8

fn check_depth(axis: [i8; 2], degrees: u8, at: [Offset; 3]) {
  slab = hexagon()
  placement = placed(
    vec3(F64(axis[0]), F64(axis[1]), 1.0),
    F64(degrees),
    vec3(F64(at[0]), F64(at[1]), F64(at[2])),
  )
  ours = slab.outline.edges.map(edge => Vec3.of(edge.direction, 0.0)) + [up]
  edges = ours + ours.map(edge => placement.transform_vector(edge))
  gaps = edges.flat_map(
    a => edges.filter_map(b => slab.gap(slab, placement, try a.cross(b).normalize()))
  )
  depth = -(gaps.max() else panic("some edges cross"))
  expect slab.overlaps(slab, placement, depth - 1e-6)
  expect not slab.overlaps(slab, placement, max(depth, 0.0) + 1e-6)
}

test "the depth of an overlap is what trying every pair of edges gives" (
  axis: [i8; 2],
  degrees: u8,
  at: [Offset; 3],
) {
  check_depth(axis, degrees, at)
}

test "two corners may be parted only across the edges that run through the boards" {
  check_depth([-54, -28], 16, [6, 2, 1])
}
