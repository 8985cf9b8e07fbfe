import vectors { vec2 }

fn outline(corners: [(F64, F64)]) -> Polygon? {
  Polygon.of(corners.map(((x, y)) => vec2(x, y)), 0.01)
}

fn square(x: F64, y: F64, side: F64) -> Polygon {
  outline([(x, y), (x + side, y), (x + side, y + side), (x, y + side)]) else panic("it's convex")
}

test "corners may run either way, repeat, or lie along an edge" {
  expected = square(0.0, 0.0, 4.0)
  expect outline([(0, 0), (0, 4), (4, 4), (4, 0)]) == expected
  expect outline([(0, 0), (4, 0), (4, 4), (0, 4), (0, 0)]) == expected
  expect outline([(0, 0), (2, 0.005), (4, 0), (4, 4), (0, 4)]) == expected
  expect outline([(0, 0), (4, 0), (4, 4), (-0.0, 4), (0, 2)]) == expected
}

test "a dent, a slit, a crossing and a line are refused" {
  expect outline([(0, 0), (2, 0.02), (4, 0), (4, 4), (0, 4)]) is none
  expect outline([(0, 0), (2, 0), (2, 3), (2, 0), (4, 0), (4, 4), (0, 4)]) is none
  expect outline([(0, 0), (4, 4), (4, 0), (0, 4)]) is none
  expect outline([(0, 0), (4, 0), (8, 0.001)]) is none
  expect outline([(1, 1), (1, 1), (1, 1)]) is none
  expect outline([]) is none
}

test "depth is the distance to the nearest edge" {
  expect square(0.0, 0.0, 4.0).depth(vec2(1.0, 2.0)) == 1.0
  expect square(0.0, 0.0, 4.0).depth(vec2(2.0, 7.0)) == -3.0
}

expect outline([(0, 0), (3, 0), (3, 4), (0, 4)])?.diameter() == 5.0

test "polygons meet along all or part of an edge" {
  neighbor = each(square(4.0, 0.0, 4.0), square(4.0, 1.0, 1.0), square(4.0, 3.0, 9.0))
  edge = square(0.0, 0.0, 4.0).shared_edge(neighbor, 0.01) else panic("they meet")
  expect edge.start.x == 4.0 and edge.direction == vec2(0.0, 1.0)
}

test "a corner, a gap and an overlap aren't a shared edge" {
  neighbor = each(square(4.0, 4.0, 4.0), square(4.1, 0.0, 4.0), square(0.0, 0.0, 4.0))
  expect square(0.0, 0.0, 4.0).shared_edge(neighbor, 0.01) is none
}

// A rectangle on the left of the side from one point to another, and turned about the origin.
fn standing_on(start: Vec2, end: Vec2, degrees: Int) -> Polygon {
  radians = F64(degrees).to_radians()
  (across, up) = (vec2(radians.cos(), radians.sin()), (end - start).perpendicular())
  corners = [start, end, end + up, start + up]
  Polygon.of(corners.map(corner => across * corner.x + across.perpendicular() * corner.y), 0.01)
    else panic("it's convex")
}

// An odd number of thousandths, so that it's never just at the tolerance.
type HalfGap = Int where -8 <= it <= 7
type Length = Int where 1 <= it <= 200
type RunOn = Int where -200 <= it <= 200

test "two edges are shared just if they're close all along that part, however far either runs on" (
  length: Length,
  half_gaps: [HalfGap; 2],
  run_ons: [RunOn; 2],
  degrees: u8,
) {
  // They share y = 0 to `length`. At each end, ours runs on if that's positive, or else theirs.
  [low, high] = half_gaps.map(half => F64(2 * half + 1) / 1000.0) else panic("there are two")
  (bottom, top) = (F64(-max(run_ons[0], 0)), F64(length + max(run_ons[1], 0)))
  ours = standing_on(vec2(0.0, bottom), vec2(0.0, top), degrees)
  [start, end] = [length - min(run_ons[1], 0), min(run_ons[0], 0)].map(
    y => vec2(low + (high - low) * F64(y) / F64(length), F64(y))
  ) else panic("there are two")
  theirs = standing_on(start, end, degrees)

  is_close = max(low.abs(), high.abs()) < 0.01
  expect (ours.shared_edge(theirs, 0.01) is not none) == is_close
  expect (theirs.shared_edge(ours, 0.01) is not none) == is_close
}

test "a mirrored zero along an edge is just a zero" {
  expect outline([(0, 0), (4, 0), (4, 4), (0, 4), (-0.0, 2)]) == square(0.0, 0.0, 4.0)
}

test "a corner that's repeated with a rounding error doesn't cut into the polygon" {
  for turn in 0..360 {
    corners = List.filled_by(5, i => {
      radians = F64(turn + 72 * i).to_radians()
      vec2(radians.cos(), radians.sin()) * 100.0
    })

    for error in [vec2(1.0, 1.0), vec2(1.0, -1.0), vec2(1.0, 0.0), vec2(0.0, 1.0)] {
      polygon = Polygon.of(corners + [corners[0] + error * 1e-14], 0.01) else panic("it's convex")
      expect corners.all(corner => polygon.depth(corner) > -1e-9)
    }
  }
}
