// Convex polygons on the flat sheet.

import vectors

pub type Vec2 = vectors.Vec2<F64>
pub type Vec3 = vectors.Vec3<F64>

// One side of a polygon, which lies to its left. `direction` has a length of 1.
pub data Edge { start: Vec2, direction: Vec2, length: F64 }

pub fn Edge.end(self) -> Vec2 { @start + @direction * @length }

// How far a point is to the polygon's side of the edge's line. It's negative on the other side.
pub fn Edge.depth(self, point: Vec2) -> F64 { @direction.cross(point - @start) }

// The length of the part that it shares with an edge that runs the same way, if the two are within
// `tolerance` all along that part. Either may stray beyond it.
fn Edge.length_beside(self, other: Edge, tolerance: F64) -> F64? {
  (first, last) = (@direction.dot(other.start - @start), @direction.dot(other.end() - @start))
  (low, high) = (max(first, 0.0), min(last, @length))
  is_beside = low < high and [low, high].all(along => {
    @depth(other.start.mix(other.end(), (along - first) / (last - first))).abs() <= tolerance
  })

  if is_beside { high - low } else { none }
}

// A convex polygon, whose edges run counterclockwise.
pub type Polygon { pub readonly edges: List<Edge> }

// Takes the corners in either direction. An editor rounds its coordinates, so a dent no deeper than
// `tolerance` is filled in. Returns none for a deeper dent, an outline that crosses itself, or one
// that's too thin to tell from a line.
pub fn Polygon.of(corners: [Vec2], tolerance: F64) -> Polygon? {
  hull = convex_hull(corners)
  if hull.size < 3 { return none }

  polygon = Polygon {
    edges: List.filled_by(hull.size, i => {
      side = hull[(i + 1) % hull.size] - hull[i]
      Edge { start: hull[i], direction: side / side.length(), length: side.length() }
    }),
  }

  rim = tolerance * polygon.edges.sum(edge => edge.length)
  fills_hull = area(hull) > rim and (area(hull) - area(corners)).abs() <= rim
  is_convex = fills_hull and corners.all(corner => polygon.depth(corner) <= tolerance)
  if is_convex { polygon } else { none }
}

// How far a point is inside the polygon. It's negative for a point outside.
pub fn Polygon.depth(self, point: Vec2) -> F64 {
  var least = F64.infinity()
  for edge in @edges { least = min(least, edge.depth(point)) }
  least
}

// The longest distance between two of its points.
pub fn Polygon.diameter(self) -> F64 {
  var longest = 0.0
  for a in @edges {
    for b in @edges { longest = max(longest, (a.start - b.start).length()) }
  }

  longest
}

// Returns the line along which two polygons meet, with this one on its left. They may share just
// part of an edge, but a corner isn't enough.
pub fn Polygon.shared_edge(self, other: Polygon, tolerance: F64) -> Edge? {
  var best: Edge? = none, longest = tolerance
  for ours in @edges {
    for edge in other.edges {
      if ours.direction.dot(edge.direction) >= 0.0 { continue }

      // Rounding tilts a short edge more, so the longer one gives the line.
      theirs = Edge { start: edge.end(), direction: -edge.direction, length: edge.length }
      (long, short) = if ours.length >= theirs.length { (ours, theirs) } else { (theirs, ours) }
      shared = long.length_beside(short, tolerance) else continue
      if shared > longest { (best, longest) = (long, shared) }
    }
  }

  best
}

fn area(corners: [Vec2]) -> F64 {
  var twice = 0.0
  for i in 2..corners.size {
    twice += (corners[i - 1] - corners[0]).cross(corners[i] - corners[0])
  }

  twice.abs() / 2.0
}

// Andrew's monotone chain.
fn convex_hull(points: [Vec2]) -> List<Vec2> {
  sorted = points.sorted_by(point => (point.x, point.y))
  half_hull(sorted) + half_hull(sorted.reversed())
}

// Leaves out the last point, with which the other half begins.
fn half_hull(sorted: [Vec2]) -> List<Vec2> {
  var chain = List<Vec2>()
  for point in sorted {
    // Measuring both sides from `b` keeps the sign right when one of them is only a rounding error.
    while chain is [.., a, b] and (b - a).cross(point - b) <= 0.0 { _ = chain.pop() }
    chain.push(point)
  }

  _ = chain.pop()
  chain
}
