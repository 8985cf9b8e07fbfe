// A checked design, as a tree of panels that hangs from the base.

import ./board { Board }
import ./design { Angle, Design, DesignError }
import ./hinge { Hinge, Placement, in_degrees }
import ./polygon { Polygon }
import ./slab { Slab }

pub type Sheet {
  pub readonly board: Board,
  pub readonly slabs: List<Slab>,
  // No two points of a panel are farther apart than its span.
  pub readonly spans: List<F64>,
  // The hinge that each panel hangs from. Only the base has none.
  pub readonly hinges: List<Hinge?>,
  // All the panels, with each after its parent.
  order: List<Size>,
  // How many creases lie between each panel and the base.
  depths: List<Int>,
}

// A hinge on the way from one panel to another.
pub data Link { hinge: Hinge, is_toward_base: Bool }

pub fn Sheet.new(design: Design) -> Sheet fails DesignError {
  board = Board.of(design.thickness) else fail :bad_thickness
  outlines = cut_panels(design, board)
  if design.base >= outlines.size { fail :unknown_panel(design.base) }

  creases_at = creases_by_panel(design)
  var hinges = List<Hinge?>.filled(outlines.size, none), depths = List.filled(outlines.size, 0)
  var order: List<Size> = [design.base], visited = 0
  while visited < order.size {
    parent = order[visited]
    visited += 1
    for (crease, child) in creases_at[parent] {
      if hinges[parent]?.crease == crease { continue }

      line = outlines[parent].shared_edge(outlines[child], board.tolerance())
        else fail :no_shared_edge(crease)
      if child == design.base or hinges[child] is not none { fail :crease_ring(crease) }

      radius = design.creases[crease].radius
      if radius < 0.0 or not board.is_in_range(radius) { fail :bad_radius(crease) }

      hinges[child] = Hinge { crease, parent, line, lift: board.thickness / 2.0 + radius }
      depths[child] = depths[parent] + 1
      order.push(child)
    }
  }

  for panel, hinge in hinges {
    if hinge is none and panel != design.base { fail :panel_detached(panel) }
  }

  slabs = outlines.map(outline => Slab { outline, half_thickness: board.thickness / 2.0 })
  spans = outlines.map(outline => outline.diameter() + board.thickness)
  Sheet { board, slabs, spans, hinges, order, depths }
}

pub fn Sheet.base(self) -> Size { @order[0] }

// Places every panel relative to the base, given each crease's angle.
pub fn Sheet.place(self, angles: [Angle]) -> List<Placement> { @place_partway(angles, angles, 0.0) }

// The same, at a time from 0 to 1 in a step from one set of angles to another.
pub fn Sheet.place_partway(self, from: [Angle], to: [Angle], time: F64) -> List<Placement> {
  var placements = List.filled(@slabs.size, Placement.identity())
  for panel in @order {
    hinge = @hinges[panel] else continue
    (start, end) = (in_degrees(from[hinge.crease]), in_degrees(to[hinge.crease]))
    placements[panel] = placements[hinge.parent].times(hinge.turn(start + (end - start) * time))
  }

  placements
}

// The hinges on the way from one panel to another, in order.
pub fn Sheet.path(self, from: Size, to: Size) -> List<Link> {
  var inward = List<Link>(), outward = List<Link>(), a = from, b = to
  while a != b {
    is_toward_base = @depths[a] >= @depths[b]
    hinge = @hinges[if is_toward_base { a } else { b }] else panic("the deeper isn't the base")
    if is_toward_base {
      inward.push(Link { hinge, is_toward_base })
      a = hinge.parent
    } else {
      outward.push(Link { hinge, is_toward_base })
      b = hinge.parent
    }
  }

  outward.reverse()
  inward + outward
}

// The creases on the way from one panel to another, in order.
pub fn Sheet.creases_between(self, from: Size, to: Size) -> List<Size> {
  @path(from, to).map(link => link.hinge.crease)
}

// The panel that hangs from a crease.
pub fn Sheet.child(self, crease: Size) -> Size {
  @hinges.find_where(hinge => hinge?.crease == crease) else panic("each crease is a hinge")
}

// Whether turning one crease swings both panels of another.
pub fn Sheet.carries(self, crease: Size, other: Size) -> Bool {
  @path(@child(other), @base())[1..].any(link => link.hinge.crease == crease)
}

fn cut_panels(design: Design, board: Board) -> List<Polygon> fails DesignError {
  var outlines = List<Polygon>()
  for index, panel in design.panels {
    if not board.can_hold(panel.outline) { fail :panel_out_of_range(index) }
    outlines.push(board.polygon(panel.outline) else fail :panel_not_convex(index))
  }

  outlines
}

// For each panel, lists its creases, each with the panel on its other side.
fn creases_by_panel(design: Design) -> List<List<(Size, Size)>> fails DesignError {
  var creases = List.filled(design.panels.size, List<(Size, Size)>())
  for index, crease in design.creases {
    (a, b) = crease.panels
    if max(a, b) >= creases.size { fail :unknown_panel(max(a, b)) }
    creases[a].push((index, b))
    creases[b].push((index, a))
  }

  creases
}
