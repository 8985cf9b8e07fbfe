import vectors { vec3 }
import ./design { Crease, Panel, Point, degree }
import ./samples { rectangle, strip }

test "panels hang from the base, whichever it is" {
  sheet = Sheet.new(Design { ..strip([10, 20, 30, 40]), base: 2 })
  expect sheet.hinges.map(hinge => hinge?.parent) == [1, 2, none, 2]
}

test "the creases between two panels are listed in order, whichever is the base" {
  sheet = Sheet.new(Design { ..strip([10, 20, 30, 40]), base: each(0..4) })
  expect sheet.creases_between(0, 2) == [0, 1] and sheet.creases_between(3, 0) == [2, 1, 0]
}

test "a panel's span reaches from a corner of one face to the far corner of the other" {
  expect Sheet.new(strip([10])).spans[0] >= vec3(10.0, 50.0, 1.0).length()
}

test "a thickness has to be a positive number" {
  thickness = each(0.0, -1.0, 0.0 / 0.0, F64.infinity())
  expect Sheet.new(Design { ..strip([10]), thickness }) fails :bad_thickness
}

test "a corner has to be in range" {
  var design = strip([10, 10])
  design.panels[1].outline[2].y = each(0.0 / 0.0, F64.infinity(), 1.1e7)
  expect Sheet.new(design) fails :panel_out_of_range(1)
}

test "a panel has to be convex" {
  var design = strip([10, 10])
  design.panels[1].outline.push(Point { x: 15.0, y: 25.0 })
  expect Sheet.new(design) fails :panel_not_convex(1)
}

test "a radius has to be in range" {
  var design = strip([10, 10])
  design.creases[0].radius = each(-0.1, 0.0 / 0.0, 1.1e7)
  expect Sheet.new(design) fails :bad_radius(0)
}

fn creased(pairs: [(Size, Size)]) -> Sheet {
  Sheet.new(Design { ..strip([10, 10, 10]), creases: pairs.map(panels => Crease { panels }) })
}

test "creases have to join all the panels, edge to edge" {
  expect creased([(2, 1), (1, 0)]) succeeds
  expect creased([(0, 1)]) fails :panel_detached(2)
  expect creased([(0, 1), (1, 3)]) fails :unknown_panel(3)
  expect creased([(0, 1), (0, 2)]) fails :no_shared_edge(1)
  expect creased([(0, 1), (1, 2), (1, 1)]) fails :no_shared_edge(2)
  expect creased([(0, 1), (1, 2), (1, 0)]) fails :crease_ring(2)
  expect Sheet.new(strip([])) fails :unknown_panel(0)
}

test "four creases around a corner are refused" {
  var design = strip([10, 10])
  for x in [0.0, 10.0] {
    design.panels.push(Panel { outline: rectangle(x, 50.0, 10.0, 10.0) })
  }

  design.creases += [
    Crease { panels: (0, 2) },
    Crease { panels: (1, 3) },
    Crease { panels: (2, 3) },
  ]
  expect Sheet.new(design) fails :crease_ring(3)
}

test "a panel swings with everything that's attached to it" {
  placements = Sheet.new(strip([10, 20, 30])).place([90 * degree, 0])
  expect placements[0] == Placement.identity()
  expect placements[1].transform_point(vec3(30.0, 7.0, 0.5)) == vec3(10.0, 7.0, 20.5)
  expect placements[2].transform_point(vec3(60.0, 7.0, 0.5)) == vec3(10.0, 7.0, 50.5)
}

test "the sign of an angle means the same on either side of the base" {
  sheet = Sheet.new(Design { ..strip([10, 20, 30]), base: 1 })
  sign = each(1, -1)
  placements = sheet.place([sign * 90 * degree, sign * 90 * degree])
  expect placements[0].transform_point(vec3(0.0, 0.0, 0.0)) == vec3(9.5, 0.0, F64(sign) * 10.5)
  expect placements[2].transform_point(vec3(60.0, 0.0, 0.0)) == vec3(30.5, 0.0, F64(sign) * 30.5)
}

test "a flap that's folded flat lies on its parent, or twice its radius above it" {
  var design = strip([10, 4])
  radius = each(0.0, 1.5)
  design.creases[0].radius = radius
  flap = Sheet.new(design).place([180 * degree])[1]
  expect flap.transform_point(vec3(14.0, 0.0, 0.5)) == vec3(6.0, 0.0, 0.5 + 2.0 * radius)
}
