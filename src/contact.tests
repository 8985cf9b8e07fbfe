import ./samples { Degrees, in_angles, rectangle, strip }
import ./sheet { Sheet }

// Folds a flap over its parent at x = 20, with a radius of 1. Each has a surface 5 wide.
fn measure(degrees: Degrees, faces: (Face, Face), flap_x: F64) -> Facing? {
  var design = strip([20, 20])
  design.creases[0].radius = 1.0
  sheet = Sheet.new(design)
  a = surface(sheet, 0, faces.0, 10.0)
  b = surface(sheet, 1, faces.1, flap_x)
  facing(sheet.board, a, b, sheet.place(in_angles([degrees])))
}

fn surface(sheet: Sheet, panel: Size, face: Face, x: F64) -> Surface {
  outline = sheet.board.polygon(rectangle(x, 0.0, 5.0, 50.0)) else panic("it's convex")
  Surface { panel, face, outline }
}

test "only the two faces that are turned to each other face" {
  faces = (each(Face.all), each(Face.all))
  (degrees, inner) = each((180, Face.front), (-180, Face.back))
  parallel = Facing { tilt: 0.0, narrowest_gap: 2.0, widest_gap: 2.0 }
  expect measure(degrees, faces, 25.0) == if faces == (inner, inner) { parallel } else { none }
}

test "surfaces have to overlap, and not just meet at an edge" {
  expect measure(180, (:front, :front), 29.9) is not none
  expect measure(180, (:front, :front), 29.975) is none
  expect measure(180, (:front, :front), 30.0) is none
}

test "a tilted surface has a range of gaps" {
  found = measure(170, (:front, :front), 25.0) else panic("they face")
  expect (found.tilt - 10.0).abs() < 1e-9
  expect found.narrowest_gap.to_fixed(3) == "2.901" and found.widest_gap.to_fixed(3) == "3.721"
}

expect measure(90, (:front, :front), 25.0) is none
