// Designs that several tests use. All are on board of thickness 1.

import ./design { Angle, Crease, Design, Panel, Point, degree }

pub fn rectangle(x: F64, y: F64, width: F64, height: F64) -> List<Point> {
  [
    Point { x, y },
    Point { x: x + width, y },
    Point { x: x + width, y: y + height },
    Point { x, y: y + height },
  ]
}

// A row of panels along x, each 50 high. Crease n joins panels n and n + 1.
pub fn strip(widths: [F64]) -> Design {
  var design = Design { thickness: 1.0, panels: [], creases: [] }, x = 0.0
  for index, width in widths {
    design.panels.push(Panel { outline: rectangle(x, 0.0, width, 50.0) })
    if index > 0 { design.creases.push(Crease { panels: (index - 1, index) }) }
    x += width
  }

  design
}

// A floor 40 by 50 with four walls 20 high, which are panels 1 to 4. The right wall has a lid, 5,
// which closes over the far wall's dust flap, 6. Panel n hangs from crease n - 1.
pub fn tray() -> Design {
  var design = strip([40])
  for (parent, outline) in [
    (0, rectangle(40.0, 0.0, 20.0, 50.0)),
    (0, rectangle(0.0, 50.0, 40.0, 20.0)),
    (0, rectangle(-20.0, 0.0, 20.0, 50.0)),
    (0, rectangle(0.0, -20.0, 40.0, 20.0)),
    (1, rectangle(60.0, 0.0, 40.0, 50.0)),
    (2, rectangle(0.0, 70.0, 39.0, 15.0)),  // It's cut back to clear the lid's bend.
  ] {
    design.creases.push(Crease { panels: (parent, design.panels.size) })
    design.panels.push(Panel { outline })
  }

  design.creases[4].radius = 1.0
  design
}

pub type Degrees = Int where -180 <= it <= 180

pub fn in_angles(degrees: [Degrees]) -> List<Angle> { degrees.map(whole => Angle(whole * degree)) }
