// Designs that several tests use. All are on board of thickness 1.

import ./design { Crease, Design, Panel, Point }

pub fn rectangle(x: F64, y: F64, width: F64, height: F64) -> List<Point> {
  [
    Point { x, y },
    Point { x: x + width, y },
    Point { x: x + width, y: y + height },
    Point { x, y: y + height },
  ]
}

// A row of panels along x, each 50 high. Crease n joins panels n and n + 1.
pub fn strip(widths: [F64]) -> Design {
  var design = Design { thickness: 1.0, panels: [], creases: [] }, x = 0.0
  for index, width in widths {
    design.panels.push(Panel { outline: rectangle(x, 0.0, width, 50.0) })
    if index > 0 { design.creases.push(Crease { panels: (index - 1, index) }) }
    x += width
  }

  design
}
