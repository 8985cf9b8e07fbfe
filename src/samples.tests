// Ways to draw a design, and designs that several tests use.

import ./design { Angle, Crease, Design, Panel, Point, degree }

pub fn rectangle(x: F64, y: F64, width: F64, height: F64) -> List<Point> {
  [
    Point { x, y },
    Point { x: x + width, y },
    Point { x: x + width, y: y + height },
    Point { x, y: y + height },
  ]
}

// A row of panels along x, each 50 high, on board of 1. Crease n joins panels n and n + 1.
pub fn strip(widths: [F64]) -> Design {
  var design = Design { thickness: 1.0, panels: [], creases: [] }, x = 0.0
  for index, width in widths {
    design.panels.push(Panel { outline: rectangle(x, 0.0, width, 50.0) })
    if index > 0 { design.creases.push(Crease { panels: (index - 1, index) }) }
    x += width
  }

  design
}

// A panel to be added to a design, and the crease that it will hang from.
pub data Flap { parent: Size, outline: List<Point>, radius: F64, push_limit: Angle? }

// A rectangular flap that runs between these ends. Its push limit is in degrees.
pub fn flap(
  parent: Size,
  x: (F64, F64),
  y: (F64, F64) = (0, 50),
  radius: F64 = 0.0,
  push_limit: Int? = none,
) -> Flap {
  Flap {
    parent,
    outline: rectangle(x.0, y.0, x.1 - x.0, y.1 - y.0),
    radius,
    push_limit: push_limit.map(degrees => Angle(degrees * degree)),
  }
}

// Adds each flap as the next panel, with the next crease.
pub fn with_flaps(take design: Design, flaps: [Flap]) -> Design {
  for Flap { parent, outline, radius, push_limit } in flaps {
    design.creases.push(Crease { panels: (parent, design.panels.size), radius, push_limit })
    design.panels.push(Panel { outline })
  }

  design
}

// A base of 100 by 50 with these flaps, on board of 0.4. Panel n hangs from crease n - 1.
pub fn base_with(flaps: [Flap]) -> Design {
  with_flaps(Design { ..strip([100]), thickness: 0.4 }, flaps)
}

// A floor 40 by 50 with four walls 20 high, which are panels 1 to 4. The right wall has a lid, 5,
// which closes over the far wall's dust flap, 6. Panel n hangs from crease n - 1.
pub fn tray() -> Design {
  with_flaps(strip([40]), [
    flap(0, (40, 60)),
    flap(0, (0, 40), (50, 70)),
    flap(0, (-20, 0)),
    flap(0, (0, 40), (-20, 0)),
    flap(1, (60, 100), radius: 1.0),
    flap(2, (0, 39), (70, 85)),  // It's cut back to clear the lid's bend.
  ])
}

pub type Degrees = Int where -180 <= it <= 180

pub fn in_angles(degrees: [Degrees]) -> List<Angle> { degrees.map(whole => Angle(whole * degree)) }
