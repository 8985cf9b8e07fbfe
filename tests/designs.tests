// Designs, and plans for them, that the tests of several topics use.

import ../src/design { Angle, Design, Face, Fold, Joint, Patch, SpringRate, degree }
import ../src/samples { base_with, flap, rectangle, strip }
import ./helpers { fold }

pub type Reach = Int where 2 <= it <= 30

// Folds 0 to 3, which raise the tray's walls in the first ten ticks.
pub fn walls() -> List<Fold> { List.filled_by(4, crease => fold(crease, 90)) }

// Gives a crease this many degrees of spring-back.
pub fn springy(take design: Design, crease: Size, degrees: Int) -> Design {
  design.creases[crease].spring_back = degrees * degree
  design
}

// A patch 4 by 30 that begins at this x.
pub fn patch(panel: Size, face: Face, x: F64) -> Patch {
  Patch { panel, face, outline: rectangle(x, 10.0, 4.0, 30.0) }
}

// A flap whose patch lands on its parent's when it's folded flat, and bonds in five ticks.
pub fn hem() -> Design {
  joint = Joint { tab: patch(1, :front, 55.0), landing: patch(0, :front, 1.0), ticks: 5 }
  Design { ..strip([30, 30]), joints: [joint] }
}

// A fold of crease 0 that ends this many hundredths of a degree short of flat.
pub fn nearly_shut(hundredths: Int) -> Fold {
  Fold { ..fold(0, 180), to: 180 * degree - hundredths * degree / 100 }
}

// A hem whose patches reach this far from its crease, with either one as the tab.
pub fn uneven_hem(on_flap: Reach, on_parent: Reach, is_swapped: Bool) -> Design {
  flap = Patch { panel: 1, face: :front, outline: rectangle(30.0, 10.0, F64(on_flap), 30.0) }
  outline = rectangle(30.0 - F64(on_parent), 10.0, F64(on_parent), 30.0)
  parent = Patch { panel: 0, face: :front, outline }
  (tab, landing) = if is_swapped { (parent, flap) } else { (flap, parent) }
  Design { ..hem(), joints: [Joint { tab, landing, ticks: 1 }] }
}

// A springy hem, 1, that's glued to the base, and a cover, 2, that closes over it on this radius.
pub fn covered_hem(radius: F64, rate: SpringRate = degree) -> Design {
  tab = Patch { panel: 1, face: :front, outline: rectangle(170.0, 10.0, 10.0, 30.0) }
  landing = Patch { panel: 0, face: :front, outline: rectangle(20.0, 10.0, 10.0, 30.0) }
  var design = springy(base_with([flap(0, (100, 190)), flap(0, (-60, 0), radius: radius)]), 0, 20)
  design.creases[0].spring_rate = rate
  design.joints = [Joint { tab, landing, ticks: 30 }]
  design
}

// The hem is let go as the cover arrives, which is 20 ticks before its glue would set.
pub fn covering() -> List<Fold> { [fold(0, 180, hold: 10), fold(1, 180, 10)] }

// A hem that has this push limit, under a cover that leaves it no room.
pub fn loose_hem(limit: Int? = 180, rate: SpringRate = degree) -> Design {
  var design = covered_hem(0.2, rate)
  design.creases[0].push_limit = limit.map(degrees => Angle(degrees * degree))
  design
}

// The hem has long since sprung back when the cover comes.
pub fn pressing(ticks: u32 = 18) -> List<Fold> { [fold(0, 180), fold(1, 180, 40, ticks)] }

// The gap from the hem's tip to its cover, which is negative if they overlap.
pub fn headroom(degrees: [F64], radius: F64) -> F64 {
  hem = (180.0 - degrees[0]).to_radians()
  cover = (180.0 - degrees[1]).to_radians()

  // The tip's upper corner, from the cover's axis.
  x = 100.0 - 90.0 * hem.cos() + 0.4 * hem.sin()
  z = 90.0 * hem.sin() + 0.4 * hem.cos() - radius
  radius + x * cover.sin() - z * cover.cos()
}

// The hem's board is 0.4 thick.
pub fn is_touch(gap: F64) -> Bool { gap.abs() <= 0.010001 }

// A panel's number, once two panels have traded theirs.
pub fn traded(panel: Size, pair: (Size, Size)) -> Size {
  if panel == pair.0 { pair.1 } else if panel == pair.1 { pair.0 } else { panel }
}

pub fn renumbered(take design: Design, pair: (Size, Size)) -> Design {
  design.panels.swap(pair.0, pair.1)
  design.base = traded(design.base, pair)
  for edit crease in design.creases {
    crease.panels = (traded(crease.panels.0, pair), traded(crease.panels.1, pair))
  }

  design
}
