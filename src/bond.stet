// A joint that has bonded, and so pins its tab to its landing.

import ./design { Angle }
import ./hinge { Placement, inverse }
import ./contact { Surface }
import ./polygon { Vec3 }
import ./sheet { Sheet }
import ./swing { Swing }

// A corner of the part of the tab that bonded, and where it did so relative to the landing's panel.
data Pin { corner: Vec3, anchor: Vec3 }

pub type Bond {
  pub readonly joint: Size,
  pub readonly landing_panel: Size,
  pub readonly tab_panel: Size,
  // The creases between those panels, which the bond closes into a ring.
  pub readonly ring: List<Size>,
  pins: List<Pin>,
}

pub fn Bond.new(
  sheet: Sheet,
  joint: Size,
  landing: Surface,
  tab: Surface,
  placements: [Placement],
) -> Bond {
  relative = inverse(placements[landing.panel]).times(placements[tab.panel])
  Bond {
    joint,
    landing_panel: landing.panel,
    tab_panel: tab.panel,
    ring: sheet.creases_between(landing.panel, tab.panel),
    pins: contact.overlap(sheet.board, landing, tab, relative)
      .map(anchor => Pin { corner: inverse(relative).transform_point(anchor), anchor }),
  }
}

// When a step would pull the tab off, or slide it. Creases in the ring may still turn together in a
// way that doesn't, as they do when a tube that was glued flat is opened out.
pub fn Bond.tear_time(self, sheet: Sheet, from: [Angle], to: [Angle]) -> F64? {
  (film, tolerance) = (sheet.board.glue_film(), sheet.board.tolerance())
  Swing.new(sheet, @landing_panel, @tab_panel, from, to).first_failure(
    tolerance,
    placement => @stretch(placement) <= film,
    (start, end, sag) => @stretch(end) <= film
      and max(@stretch(start), @stretch(end)) + sag <= film + tolerance,
  )
}

// The farthest that any pin is from where it bonded.
fn Bond.stretch(self, relative: Placement) -> F64 {
  var farthest = 0.0
  for pin in @pins {
    farthest = max(farthest, (relative.transform_point(pin.corner) - pin.anchor).length())
  }

  farthest
}
