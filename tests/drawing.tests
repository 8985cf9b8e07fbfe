// Which designs are accepted, and lengths that are drawn exactly at a limit.

import ../carton { Folding }
import ../src/design { Design, Fold, Patch, Point }
import ../src/samples { flap, rectangle, strip, tray, with_flaps }
import ./designs { hem, patch, uneven_hem, walls }
import ./helpers { degrees_of, finished, first_cause, fold }

table Limit       | share: F64 {
  edges_apart     | 0.025
  edges_overlap   | 0.025
  dent            | 0.025
  patch_over_edge | 0.025
  lid_overlap     | 0.025
  glue_gap        | 0.25
  bond_stretch    | 0.25
  stacking_gap    | 0.75
}

type HundredthsOfAMillimeter = Int where 1 <= it <= 1000

fn hem_with_tab(take tab: Patch) -> Folding {
  var design = hem()
  design.joints[0].tab = tab
  Folding.new(design, [])
}

// A base of 100 by 100 and one flap, on board of 0.4.
fn square_with(flap: [(F64, F64)]) -> Design {
  var design = Design { ..strip([100, 50]), thickness: 0.4 }
  design.panels[0].outline = rectangle(0.0, 0.0, 100.0, 100.0)
  design.panels[1].outline = flap.map(((x, y)) => Point { x, y })
  design
}

// Turns a design about the origin, and rounds its corners to 0.01 as the editor does.
fn turned_and_rounded(take design: Design, degrees: Int) -> Design {
  (sin, cos) = (F64(degrees).to_radians().sin(), F64(degrees).to_radians().cos())
  for edit panel in design.panels {
    for edit corner in panel.outline {
      (x, y) = (corner.x * cos - corner.y * sin, corner.x * sin + corner.y * cos)
      corner = Point { x: (x * 100.0).round() / 100.0, y: (y * 100.0).round() / 100.0 }
    }
  }

  design
}

// A design on board of thickness 1 and its folds, in which this limit is met by this length.
fn drawn_to(limit: Limit, length: F64) -> (Design, List<Fold>) {
  var design = hem(), folds: List<Fold> = [fold(0, 180, hold: 5)]
  match limit {
    :edges_apart => design.panels[1].outline = rectangle(30.0 + length, 0.0, 30.0, 50.0)
    :edges_overlap => design.panels[1].outline = rectangle(30.0 - length, 0.0, 30.0, 50.0)
    :dent => design.panels[0].outline.insert(1, Point { x: 15.0, y: length })
    :patch_over_edge => design.joints[0].tab = patch(1, :front, 56.0 + length)
    :glue_gap | :stacking_gap => design.creases[0].radius = length / 2.0
    :bond_stretch => {
      // At 60 degrees open, a point has moved by as much as its distance from the crease.
      design = uneven_hem(30, 30, false)
      design.joints[0].tab.outline = rectangle(30.0, 10.0, length, 30.0)
      folds.push(fold(0, 120, 15))
    }
    :lid_overlap => {
      design = tray()
      design.creases[4].radius = 1.0 - length
      folds = walls() + [fold(5, 90, 10), fold(4, 90, 20)]
    }
  }

  (design, folds)
}

// Draws a design of thickness 1 on other board, and elsewhere on the sheet.
fn redrawn(take design: Design, thickness: F64, shift: F64) -> Design {
  design.thickness = thickness
  for edit crease in design.creases { crease.radius *= thickness }
  for edit panel in design.panels { redraw(edit panel.outline, thickness, shift) }
  for edit joint in design.joints {
    redraw(edit joint.tab.outline, thickness, shift)
    redraw(edit joint.landing.outline, thickness, shift)
  }

  design
}

fn redraw(edit outline: List<Point>, scale: F64, shift: F64) {
  for edit corner in outline {
    corner = Point { x: (corner.x + shift) * scale, y: (corner.y + shift) * scale }
  }
}

fn is_within(limit: Limit, design: Design, folds: [Fold]) -> Bool {
  folding = finished(design, folds) catch _ { return false }
  match limit {
    :edges_apart | :edges_overlap | :dent | :patch_over_edge => true
    :lid_overlap | :bond_stretch => folding.report().obstructions.is_empty()
    :glue_gap => folding.report().missed.is_empty()
    :stacking_gap => not folding.stackings().is_empty()
  }
}

test "panels that overlap on the flat sheet are refused" {
  design = with_flaps(strip([10, 20]), [flap(0, (10, 15), (45, 65))])
  expect Folding.new(design, []) fails :panels_overlap(1, 2)
}

test "a patch has to be a convex area inside another panel" {
  expect hem_with_tab(patch(1, :front, 56.0)) succeeds
  expect hem_with_tab(patch(1, :front, 56.1)) fails :patch_off_panel(0)
  expect hem_with_tab(patch(1, :front, 0.0 / 0.0)) fails :patch_off_panel(0)
  expect hem_with_tab(patch(2, :front, 55.0)) fails :unknown_panel(2)
  expect hem_with_tab(patch(0, :front, 20.0)) fails :joint_on_one_panel(0)
  expect hem_with_tab(Patch { panel: 1, face: :front, outline: [] }) fails :patch_not_convex(0)
}

test "on board of 0.4, edges that were rounded 0.01 apart are the same" {
  var design = Design { ..strip([20, 10]), thickness: 0.4 }
  design.panels[1].outline = rectangle(20.01, 0.0, 10.0, 50.0)
  expect Folding.new(design, []) succeeds
}

test "a flap that shares half of an edge folds, however the sheet is turned before it's rounded" {
  design = square_with([(100, 50), (150, 50), (150, 150), (100, 150)])
  expect turned_and_rounded(design, 10).panels[1].outline.map(corner => (corner.x, corner.y))
    == [(89.8, 66.61), (139.04, 75.29), (121.67, 173.77), (72.43, 165.09)]

  for degrees in 0..360 {
    expect degrees_of(finished(turned_and_rounded(design, degrees), [fold(0, 90)])) == [90]
  }
}

test "a flap that leans away from an edge, or only meets its corner, is refused" {
  leaning = square_with([(100, 50), (150, 50), (150, 150), (100.1, 150)])
  cornered = square_with([(100, 100), (150, 100), (150, 150), (100, 150)])
  for degrees in 0..360 {
    for design in [leaning, cornered] {
      expect Folding.new(turned_and_rounded(design, degrees), []) fails :no_shared_edge(0)
    }
  }
}

test "a lid that overlaps its flap by just a fortieth of the thickness closes" {
  var design = tray()
  design.creases[4].radius = 0.975
  expect first_cause(design, walls() + [fold(5, 90, 10), fold(4, 90, 20)]) is none
}

test "each limit includes its own length and no more, on any board and anywhere on the sheet" (
  limit: Limit,
  thickness: HundredthsOfAMillimeter,
  shift: u16,
) {
  for (excess, expected) in [(0.0, true), (0.0001, false)] {
    (design, folds) = drawn_to(limit, limit.share + excess)
    drawn = redrawn(design, F64(thickness) / 100.0, F64(shift) / 10.0)
    expect is_within(limit, drawn, folds) == expected
  }
}
