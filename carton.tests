import ./src/design { Crease, Panel, degree }
import ./src/samples { rectangle, strip }

fn fold(crease: Size, degrees: Int, start: u32 = 0, ticks: u32 = 10, hold: u32 = 0) -> Fold {
  Fold { crease, to: degrees * degree, start, ticks, hold }
}

fn finished(design: Design, folds: [Fold]) -> Folding {
  var folding = Folding.new(design, folds)
  folding.finish()
  folding
}

fn Folding.degrees(self) -> List<F64> { @crease_angles().map(angle => F64(angle) / 1e6) }

test "a sheet with no folds is finished at once" {
  folding = finished(strip([10]), [])
  expect folding.tick() == 0 and folding.poses().size == 1
}

test "folds run side by side, and carry the panels beyond them" {
  folding = finished(strip([10, 20, 5]), [fold(0, 90), fold(1, -90, start: 5)])
  expect folding.tick() == 15 and folding.degrees() == [90, -90]
  expect folding.poses()[2].columns == [[1, 0, 0, 0], [0, 1, 0, 0], [0, 0, 1, 0], [-19, 0, 21, 1]]
}

test "panels that overlap on the flat sheet are refused" {
  var design = strip([10, 20])
  design.panels.push(Panel { outline: rectangle(10.0, 45.0, 5.0, 20.0) })
  design.creases.push(Crease { panels: (0, 2) })
  expect Folding.new(design, []) fails :panels_overlap(1, 2)
}
