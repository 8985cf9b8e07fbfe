import vectors { vec3 }
import ./design { degree }
import ./samples { Degrees, in_angles, strip, tray }

type TrayPanel = Int where 0 <= it < 7

test "a swing follows the placed panels, within its bounds" (
  a: TrayPanel,
  b: TrayPanel,
  from: [Degrees; 6],
  to: [Degrees; 6],
) {
  sheet = Sheet.new(tray())
  swing = Swing.new(sheet, a, b, in_angles(from), in_angles(to))
  start = sheet.slabs[b].outline.edges[0].start
  corner = vec3(start.x, start.y, 0.5)
  track = List.filled_by(41, i => swing.at(F64(i) / 40.0).transform_point(corner))
  for i in 1..40 {
    angles = List<Angle>.filled_by(6, c => (from[c] * (40 - i) + to[c] * i) * degree / 40)
    placed = sheet.place(angles)
    expect (placed[a].transform_point(track[i]) - placed[b].transform_point(corner)).length() < 1e-9
    expect (track[i] - track[i - 1]).length() <= swing.speed / 40.0 + 1e-9
    expect (track[i] - track[i - 1].mix(track[i + 1], 0.5)).length() <= swing.sag(0.05) + 1e-9
  }
}

test "the sag covers a wide crease that passes through flat" {
  var design = tray()
  design.creases[0].radius = 30.0
  (from, to) = (in_angles([-1, 0, 0, 0, 0, 0]), in_angles([1, 0, 0, 0, 0, 0]))
  swing = Swing.new(Sheet.new(design), 0, 1, from, to)
  expect (swing.at(0.5).at - swing.at(0.0).at.mix(swing.at(1.0).at, 0.5)).length() <= swing.sag(1.0)
}

test "the bounds cover tiny panels that a long one, or a wide crease, swings far" {
  (middle, radius) = each((500.0, 0.0), (1.0, 500.0))
  var design = strip([1, middle, 1, 1])
  for edit panel in design.panels {
    for edit corner in panel.outline { corner.y /= 50.0 }
  }

  design.creases[0].radius = radius
  swing = Swing.new(Sheet.new(design), 0, 3, in_angles([80, 0, 0]), in_angles([100, 0, 0]))
  track = [0.0, 0.5, 1.0].map(time => swing.at(time).transform_point(vec3(middle + 3.0, 0.0, -0.5)))
  expect (track[2] - track[0]).length() <= swing.speed
  expect (track[1] - track[0].mix(track[2], 0.5)).length() <= swing.sag(1.0)
}
