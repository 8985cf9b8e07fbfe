import ./design { Face }
import ./samples { in_angles, strip }

test "a bond tears partway through a step, though the step ends with it back in place" {
  sheet = Sheet.new(strip([30, 10, 30]))
  [landing, tab] = [0, 2].map(panel => Surface {
    panel,
    face: Face.front,
    outline: sheet.slabs[panel].outline,
  }) else panic("there are two")

  (from, to) = (in_angles([180, 180]), in_angles([-180, -180]))
  bond = Bond.new(sheet, 0, landing, tab, sheet.place(from))
  expect sheet.place(to)[2] == sheet.place(from)[2]
  expect bond.tear_time(sheet, from, to) is some(time) and time < 0.01
}
