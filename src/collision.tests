import ./design { Design }
import ./samples { Degrees, in_angles, strip, tray }

fn hit(sheet: Sheet, from: [Degrees], to: [Degrees]) -> (Size, Size)? {
  first_hit(sheet, in_angles(from), in_angles(to)).map(found => (found.a, found.b))
}

test "walls that meet at the corners, and a lid that lands on a flap, only touch" {
  sheet = Sheet.new(tray())
  expect hit(sheet, [0, 0, 0, 0, 0, 0], [90, 90, 90, 90, 0, 0]) is none
  expect hit(sheet, [90, 90, 90, 90, 0, 0], [90, 90, 90, 90, 0, 90]) is none
  expect hit(sheet, [90, 90, 90, 90, 0, 90], [90, 90, 90, 90, 90, 90]) is none
  expect hit(sheet, [90, 90, 90, 90, 0, 90], [90, 90, 90, 90, 91, 90]) == (5, 6)
}

test "panels may overlap by a fortieth of the thickness, but never by more than a twentieth" {
  (depth, expected) = each((0.024, none), (0.051, (5, 6)))
  var design = Design { ..tray(), thickness: each(0.3, 1.0) }
  design.creases[4].radius = design.thickness * (1.0 - depth)
  expect hit(Sheet.new(design), [90, 90, 90, 90, 0, 90], [90, 90, 90, 90, 90, 90]) == expected
}

test "a flap may slide along a wall that it touches" {
  expect hit(Sheet.new(tray()), [90, 90, 90, 90, 0, 0], [90, 90, 90, 90, 0, 180]) is none
}

test "a flap can't jump through a lid in one step" {
  sheet = Sheet.new(tray())
  expect hit(sheet, [90, 90, 90, 90, 0, 170], [90, 90, 90, 90, 90, 170]) is none
  expect hit(sheet, [90, 90, 90, 90, 90, 0], [90, 90, 90, 90, 90, 170]) == (5, 6)
}

test "a flap that only grazes a roof on its way past is caught, wherever its step begins and ends" {
  (depth, expected) = each((0.024, none), (0.051, (0, 3)))

  // The far corner of the flap's tip, 200 out and 1 across, is what reaches highest.
  height = (200.0 * 200.0 + 1.0).sqrt() - depth
  sheet = Sheet.new(Design { ..strip([200, 300, height, 400]), base: 1 })
  for from in 60..88 {
    for to in 94..120 by 3 { expect hit(sheet, [from, 90, 90], [to, 90, 90]) == expected }
  }
}

test "a long flap's box takes in the top of its arc, however far it swings either side" {
  // Beside so long a flap the other panels are small, so the bound on its sag has little to spare.
  sheet = Sheet.new(Design { ..strip([2000, 10, 1999.9, 20]), base: 1 })
  for half in 1..=40 {
    expect pairs_that_may_meet(
      sheet,
      in_angles([90 - half, 90, 90]),
      in_angles([90 + half, 90, 90]),
    ).has((0, 3))
  }
}

test "two panels that touch may take a stride only if it sags by no more than a twentieth" {
  (sag, is_parted) = each((0.049, true), (0.051, false))
  (slabs, flat) = (Sheet.new(strip([10, 10])).slabs, Placement.identity())
  expect stay_parted(slabs[0], slabs[1], flat, flat, sag, 0.025) == is_parted
}

test "of several panels in the way, the nearest is the one that's hit" {
  expect hit(Sheet.new(tray()), [90, 90, 90, 90, 0, 90], [90, 90, 90, 90, 180, 90]) == (5, 6)
}

type TrayPanel = Int where 0 <= it < 7

test "leaving out the pairs that are far apart loses no collision" (
  base: TrayPanel,
  to: [Degrees; 6],
) {
  sheet = Sheet.new(Design { ..tray(), base })
  (from, target) = (in_angles([90, 90, 90, 90, 0, 0]), in_angles(to))
  var times = List<F64>()
  for b in 0..7 {
    for a in 0..b {
      if hit_time(sheet, a, b, from, target) is some(time) { times.push(time) }
    }
  }

  expect first_hit(sheet, from, target)?.time == times.min()
}

type ChainPanel = Int where 0 <= it < 9

test "no pair of a chain is left out that touches at any moment of a step" (
  base: ChainPanel,
  from: [Degrees; 8],
  to: [Degrees; 8],
) {
  sheet = Sheet.new(Design { ..strip([30, 3, 60, 10, 10, 200, 5, 40, 20]), base })
  pairs = pairs_that_may_meet(sheet, in_angles(from), in_angles(to))
  for b in 0..9 {
    for a in 0..b {
      if pairs.has((a, b)) { continue }

      swing = Swing.new(sheet, a, b, in_angles(from), in_angles(to))
      for i in 0..=100 {
        expect not sheet.slabs[a].overlaps(sheet.slabs[b], swing.at(F64(i) / 100.0), 0.025)
      }
    }
  }
}

type ChainLength = Int where 2 <= it <= 150
type Pleat = Int where 0 <= it <= 90
type Stride = Int where 1 <= it <= 5

test "only a panel's neighbors are searched, however long a concertina is" (
  count: ChainLength,
  pleat: Pleat,
  stride: Stride,
) {
  sheet = Sheet.new(strip(List.filled(count, 10.0)))
  (from, to) = (pleated(count - 1, pleat), pleated(count - 1, pleat + stride))
  expect pairs_that_may_meet(sheet, from, to).all(((a, b)) => b - a <= 10)
}

test "the widest crease is searched at once, even as it passes through flat" {
  var design = strip([1, 1, 1])
  design.creases[0].radius = 1e7
  sheet = Sheet.new(design)
  for degrees in 171..=180 { expect hit(sheet, [degrees, 0], [-degrees, 0]) is none }
}

fn pleated(creases: Size, degrees: Degrees) -> List<Angle> {
  in_angles(List<Degrees>.filled_by(creases, i => if i % 2 == 0 { degrees } else { -degrees }))
}

test "the search agrees with trying many moments" (to: [Degrees; 3]) {
  sheet = Sheet.new(strip([30, 6, 8, 40]))
  (from, target) = (in_angles([0, 0, 0]), in_angles(to))
  swing = Swing.new(sheet, 0, 3, from, target)
  found = hit_time(sheet, 0, 3, from, target)
  for i in 0..=100 {
    time = (found else 1.0) * F64(i) / 100.0
    expect not sheet.slabs[0].overlaps(sheet.slabs[3], swing.at(time), 0.05)
  }

  if found is some(time) {
    expect sheet.slabs[0].overlaps(sheet.slabs[3], swing.at(time), -1e-9)
  }
}

test "a route isn't clear if its panels already overlap, though they never move" {
  (flap, is_clear) = each((90, true), (45, false))
  angles = in_angles([90, 90, 90, 90, 90, flap])
  expect is_pair_clear(Sheet.new(tray()), 5, 6, [angles, angles]) == is_clear
}
