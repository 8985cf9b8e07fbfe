// Which panels lie on which.

import ../carton { Folding }
import ../src/design { Design, Fold, degree }
import ../src/report { Stacking }
import ../src/samples { base_with, flap, rectangle, strip, tray, with_flaps }
import ./designs { nearly_shut, renumbered, springy, traded, walls }
import ./helpers { Pace, degrees_of, finished, fold, pushes_of, stacks_of }

type Sprung = Int where 0 <= it <= 30
type SlightBend = Int where -30 <= it <= 30
type PanelNumber = Int where 0 <= it <= 6

// The flap ends far from the lid's crease, so a lid that opens a little leaves a wide gap.
fn tray_with_narrow_flap() -> Design {
  var design = tray()
  design.panels[6].outline = rectangle(0.0, 70.0, 20.0, 15.0)
  design
}

// Wall 1 has a lid, 2, with a springy lip, 3. Both close over the flap, 5, of wall 4.
fn lipped(flap_end: F64) -> Design {
  design = base_with([
    flap(0, (100, 140)),
    flap(1, (140, 200), radius: 0.4),
    flap(2, (200, 220)),
    flap(0, (-40, 0)),
    flap(4, (flap_end, -40)),
  ])
  springy(design, 2, 8)
}

// The same, but the flap is shorter and has a tip, 6.
fn lipped_and_tipped() -> Design { with_flaps(lipped(-90.0), [flap(5, (-92, -90))]) }

// The lip is bent back and flattened, which leaves it at -8 degrees. The lid closes last.
fn closing_lipped() -> List<Fold> {
  creasing = [fold(2, -90, 0, 5), fold(2, 0, 5, 5)]
  creasing[..] + [fold(0, 90, 20), fold(3, 90, 20), fold(4, 90, 30), fold(1, 90, 40)]
}

test "a lid lies on the flap under it, until it's opened" {
  closing = walls() + [fold(5, 90, 10), fold(4, 90, 20)]
  expect finished(tray(), closing).stackings()
    == [Stacking { upper: 5, upper_face: :front, lower: 6, lower_face: :back }]
  expect finished(tray(), closing + [fold(4, 45, 30)]).stackings() == []
}

test "three layers are listed as two pairs of neighbors, on either face" {
  var design = Design { ..strip([25, 30, 25]), base: 1 }
  design.creases[0].radius = 0.5
  degrees = each(180, -180)
  expect stacks_of(finished(design, [fold(1, degrees), fold(0, degrees, 10)])) == [(2, 1), (0, 2)]
}

test "panels are stacked within three quarters of the thickness" {
  (gap, stacks) = each((0.749, 1), (0.75, 1), (0.751, 0))
  var design = Design { ..strip([30, 20]), thickness: each(0.3, 1.0, 4.0) }
  design.creases[0].radius = gap * design.thickness / 2.0
  expect finished(design, [fold(0, 180)]).stackings().size == stacks
}

test "panels are stacked within 30 degrees of parallel, whether they're closing or opening" {
  (hundredths, stacks) = each((2999, 1), (3000, 1), (3001, 0))
  last = Fold { ..nearly_shut(hundredths), start: 10 }
  expect finished(strip([30, 20]), [fold(0, each(90, 180)), last]).stackings().size == stacks
}

test "a stack keeps its order while it's carried" {
  var folding = Folding.new(strip([30, 20, 10]), [fold(1, 180), fold(0, 90, 10), fold(0, -90, 20)])
  while not folding.is_finished() {
    folding.step()
    if folding.tick() >= 10 { expect stacks_of(folding) == [(2, 1)] }
  }
}

test "a flap that has sprung open by just 30 degrees stays stacked while it's carried" {
  design = springy(strip([30, 20, 10]), 1, 30)
  var folding = Folding.new(design, [fold(1, 180), fold(0, 90, 50, 37)])
  while not folding.is_finished() {
    folding.step()
    if folding.tick() >= 10 { expect stacks_of(folding) == [(2, 1)] }
  }
}

test "a flap that's raised against a lid from inside is still the lower" {
  folds = walls() + [fold(5, 120, 10), fold(4, 90, 20), fold(5, 90, 30)]
  expect stacks_of(finished(tray(), folds)) == [(5, 6)]
}

test "springing a little way open isn't unfolding" {
  design = tray_with_narrow_flap()
  closing = walls() + [fold(5, 90, 10), fold(4, 90, 20)]
  expect stacks_of(finished(springy(design, 4, 10), closing)) == [(5, 6)]
  expect stacks_of(finished(springy(design, 4, 40), closing)) == []
  expect stacks_of(finished(design, closing + [fold(4, 80, 30)])) == []
}

test "a lid that has sprung open isn't unfolded by pressing it partway back" {
  design = springy(tray_with_narrow_flap(), 4, 10)
  folds = walls() + [fold(5, 90, 10), fold(4, 90, 20), fold(4, 85, 50)]
  expect stacks_of(finished(design, folds)) == [(5, 6)]
}

test "a fold unstacks a sprung lid only by opening it" (sprung: Sprung, gape: Sprung, ticks: Pace) {
  design = springy(tray_with_narrow_flap(), 4, sprung)
  folds = walls() + [fold(5, 90, 10), fold(4, 90, 20), fold(4, 90 - gape, 60, ticks)]
  var folding = Folding.new(design, folds)
  while folding.tick() < 60 + ticks {
    folding.step()
    if folding.tick() >= 30 and gape <= sprung { expect stacks_of(folding) == [(5, 6)] }
  }

  // The flap's edge is 20 from the lid's crease, so the gap passes 0.75 at 2.1 degrees.
  if gape > sprung { expect stacks_of(folding).is_empty() == (gape > 2) }
}

test "a flap that's flipped in one tick changes faces" {
  expect finished(strip([30, 20]), [fold(0, 180), fold(0, -180, 10, ticks: 1)]).stackings()
    == [Stacking { upper: 1, upper_face: :back, lower: 0, lower_face: :back }]
}

test "a lip that rests a little bent back lies on the flap, as its lid does" {
  folding = finished(lipped(-110.0), closing_lipped())
  expect degrees_of(folding)[2] == -8
  expect folding.stackings()
    == [2, 3].map(upper => Stacking { upper, upper_face: :front, lower: 5, lower_face: :back })
}

test "a tip that rests a little bent back lies under the lid, as its flap does" {
  folds = closing_lipped() + [Fold { ..fold(5, 0, ticks: 1), to: -degree / 5 }]
  expect stacks_of(finished(lipped_and_tipped(), folds)).sorted() == [(2, 5), (2, 6), (3, 5)]
}

test "all of a lid is over all of its flap, however its ends are bent and its panels numbered" (
  lip: SlightBend,
  tip: SlightBend,
  pair: (PanelNumber, PanelNumber),
) {
  design = renumbered(springy(lipped_and_tipped(), 2, 0), pair)

  // The lid comes down slowly, as far as the bends let it.
  bends = [fold(2, lip), fold(5, tip), fold(0, 90), fold(3, 90), fold(4, 90, 10)]
  stacks = stacks_of(finished(design, bends[..] + [fold(1, 70, 20), fold(1, 90, 30, 200)]))

  // A steep tip may prop it up at more than 30 degrees from parallel.
  expect tip < -25 or not stacks.is_empty()
  for (upper, lower) in stacks {
    expect traded(upper, pair) is 2 | 3 and traded(lower, pair) is 5 | 6
  }
}

test "of two sides that slight bends curl together, the outer is on top, unless it's the base" {
  // The base is panel 7. Each side curls over it in six bends, and ends in a lip that's bent back.
  (inner, outer) = ([10.0, 10, 10, 10, 10, 5, 8], [10.3, 10.3, 10.3, 10.3, 10.3, 5, 8])
  is_left_outer = each(true, false)
  (left, right) = if is_left_outer { (outer, inner) } else { (inner, outer) }
  (over, under): (Size, Size) = if is_left_outer { (0, 14) } else { (14, 0) }
  folds = List.filled_by(14, crease => {
    start = u32(if (crease < 7) == is_left_outer { 10 } else { 0 })
    if crease is 0 | 13 {
      Fold { ..fold(crease, 0), to: -degree / 10 }
    } else {
      fold(crease, 30, start)
    }
  })

  design = strip(left.reversed() + [20.0] + right)
  expect stacks_of(finished(Design { ..design, base: 7 }, folds)) == [(over, under)]
  expect stacks_of(finished(Design { ..design, base: over }, folds)) == [(under, over)]
}

test "a push unfolds a stack as a fold does" {
  // The hem, 1, lies on two flaps side by side, and is lifted off one by the other.
  design = base_with([
    flap(0, (100, 190), radius: 0.2, push_limit: 0),
    flap(0, (-60, 0), (0, 20)),
    flap(0, (-60, 0), (30, 50)),
  ])
  closing = [fold(1, 180), fold(2, 180), fold(0, 180, 10)]
  expect stacks_of(finished(design, closing)).has((1, 2))

  lifted = finished(design, closing + [fold(2, 175, 20)])
  expect pushes_of(lifted) == [(0, 3, 21, 180.0)] and not stacks_of(lifted).has((1, 2))
}
