// Pushes in which several loose creases or several folds take part.

import ../carton { Folding }
import ../src/design { Design, Fold }
import ../src/samples { base_with, flap, rectangle }
import ./designs { renumbered }
import ./helpers { Pace, after_tick, degrees_of, finished, fold, pushes_of, stops_of }

type TenthsOfAMillimeter = Int where 0 <= it <= 12

// How far along the cover its middle crease is, in tenths of a millimeter.
type Middle = Int where 250 <= it <= 950

// Flaps 1 and 3 hang side by side from one edge of the base, and flap 2 from the other. Flap 3 can
// only reach flap 1 through flap 2.
fn three_layers(lowest_limit: Int? = 180) -> Design {
  base_with([
    flap(0, (100, 190), (0, 20), push_limit: lowest_limit),
    flap(0, (-60, 0), radius: 0.2, push_limit: 180),
    flap(0, (100, 190), (30, 50), radius: 0.4),
  ])
}

fn layering(ticks: u32 = 45) -> List<Fold> {
  [fold(0, 178), fold(1, 150, 10), fold(2, 180, 20, ticks)]
}

// The cover, 2, comes down on panel 3, which hangs from panel 1.
fn jointed_hem(tip_limit: Int) -> Design {
  base_with([
    flap(0, (100, 140), push_limit: 180),
    flap(0, (-60, 0), radius: 0.2),
    flap(1, (140, 190), push_limit: tip_limit),
  ])
}

// Panel 1 can lift a loose cover, 2, and its end, 3. Crease 2 is this far along the cover, and only
// gives toward the lifter.
fn lifted_cover(middle: F64 = 81.0, radius: F64 = 0.4) -> Design {
  var design = base_with([
    flap(0, (64, 107), (5, 45), radius: 0.2),
    flap(0, (-middle, 0), push_limit: 0),
    flap(2, (-125, -middle), radius: radius, push_limit: 90),
  ])
  design.panels[0].outline = rectangle(0.0, 0.0, 64.0, 50.0)
  design
}

fn lifting(ticks: u32) -> List<Fold> { [fold(1, 170, 0, 3), fold(0, 130, 6, ticks)] }

// Checks that a crease's push limit makes no difference to folds that arrive without it.
fn expect_unpushed(design: Design, folds: [Fold], crease: Size) {
  var stiff = design
  stiff.creases[crease].push_limit = none
  (loose, plain) = (finished(design, folds), finished(stiff, folds))
  expect stops_of(plain) == [] and stops_of(loose) == [] and pushes_of(loose) == pushes_of(plain)
  for i, degrees in degrees_of(loose) { expect (degrees - degrees_of(plain)[i]).abs() < 0.05 }
}

// The cover, 2, presses the hem, 1, toward a flap from the side, 3.
fn sandwich() -> Design {
  base_with([
    flap(0, (100, 190), push_limit: 180),
    flap(0, (-60, 0), radius: 0.2),
    flap(0, (45, 55), (50, 70)),
  ])
}

// The hem stands at 160 degrees, and the side flap leans in under it, at 165. In tick 21 the cover
// and the side flap turn to these angles.
fn squeezing(cover: Int, side: Int) -> Folding {
  setting = [fold(2, 165), fold(0, 160, 10), fold(1, 110, 10)]
  finished(sandwich(), setting + [fold(1, cover, 20, 1), fold(2, side, 20, 1)])
}

test "a flap that's pushed pushes another" {
  folding = finished(three_layers(), layering())
  expect stops_of(folding) == [] and degrees_of(folding).all(degrees => 179.95 <= degrees <= 180)
  expect pushes_of(folding) == [(1, 2, 58, 150.0), (0, 2, 60, 178.0)]
}

test "creases that are first pushed in the same tick are listed by their numbers" {
  folding = finished(three_layers(), layering(1))
  expect stops_of(folding) == [] and degrees_of(folding).all(degrees => 179.95 <= degrees <= 180)
  expect pushes_of(folding) == [(0, 2, 21, 178.0), (1, 2, 21, 150.0)]
}

test "two folds that push in one tick are each named for their own flap, on either face" {
  (sign, minus) = each((1, ""), (-1, "-"))
  design = base_with([
    flap(0, (100, 190), (0, 20), push_limit: sign * 180),
    flap(0, (100, 190), (30, 50), push_limit: sign * 180),
    flap(0, (-60, 0), (0, 20), radius: 0.2),
    flap(0, (-60, 0), (30, 50), radius: 0.2),
  ])

  hemming = [fold(0, sign * 160), fold(1, sign * 160)]
  covers = [fold(3, sign * 130, 10, 1), fold(2, sign * 140, 10, 1)]
  report = finished(design, hemming[..] + covers).report()
  expect report.obstructions == []
  expect report.pushes.map(push => "{push}") == [
    "crease 0 was pushed from {minus}160.0 to {minus}174.4 degrees, first by fold 3 in tick 11",
    "crease 1 was pushed from {minus}160.0 to {minus}171.5 degrees, first by fold 2 in tick 11",
  ]
}

test "a fold that's jammed through another flap names the flap that it met" {
  (limit, tick) = each((none, 60), (179, 62))
  folding = finished(three_layers(limit), layering())
  expect stops_of(folding) == [(2, tick, F64(4 * (tick - 21)), 3, 2)]
  expect degrees_of(folding) == degrees_of(after_tick(tick - 1, three_layers(limit), layering()))
}

test "the crease that's nearest the panel in the way goes first" {
  (ticks, pushed_at) = each((13, 22), (1, 11))
  folding = finished(jointed_hem(30), [fold(0, 160), fold(1, 130, 10, u32(ticks))])
  expect stops_of(folding) == [] and degrees_of(folding)[0] == 160
  expect 18.5 < degrees_of(folding)[2] < 18.6 and pushes_of(folding) == [(2, 1, pushed_at, 0.0)]
}

test "when the nearest crease is at its limit, the next one goes" {
  folding = finished(jointed_hem(10), [fold(0, 160), fold(1, 130, 10, 13)])
  expect stops_of(folding) == [] and degrees_of(folding)[2] == 10
  expect 165.59 < degrees_of(folding)[0] < 165.67
  expect pushes_of(folding) == [(2, 1, 22, 0.0), (0, 1, 23, 160.0)]
}

test "a tip that slides over a cover's flat middle crease doesn't push it" {
  (ticks, pushed_at) = each((10, 8), (1, 7), (100, 26))
  folding = finished(lifted_cover(), lifting(u32(ticks)))
  expect stops_of(folding) == [] and pushes_of(folding) == [(1, 1, pushed_at, 170.0)]

  [lifter, cover, middle] = degrees_of(folding) else panic("there are three creases")
  expect lifter == 130 and 137.6 < cover < 137.7 and middle == 0
}

test "a crease that's pressed away from its limit keeps still, however a tip slides over it" (
  middle: Middle,
  radius: TenthsOfAMillimeter,
  ticks: Pace,
  is_pointed: Bool,
) {
  var design = lifted_cover(F64(middle) / 10.0, F64(radius) / 10.0)
  design.creases[1].radius = 0.4
  if is_pointed { design.panels[1].outline.swap_remove(2) }

  // The tip slides toward the cover's root until it's 47 from it, or away if it starts underneath.
  from_under: List<Fold> = [fold(0, 175, 0, 1), fold(1, 168, 1, 1), fold(0, 130, 6, ticks)]
  expect_unpushed(design, if middle > 470 { lifting(ticks) } else { from_under }, 2)
}

test "a flap isn't pushed by an edge that the panel beside it holds off anyway" {
  // The edge of panel 3 comes down across the base and a loose flap, 1, and is bent by the base.
  design = base_with([
    flap(4, (0, 90), (55, 80), push_limit: -90),
    flap(0, (100, 140)),
    flap(2, (140, 200), (0, 80), push_limit: 0),
    flap(0, (-20, 0), (0, 80)),
  ])
  folds = [fold(2, 90), fold(1, 150, 10, each(u32(1), 2, 7, 40))]
  expect_unpushed(renumbered(design, (1, each(0..5))), folds, 0)
}

test "of two loose creases that a fold carries, the one nearer the fold goes first" {
  design = base_with([
    flap(0, (100, 140)),
    flap(1, (140, 170), push_limit: 0),
    flap(2, (170, 200), push_limit: -90),
  ])
  folding = finished(design, [fold(1, 90), fold(0, 150, 10, 15)])
  expect stops_of(folding) == [] and pushes_of(folding) == [(1, 1, 23, 90.0)]
}

test "when the nearest crease is blocked, the next one goes" (ticks: Pace) {
  // Panel 3 is bent back over panel 1, where its leg, 4, props it up at 143 degrees.
  design = base_with([
    flap(0, (100, 160), push_limit: 180),
    flap(0, (-90, 0)),
    flap(1, (160, 200), push_limit: -180),
    flap(3, (200, 230)),
  ])
  folds = [fold(3, -90), fold(2, -135), fold(0, 165, 10), fold(1, 160, 20, ticks)]
  folding = finished(design, folds)
  expect stops_of(folding) == [] and pushes_of(folding).map(push => push.0).sorted() == [0, 2]
  expect (degrees_of(folding)[2] + 143.13).abs() < 0.02 and degrees_of(folding)[0] > 170
}

test "a cover whose room is short by less than the tolerance closes, though the hem is blocked" (
  ticks: Pace,
) {
  // The cover hangs from the side, and presses the hem near its crease. The hem's tip lands on
  // panel 2, so it can't be pushed all the way clear.
  design = base_with([
    flap(0, (100, 190), radius: 0.196, push_limit: 180),
    flap(0, (-30, 0)),
    flap(0, (85, 95), (50, 90), radius: 0.392),
  ])
  folding = finished(design, [fold(1, 180), fold(0, 170, 10), fold(2, 180, 20, ticks)])
  expect stops_of(folding) == [] and pushes_of(folding).size == 1
}

test "a fold that pushing would clear isn't stopped along with one that it wouldn't" {
  // Both folds lower the tip, 3, onto the base. The first would only bend it, and the second would
  // take it past its limit.
  design =
    base_with([flap(0, (100, 120)), flap(1, (120, 140)), flap(2, (140, 200), push_limit: 50)])
  folds = [fold(2, 90), fold(0, 122, 10), fold(0, 135, 20, 1), fold(1, 40, 20, 1)]
  folding = finished(design, folds)
  expect stops_of(folding) == [(3, 21, 0.0, 3, 0)] and pushes_of(folding) == [(2, 2, 21, 90.0)]
}

test "two folds that squeeze a flap between them both stop, and each names that flap" {
  (cover, side) = (each(124..130), each(130..136))
  expect stops_of(squeezing(cover, 165)) == [] and stops_of(squeezing(110, side)) == []

  folding = squeezing(cover, side)
  expect stops_of(folding).sorted_by(stop => stop.0) == [(3, 21, 110.0, 2, 1), (4, 21, 165.0, 3, 1)]
  expect pushes_of(folding) == []
}

test "a fold isn't stopped by a flap that another pushes after it" {
  folding = squeezing(170, 168)
  expect stops_of(folding) == [(3, 21, 110.0, 2, 1)] and degrees_of(folding) == [160, 110, 168]
}

test "when one fold is stopped, a flap that another pushes too goes only as far as that one needs" {
  design = base_with([
    flap(0, (100, 190), push_limit: 178),
    flap(0, (-60, 0), (0, 20), radius: 0.2),
    flap(0, (-60, 0), (30, 50), radius: 0.2),
  ])
  folding = finished(design, [fold(0, 160), fold(1, 180, 10, 1), fold(2, 140, 10, 1)])
  expect stops_of(folding) == [(1, 11, 0.0, 2, 1)] and pushes_of(folding) == [(0, 2, 11, 160.0)]
  expect 174.3 < degrees_of(folding)[0] < 174.4
}
