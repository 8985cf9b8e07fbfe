// When joints bond, and how a bond holds.

import ../src/design { Design, Fold, Joint, Patch, degree }
import ../src/report { BondedJoint, MissedJoint }
import ../src/samples { base_with, flap, rectangle, strip }
import ./designs { Reach, hem, nearly_shut, patch, springy, uneven_hem }
import ./helpers { after_tick, degrees_of, finished, first_cause, fold, pushes_of }

type Mistake = wrong_face | off_target | wide_crease | underfolded

// A patch on a panel's front, from y = 0 to 50.
fn band(panel: Size, left: F64, right: F64) -> Patch {
  Patch { panel, face: :front, outline: rectangle(left, 0.0, right - left, 50.0) }
}

// Its patches are so near the crease that glue could bridge their gap at 9 degrees.
fn narrow_hem() -> Design {
  stripe = Patch { panel: 0, face: :front, outline: rectangle(28.5, 10.0, 1.0, 30.0) }
  tab = Patch { ..stripe, panel: 1, outline: rectangle(30.5, 10.0, 1.0, 30.0) }
  Design { ..hem(), joints: [Joint { tab, landing: stripe, ticks: 5 }] }
}

// A tab and four walls, which folds 0 and 1 press flat and glue by tick 25.
fn flat_tube() -> (Design, List<Fold>) {
  joint = Joint { tab: patch(0, :back, 1.0), landing: patch(4, :front, 101.0), ticks: 5 }
  var design = Design { ..strip([8, 20, 30, 20, 30]), base: 2, joints: [joint] }
  for crease in [2, 3] { design.creases[crease].radius = 0.5 }
  (design, [fold(1, 180), fold(3, 180, start: 10)])
}

// The back of a springy tab, 1, is glued to the back of panel 2. Panel 3 carries panel 4, which
// can flick the tab open in passing.
fn flicked_tab() -> Design {
  tab = Patch { panel: 1, face: :back, outline: rectangle(105.0, 81.0, 10.0, 8.0) }
  landing = Patch { panel: 2, face: :back, outline: rectangle(-35.0, 81.0, 10.0, 8.0) }
  var design = base_with([
    flap(0, (100, 170), (80, 90), push_limit: 90),
    flap(0, (-40, 40), (60, 90)),
    flap(0, (-100, 40)),
    flap(3, (-90, -60), (50, 85)),
  ])
  design.panels[0].outline = rectangle(40.0, 0.0, 60.0, 90.0)
  design.joints = [Joint { tab, landing, ticks: 5 }]
  design.creases[0].spring_rate = 30 * degree
  springy(design, 0, 30)
}

// The patches touch from the end of tick 1.
fn flicking(start: u32 = 3, ticks: u32 = 1) -> List<Fold> {
  [fold(1, -180, ticks: 1), fold(2, -180, ticks: 1), fold(3, -90, start, ticks)]
}

// A loose hem, 1, on board of 3, whose glue takes this many ticks. Its cover, 2, leaves it no room.
fn thick_hem(ticks: u32) -> Design {
  var design = base_with([flap(0, (100, 120), push_limit: 180), flap(0, (-98, 0), radius: 1.5)])
  design.thickness = 3.0
  design.joints = [Joint { tab: band(1, 102, 118), landing: band(0, 82, 98), ticks }]
  design
}

fn pressing_thick_hem(ticks: u32) -> List<Fold> { [fold(0, 150, ticks: 1), fold(1, 180, 1, ticks)] }

test "glue bonds after the full count of ticks, and the run waits for it" {
  folding = finished(hem(), [fold(0, 180)])
  expect folding.report().bonded == [BondedJoint { joint: 0, tick: 15 }]
  expect folding.report().missed == [] and folding.tick() == 15
}

test "joints are listed by their numbers, and the run waits for the last to bond" {
  var design = base_with([flap(0, (100, 130)), flap(0, (-30, 0))])
  design.joints = [
    Joint { tab: band(1, 110, 120), landing: band(0, 80, 90), ticks: 8 },
    Joint { tab: band(2, -20, -10), landing: band(0, 10, 20), ticks: 3 },
  ]
  folding = finished(design, [fold(0, 180), fold(1, 180)])
  expect folding.report().bonded
    == [BondedJoint { joint: 0, tick: 18 }, BondedJoint { joint: 1, tick: 13 }]
  expect folding.tick() == 18
}

test "a tab that springs away one tick early is missed" {
  report = finished(springy(hem(), 0, 20), [fold(0, 180, hold: 4)]).report()
  expect report.bonded == [] and report.missed == [MissedJoint { joint: 0, longest_touch: 4 }]
}

test "two short touches don't add up" {
  presses = [fold(0, 180, hold: 3), fold(0, 180, start: 20, hold: 2)]
  expect finished(springy(hem(), 0, 20), presses).report().missed
    == [MissedJoint { joint: 0, longest_touch: 3 }]
}

test "patches that don't meet squarely never touch" {
  var design = hem(), degrees = 180
  match each(Mistake.all) {
    :wrong_face => design.joints[0].tab.face = :back
    :off_target => design.joints[0].landing = patch(0, :front, 5.0)
    :wide_crease => design.creases[0].radius = 0.13
    :underfolded => degrees = 179
  }

  expect finished(design, [fold(0, degrees, hold: 50)]).report().missed
    == [MissedJoint { joint: 0, longest_touch: none }]
}

test "patches touch only within 5 degrees of parallel" {
  (hundredths, bonds) = each((499, 1), (500, 1), (501, 0))
  expect finished(narrow_hem(), [nearly_shut(hundredths)]).report().bonded.size == bonds
}

test "glue bridges a quarter of the thickness" {
  (gap, bonds) = each((0.249, 1), (0.25, 1), (0.251, 0))
  var design = Design { ..hem(), thickness: each(0.3, 1.0, 4.0) }
  design.creases[0].radius = gap * design.thickness / 2.0
  expect finished(design, [fold(0, 180)]).report().bonded.size == bonds
}

test "patches that are carried at the widest gap go on touching" {
  joint = Joint { tab: patch(2, :front, 85.0), landing: patch(1, :front, 31.0), ticks: 20 }
  var design = Design { ..strip([30, 30, 30]), joints: [joint] }
  design.creases[1].radius = 0.125
  expect finished(design, [fold(1, 180), fold(0, -90, 10, 37)]).report().bonded
    == [BondedJoint { joint: 0, tick: 30 }]
}

test "a glued crease doesn't spring back, but one beyond the bond does" {
  design = springy(springy(Design { ..strip([30, 30, 10]), joints: hem().joints }, 0, 20), 1, 20)
  expect degrees_of(finished(design, [fold(0, 180, hold: 5), fold(1, -90, start: 30)]))
    == [180, -70]
}

test "a fold can't tear a bond, even slowly" {
  ticks = each(u32(1), 10_000)
  folding = finished(hem(), [fold(0, 180, hold: 5), fold(0, 0, 15, ticks)])
  expect degrees_of(folding)[0] > 179.5 and folding.report().bonded.size == 1
  expect folding.report().obstructions.map(stop => (stop.fold, stop.cause)) == [(1, :glued(0))]
}

test "a bond stretches by a quarter of the thickness, and no more" {
  // The tab's far edge is 29 from the crease, so it has risen by 0.25 at 0.494 degrees.
  opening = Fold { ..nearly_shut(100), start: 15, ticks: 100 }
  expect degrees_of(finished(hem(), [fold(0, 180), opening])) == [179.51]
}

test "a bond isn't torn by the part of its tab that has landed on no glue" {
  var design = narrow_hem()
  design.joints[0].tab.outline = design.panels[1].outline
  design.joints[0].ticks = 2
  expect finished(design, [fold(0, 180, ticks: 180)]).report().obstructions == []
}

test "a bond holds just where its patches overlap, whichever of them is the tab" (
  on_flap: Reach,
  on_parent: Reach,
  is_swapped: Bool,
) {
  design = uneven_hem(on_flap, on_parent, is_swapped)
  pressed = finished(design, [fold(0, 170), fold(0, 180, 10, ticks: 100)]).report()
  expect pressed.bonded.size == 1 and pressed.obstructions == []

  // Pulled open, it stops when the overlap's far edge has risen by a quarter of the thickness.
  pulled = finished(design, [fold(0, 180, hold: 1), fold(0, 170, 11, ticks: 1000)])
  rise = (180.0 - degrees_of(pulled)[0]).to_radians() * F64(min(on_flap, on_parent))
  expect 0.24 < rise < 0.26
}

test "a fold that would tear a bond names its joint, though an earlier joint was missed" {
  var design = hem()
  design.joints.insert(0, Joint { ..design.joints[0], tab: patch(1, :back, 55.0) })
  expect first_cause(design, [fold(0, 180), fold(0, 0, 15)]) == :glued(1)
}

test "a tube that was glued flat opens out if its four creases turn together" {
  (design, gluing) = flat_tube()
  ticks = each(u32(1), 45)
  folding = finished(design, gluing + List.filled_by(4, crease => fold(crease, 90, 25, ticks)))
  expect folding.report().bonded.size == 1 and degrees_of(folding) == [90, 90, 90, 90]
}

test "a tube stays flat if one of its creases is left out" {
  (design, gluing) = flat_tube()
  folding = finished(design, gluing + [fold(1, 90, 25), fold(2, 90, 25), fold(3, 90, 25)])
  expect degrees_of(folding) == [0, 180, 0, 180]
}

test "glue starts its count again if its tab is pushed open, though it's back within the tick" {
  flicked = after_tick(4, flicked_tab(), flicking())
  expect degrees_of(flicked)[0] == 0 and pushes_of(flicked) == [(0, 2, 4, 0.0)]
  expect 24_250_000 < flicked.report().pushes[0].to < 24_350_000

  (ticks, tick) = each((1, 9), (4, 10))
  expect finished(flicked_tab(), flicking(3, u32(ticks))).report().bonded
    == [BondedJoint { joint: 0, tick }]
}

test "glue starts its count again if it's the landing that's pushed open" {
  var design = flicked_tab()
  swap(edit design.joints[0].tab, edit design.joints[0].landing)
  expect finished(design, flicking()).report().bonded == [BondedJoint { joint: 0, tick: 9 }]
}

test "a tab's longest touch doesn't run through a tick that pushed it open" {
  (tick, longest_touch) = each((4, 2), (6, 2), (7, 3))
  expect after_tick(tick, flicked_tab(), flicking()).report().missed
    == [MissedJoint { joint: 0, longest_touch }]
}

test "a tab that's pushed open in the tick that would have bonded it starts again" {
  expect finished(flicked_tab(), flicking(5)).report().bonded
    == [BondedJoint { joint: 0, tick: 11 }]
}

test "ticks that press a hem closer to its glue still count" {
  report = finished(thick_hem(5), pressing_thick_hem(1000)).report()
  expect report.bonded == [BondedJoint { joint: 0, tick: 1003 }] and report.obstructions == []
}

test "a slow cover is stopped by a hem that bonded just before it was flat, and a faster isn't" {
  slow = finished(thick_hem(1), pressing_thick_hem(1000))
  expect slow.report().bonded == [BondedJoint { joint: 0, tick: 999 }]
  expect 178.5 < degrees_of(slow)[0] < 178.6
  expect slow.report().obstructions.map(stop => "{stop}")
    == ["fold 1 stopped at 179.6 degrees in tick 1000: panel 2 would pass through panel 1"]

  faster = finished(thick_hem(1), pressing_thick_hem(300)).report()
  expect faster.bonded == [BondedJoint { joint: 0, tick: 302 }] and faster.obstructions == []
}
