# Reviews

## 2027-01-08, at d35b455

I found one bug, which wrongly refuses a design. I found no panic, no hang and no fault in the moments.

### What I tried
All of it was through Rust callers that aren't committed.

- 1,200 boxes with loose dust flaps and tucks, at three paces. Without springs, pace never changed whether one closed.
- 30,000 random designs on board of 0.4, with panels up to about 560 thicknesses long, for panics and time. The slowest took about 20 s, and the rest under 5.
- 20,000 more, fast against slow, and at 500 moments of each of 3,529 ticks that push. No panel was shown inside another, and no flap swung with nothing against it.
- The project's own rules on new seeds, with panels eight times as large. Two of the 28 checks tripped. In the seed that I traced for each, the check had misread a correct run.
- The shipping case from each base, turned and rounded. Springy and loose concertinas and rolls, and a chain of 3,000 panels.
- Empty designs, numbers out of range, the largest tick counts and radius, and moments next to 0 and 1.

### Bug: panels that share part of an edge are refused once their corners are rounded
**Input.** The thickness is 0.4, with one crease between panels 0 and 1, and no folds.

    panel 0: (0, 0), (98.48, 17.36), (81.12, 115.85), (-17.36, 98.48)
    panel 1: (89.8, 66.61), (139.04, 75.29), (121.67, 173.77), (72.43, 165.09)

That's a square of 100, and a flap that shares half of one side and runs 50 past its corner. The sheet is turned by 10 degrees, and rounded to 0.01.

**Right answer.** It's accepted. Along all of the 50 that they share, the edges are within 0.005 of each other. README.md says that edges within 1/40 of the thickness, here 0.01, are the same.

**What it did.** `Folding::new` failed with "the panels of crease 0 don't share an edge", so the design can't be folded at all. It does so at 24 of the 360 whole-degree turns. With a flap 90 wide that shares 20, it does at 44, and at 4 even on board of 0.6, where no rounding to 0.01 can part two edges by 1/40. A flap that lies within the square's side is never refused.

### For the owner to decide
README.md or NOTES.md names each of these gaps, but each could hurt a user. Lengths are given as x by y, and folds as (crease, to, start, ticks). Panel n hangs from crease n - 1, and the board is 0.4 thick unless I say otherwise.

1. **Should glue bond though its tab was lifted partway through the count?** Rule 4 says "without a break", but only the ends of a tick are looked at, and a pushed flap can spring back within one. The viewer now shows that.
   - The base is 40..100 by 0..90. From it hang panel 1 (100..170 by 80..90, push limit 90, spring-back 30, rate 30), panel 2 (-40..40 by 60..90) and panel 3 (-100..40 by 0..50). Panel 4 (-90..-60 by 50..85) hangs from panel 3.
   - A joint of 5 ticks joins the backs of panel 1 (105..115 by 81..89) and panel 2 (-35..-25 by 81..89). The folds are (1, -180, 0, 1), (2, -180, 0, 1) and (3, -90, 3, 1).
   - Tick 4 lifts the tab by 24.3 degrees, as the report and the moments say. The joint still bonds in tick 6, as if it had never moved. If the last fold takes 4 ticks, it bonds in tick 10.
2. **Should a wrong order's advice be allowed to go round in a circle?**
   - Walls 0, 1 and 2 are each 60 by 50, in a row from x = 0. A lid (0..60 by 50..109, radius 0.4) hangs from wall 0, a tuck (1..59 by 109..124) from the lid, and a dust flap (62..118 by 50..75) from wall 1.
   - The folds are (0, 90, 0, 10), (1, 90, 0, 10), (4, 90, 10, 10), (3, 90, 10, 10) and (2, 90, 20, 30).
   - Fold 4 is stopped "unless this fold comes before fold 0". Start fold 0 at 50, and it's stopped "unless this fold comes before fold 4". Putting off fold 1 works, and so does bending the tuck to 100, but neither is suggested.
3. **Should a fold's pace be able to decide whether it's stopped?** NOTES.md says that a fast fold pushes as a slow one does, and README.md allows for a caught corner. The two results can be far apart, and neither warns of the other.
   - The base is 0..60 by 0..40. From it hang panel 1 (60..100 by 0..40, limit 0) and panel 2 (0..60 by -60..0, radius 0.2, limit -180). From panel 1 hang panel 3 (60..100 by -24..0, radius 1.2, limit -12) and panel 4 (60..100 by 40..100, radius 1.2).
   - The folds are (0, 90, 2, 1), (1, 180, 3, 1), (2, 90, 4, 1), (3, 90, 5, 1) and (3, 180, 6, n).
   - With n = 1 the last fold arrives, and pushes crease 0 flat. With n = 5 it's stopped at 126, and crease 0 stays at 89.5.
4. **Should a cover be stopped by a hem whose glue set just before it was pressed flat?** A bond may stretch by 1/4 for a fold, but it doesn't give at all to a push. So pace matters here beyond what README.md says.
   - The board is 3 thick, and the panels run from y = 0 to 50. The base is 0..100, a hem 100..120 with limit 180, and a cover -98..0 with radius 1.5. A joint of 1 tick joins the fronts at 102..118 and 82..98.
   - The folds are (0, 150, 0, 1) and (1, 180, 1, n). With n = 300 it closes. With n = 1000 the hem bonds at 178.6, and the cover is reported as a collision at 179.6.
5. **Is three minutes too long for finely drawn flaps that are pushed?** I rounded two corners of each of the shipping case's flaps to a radius of 30, and closed it by pushing. It took 3 s with 64 corners to a flap, 23 s with 180 and 169 s with 500, all ending at the same angles to 0.001 degrees. README.md gives only the first of those times.

## 2027-01-08, at 855e162

I found four bugs: two wrong answers, and two runs that take minutes. I found no panic, no hang and no false collision. The code hasn't changed since the review above, so its bug and its questions are still open.

### What I tried
All of it was through Rust callers that aren't committed, on a release build.

- Orders of folds: trays with lids, tucks and corner tabs, the shipping case's stages in all 24 orders, and folds that are cut into pieces.
- Stacks of flaps that have creases of their own, or were bent and flattened first.
- 4,302 nets of random convex solids, on three boards and from various bases. The 2,522 that closed matched their solids to 0.00001, and separate geometry confirmed the first stop of each of the other 1,780.
- 3,000 tubes that were glued flat and opened out, with springs and push limits, from every base. All bonded and opened.
- 12,000 random designs, each run again from another base, mirrored 3 million from the origin, and turned over with a later start. Only the base changed a stop or moved an angle by a degree, and only with loose creases.
- The shipping case with rounded flaps and long holds, and scaled down to thin board and rounded.
- Eight threads at once, a folding passed between threads, 8,000 runs for leaks, and 100,000 foldings alive together. All were fine. A thread with 64 KB of stack gets an error, and one with 512 KB works.

Below, folds are (crease, to, start, ticks), and panel n hangs from crease n - 1. In bugs 1 and 2 the board is 0.4 thick, the panels run from y = 0 to 50, and the base runs from x = 0 to 100.

### Bug 1: a lid that's closed before its flap isn't reported as the wrong order
**Input.** Wall 1 (100..140) hangs from the base, and lid 2 (140..245, radius 0.4) from that. Wall 3 (-40..0) hangs from the base, and flap 4 (-60..-40) from that. The folds are (0, 90, 0, 10), (2, 90, 0, 10), (3, 90, 20, 10) and (1, 90, 10, 10). So the lid comes down on a flap that's still upright.

**Right answer.** A wrong order between folds 3 and 2. Swap their starts and the tray closes, with the lid on the flap. NOTES.md says "Two folds are in the wrong order if their panels collide, and wouldn't the other way round", and SPEC.md asks for flaps closed in the wrong order.

**What it did.** It gave a plain `Collision`: "fold 3 stopped at 72.0 degrees in tick 19: panel 2 would pass through panel 4". That's what a design gets that fits in no order. If the flap starts at 14 or 18, the lid is told to come before fold 0, which raises its own wall, and the flap's fold still isn't named. A lid that's closed before its tuck is bent also gets a `Collision`, if the tuck lands on the front wall.

### Bug 2: a lid's lip is reported as under the flap that it lies on
**Input.** Wall 1 (100..140) hangs from the base, lid 2 (140..200, radius 0.4) from that, and lip 3 (200..220, spring-back 8) from the lid. Wall 4 (-40..0) hangs from the base, and flap 5 (-110..-40) from that. The lip is bent back and flattened by (2, -90, 0, 5) and (2, 0, 5, 5), which leaves it at -8. Then come (0, 90, 20, 10), (3, 90, 20, 10), (4, 90, 30, 10) and (1, 90, 40, 10), so the flap closes first and the lid over it.

**Right answer.** Panels 2 and 3 are both the upper of panel 5, as they are with no spring-back. The lip is outside the flap and came down on it, and `Stacking` says that the upper is "the outer of two flaps".

**What it did.** It listed 2 on 5, but 5 on 3, with no warning. So one lid is both over and under one flap, though the faces are right. A lip that's folded to just -1 does the same, and numbering the flap before the lid gives the right answer. NOTES.md's tie-break by number doesn't excuse it: if the inner flap also has a tip that rests at -0.2, that tip is called the upper in either numbering.

### Bug 3: a wait in which nothing moves takes minutes, if a rounded flap leans on another
**Input.** Take the shipping case, and round two corners of each flap to a radius of 30, with 180 corners to a flap. Fold it by `plan(&STAGES, 1120)`, but give the two short flaps a hold of 30, so that they lean on the long ones from tick 121.

**Right answer.** A few seconds. No angle changes from tick 122 to 1120, and with the short flaps held the same run takes 2.9 s. README.md gives 3 s for these flaps, and says that a million ticks of leaning take about a minute.

**What it did.** It took 107 s, which is over a day for a million ticks. With 64 corners it took 13 s, against 0.3 s.

### Bug 4: a plan of many short folds takes minutes once it's blocked
**Input.** A fold has one speed, so an editor that eases a motion has to send it in pieces. Fold the shipping case with its long flaps first, in stages of n ticks. Give each crease n folds of one tick, of which fold i goes to 90 (3u² - 2u³) for u = i / n. The last of each holds until tick 4n + 40.

**Right answer.** Seconds at most. In the good order, n = 1,500 takes 0.2 s, and README.md's list of slow cases has nothing like this.

**What it did.** It took 7 s for n = 300, 92 s for 1,000 and 234 s for 1,500.

### For the owner to decide
1. **Should a flap that closes in two folds still be told of its wrong order?** A swap is only tried as far as the stopped fold's own target. Close the shipping case's long flaps first, and fold the short ones to 45 and then to 90, in 15 ticks each. The first obstruction is then a plain `Collision`, where one fold to 90 gives `WrongOrder`.
2. **Should the choice of base decide whether a push gets through?** Nearness is counted from the panel that's met, and the base decides which that is. It changed a stop or an angle in about 1 in 30 of the random designs with loose creases.
   - The board is 0.4 thick, and panel 0 is 0..60 by 0..40. Each of these hangs from the one before: (0, 0), (0, 40), (-40, 34), (-40, 2) with radius 0.4; (-40, 34), (0, 40), (-7, 64), (-38, 60) with radius 0.2 and limit 0; and (-7, 64), (0, 40), (17, 47), (10, 68) with radius 0.4 and limit 180.
   - The folds are (0, 90, 5, 30), (1, 180, 0, 1) and (2, 90, 2, 3). From base 0, the first is stopped at 21. From base 3 it arrives. Other paces agree.
3. **Is the tolerance wide enough for an editor that rounds to 0.01?** Scale the shipping case by 1/5, to board of 0.6, turn the sheet and round it. It's stopped at 80 of the 360 whole-degree turns, and at 140 when scaled to board of 0.4. I didn't measure those overlaps. On 0.4, rounding to 0.001 never stopped it. README.md doesn't warn of this.
4. **Is 40 s too long for eight panels that wedge?** One of the random designs with loose creases took that for 25 ticks, and 0.3 s from another base. README.md says "seconds".
