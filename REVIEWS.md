# Reviews

## 2027-01-08, at d35b455

I found one bug, which wrongly refuses a design. I found no panic, no hang and no fault in the moments.

### What I tried
All of it was through Rust callers that aren't committed.

- 1,200 boxes with loose dust flaps and tucks, at three paces. Without springs, pace never changed whether one closed.
- 30,000 random designs on board of 0.4, with panels up to about 560 thicknesses long, for panics and time. The slowest took about 20 s, and the rest under 5.
- 20,000 more, fast against slow, and at 500 moments of each of 3,529 ticks that push. No panel was shown inside another, and no flap swung with nothing against it.
- The project's own rules on new seeds, with panels eight times as large. Two of the 28 checks tripped. In the seed that I traced for each, the check had misread a correct run.
- The shipping case from each base, turned and rounded. Springy and loose concertinas and rolls, and a chain of 3,000 panels.
- Empty designs, numbers out of range, the largest tick counts and radius, and moments next to 0 and 1.

### Bug: panels that share part of an edge are refused once their corners are rounded
**Input.** The thickness is 0.4, with one crease between panels 0 and 1, and no folds.

    panel 0: (0, 0), (98.48, 17.36), (81.12, 115.85), (-17.36, 98.48)
    panel 1: (89.8, 66.61), (139.04, 75.29), (121.67, 173.77), (72.43, 165.09)

That's a square of 100, and a flap that shares half of one side and runs 50 past its corner. The sheet is turned by 10 degrees, and rounded to 0.01.

**Right answer.** It's accepted. Along all of the 50 that they share, the edges are within 0.005 of each other. README.md says that edges within 1/40 of the thickness, here 0.01, are the same.

**What it did.** `Folding::new` failed with "the panels of crease 0 don't share an edge", so the design can't be folded at all. It does so at 24 of the 360 whole-degree turns. With a flap 90 wide that shares 20, it does at 44, and at 4 even on board of 0.6, where no rounding to 0.01 can part two edges by 1/40. A flap that lies within the square's side is never refused.

### For the owner to decide
README.md or NOTES.md names each of these gaps, but each could hurt a user. Lengths are given as x by y, and folds as (crease, to, start, ticks). Panel n hangs from crease n - 1, and the board is 0.4 thick unless I say otherwise.

1. **Should glue bond though its tab was lifted partway through the count?** Rule 4 says "without a break", but only the ends of a tick are looked at, and a pushed flap can spring back within one. The viewer now shows that.
   - The base is 40..100 by 0..90. From it hang panel 1 (100..170 by 80..90, push limit 90, spring-back 30, rate 30), panel 2 (-40..40 by 60..90) and panel 3 (-100..40 by 0..50). Panel 4 (-90..-60 by 50..85) hangs from panel 3.
   - A joint of 5 ticks joins the backs of panel 1 (105..115 by 81..89) and panel 2 (-35..-25 by 81..89). The folds are (1, -180, 0, 1), (2, -180, 0, 1) and (3, -90, 3, 1).
   - Tick 4 lifts the tab by 24.3 degrees, as the report and the moments say. The joint still bonds in tick 6, as if it had never moved. If the last fold takes 4 ticks, it bonds in tick 10.
2. **Should a wrong order's advice be allowed to go round in a circle?**
   - Walls 0, 1 and 2 are each 60 by 50, in a row from x = 0. A lid (0..60 by 50..109, radius 0.4) hangs from wall 0, a tuck (1..59 by 109..124) from the lid, and a dust flap (62..118 by 50..75) from wall 1.
   - The folds are (0, 90, 0, 10), (1, 90, 0, 10), (4, 90, 10, 10), (3, 90, 10, 10) and (2, 90, 20, 30).
   - Fold 4 is stopped "unless this fold comes before fold 0". Start fold 0 at 50, and it's stopped "unless this fold comes before fold 4". Putting off fold 1 works, and so does bending the tuck to 100, but neither is suggested.
3. **Should a fold's pace be able to decide whether it's stopped?** NOTES.md says that a fast fold pushes as a slow one does, and README.md allows for a caught corner. The two results can be far apart, and neither warns of the other.
   - The base is 0..60 by 0..40. From it hang panel 1 (60..100 by 0..40, limit 0) and panel 2 (0..60 by -60..0, radius 0.2, limit -180). From panel 1 hang panel 3 (60..100 by -24..0, radius 1.2, limit -12) and panel 4 (60..100 by 40..100, radius 1.2).
   - The folds are (0, 90, 2, 1), (1, 180, 3, 1), (2, 90, 4, 1), (3, 90, 5, 1) and (3, 180, 6, n).
   - With n = 1 the last fold arrives, and pushes crease 0 flat. With n = 5 it's stopped at 126, and crease 0 stays at 89.5.
4. **Should a cover be stopped by a hem whose glue set just before it was pressed flat?** A bond may stretch by 1/4 for a fold, but it doesn't give at all to a push. So pace matters here beyond what README.md says.
   - The board is 3 thick, and the panels run from y = 0 to 50. The base is 0..100, a hem 100..120 with limit 180, and a cover -98..0 with radius 1.5. A joint of 1 tick joins the fronts at 102..118 and 82..98.
   - The folds are (0, 150, 0, 1) and (1, 180, 1, n). With n = 300 it closes. With n = 1000 the hem bonds at 178.6, and the cover is reported as a collision at 179.6.
5. **Is three minutes too long for finely drawn flaps that are pushed?** I rounded two corners of each of the shipping case's flaps to a radius of 30, and closed it by pushing. It took 3 s with 64 corners to a flap, 23 s with 180 and 169 s with 500, all ending at the same angles to 0.001 degrees. README.md gives only the first of those times.
