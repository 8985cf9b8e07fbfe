# Notes

## Rules that must always hold
1. A panel keeps its shape, and stays attached along its creases.
2. No panel passes through another, whether a fold, a push or a spring moves it, however fast, and at whatever moment of a tick it's shown.
3. A fold stops at its last clear step, and only if something is really in its way. I'm told which fold was stopped first, and by what.
4. Glue bonds only after facing patches have touched for the full count of ticks, without a break, and never counts a tick whose pushes left its patches apart. Every joint that doesn't bond is reported.
5. A bond never comes apart.
6. Stacked flaps keep their order until one is unfolded.
7. A crease springs back only when neither a fold nor glue holds it.
8. When the folding is finished, every crease that no glue holds is at its rest angle, or has something touching it that's in its way.
9. A crease is pushed only while it's loose and pressed toward its limit, and never past that limit. Every crease that's pushed is reported.
10. Asking for a moment changes nothing: every later angle, stack and report is as it would have been.
11. Each tick's moment 0 is the same as the moment 1 of the tick before, and nothing jumps between one moment and the next.
12. When I'm told that a fold should come after another, waiting really does clear those two panels. That's about a wait that's judged with each crease that has come to rest where it is at the stop, whether a spring or another fold's push left it there.

## Other rules
### Designs
- The thickness has to be from 1e-9 to 1e9, and coordinates and radii within 1e7 thicknesses, so that rounding stays far below the tolerances.
- The part of an edge that two panels share has to be longer than 1/40 of the thickness, or it's only a corner. Either edge may run on past it, however far.
- Creases that form a ring on the flat sheet are refused, as in a webbed corner. Rings that glue closes are fine.
- A length or a tilt that's exactly at a limit, here or in README.md, is within it. Rounding never decides, so carrying two panels together doesn't break their touch or their stack.

### Folds
- A step is one tick, and a fold takes its whole step or none. A stopped fold never resumes, and holds its crease until it would have let go. Other folds carry on, and a later fold may turn that crease again.
- Only panels collide. The curved board in a bend, and the machine's table and tools, aren't modeled.
- If several folds bring two panels together, those that would collide by themselves are stopped. If none would, each that the others would collide without is spared, slowest first, and the rest are stopped. The same goes for tearing a bond, and for which springs are blocked. Panels that pushing would part don't count as colliding. Folds that squeeze a flap between them are judged together, so two that do both stop.

### Advice about the order of folds
- "Before" names the most recent fold that could be put off to clear the two panels. That fold, and those that have followed it on its crease, wait until the other unfinished folds have run to their targets. Creases at rest stay where they are.
- "After" names a fold between the two panels. It has to be due to arrive after the stopped fold starts, and needn't have begun. The first to arrive that's enough is named, and on a tie the lowest number.
- During that wait, each fold that's still due runs as planned, even if it was stopped, and what the stopped fold pushed is back where it was.
- If both would do, "before" is given, unless it names a fold that carries the stopped fold's crease.

### Pushes
- When a fold brings two panels together, a loose crease between them gives way, on either side. A fast fold pushes as a slow one does, but for README.md's close calls, and whatever the spring rate. A spring never pushes.
- There's no friction, so any push toward its limit turns a flap, unless it's met end on. For a flap 90 long on board of 0.4, that's within 0.13 degrees. At a corner, the line of the push is the shortest way out once the panels overlap by 1/40 of the thickness.
- If several loose creases could make room, the one nearest the panel that the fold met goes first. Nearness is counted in creases, so on the fold's side the crease at the carried tip goes last, though it may be the nearest in space. The next goes when one is at its limit, is blocked or wedged, or makes no more room by turning.
- A crease goes last, however near, if the push lands on the crease itself and its line passes through the bend.
- A flap doesn't give to a collision that's cleared by a push which two other panels need anyway.
- If pushing can't clear a fold's whole step, all that only that fold would have pushed in the tick stays where it was. The obstruction names the panel that the fold carries and the one that it met, even if the jam is farther on.

### Springs
- A crease that's let go undoes up to `spring_back` of its last bend, so one that's unfolded doesn't stay quite flat. A push bends a crease as a fold does, so it springs back as soon as there's room, even in the same tick.
- A spring that's blocked isn't an obstruction. If it already touches what's in its way, it stays exactly where it is until there's room again. It doesn't stop a fold that takes that panel away, or that carries both together.
- A touch that a spring doesn't press on isn't in its way. So a wall springs up to its neighbor, though the two already touch at a corner of the floor.
- After a tick's folds and pushes, the springs whose steps fit move first, and then the blocked ones. Those that are blocked by the same two panels share the room by the sizes of their steps, and then each takes any that's left.
- Glue and stacks go by where a flap really is, whether it was pushed there or its spring was blocked there.

### Glue
- Only the two patches of one joint bond. They touch if they overlap at all, are within 5 degrees of parallel, and glue can bridge the whole overlap. A tick counts if they touch at its start and its end, so a `hold` of n ticks sets a glue of n ticks.
- A bond holds just where its two patches overlapped, and its stretch is measured there.
- A bond stops every crease between its two panels from springing. Folds may still turn those creases together, as when a tube that was glued flat is opened out, but the plan has to turn each of them.

### Stacks
- Two panels become stacked when they come close within 30 degrees of parallel. They're unfolded when they tilt past that or stop overlapping, or when a fold or a push widens the gap between them beyond what a stack allows. Springing a little apart isn't unfolding, and nor is being pressed back.
- If one of two stacked panels hangs from the other, it's the upper. So the base never is, even as a box's outer flap, and the faces tell the editor which side a flap lies on. If two were both folded toward each other, or both away, the one with the higher number is called the upper.

### Moments
- Each move in a tick gets a share of it by the largest turn in that move, and one that's alone gets the whole tick. Within their share, the folds keep an even speed to within a few millionths of a degree, even while they push. A single spring turns evenly to where it ends the tick, even if it's blocked there.
- A moment's angles are rounded to the nearest millionth of a degree. Its poses aren't rounded, since that could take one very long panel into another.
