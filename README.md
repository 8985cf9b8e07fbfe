# carton

A library for Rust that folds a flat carton design crease by crease, and reports collisions, missed glue tabs and flaps closed in the wrong order. You supply convex panels, creases, the board's thickness, glue patches and timed folds. It returns poses, stacked flaps, bonded joints, pushed flaps and the first obstruction.

## Using it

Build the crate, and add `stet_carton = { path = "dist/rust" }` to your dependencies:

    stet build --lib rust carton.stet -o dist/rust

Use `release` in place of `build` for a crate that you ship. This folds a springy flap flat, and holds it until its glue sets:

```rust
use stet_carton::*;

fn main() -> Result<(), Box<dyn std::error::Error>> {
    let strip = |left, right| {
        [(left, 0.0), (right, 0.0), (right, 50.0), (left, 50.0)].map(|(x, y)| Point { x, y }).to_vec()
    };
    let patch = |panel, outline| Patch { panel, face: Face::Front, outline };
    let design = Design {
        thickness: 0.5,
        panels: vec![Panel { outline: strip(0.0, 80.0) }, Panel { outline: strip(80.0, 100.0) }],
        creases: vec![Crease { spring_back: 15 * DEGREE, ..Crease::with_defaults((0, 1)) }],
        joints: vec![Joint { tab: patch(1, strip(85.0, 95.0)), landing: patch(0, strip(65.0, 75.0)), ticks: 20 }],
        base: 0,
    };
    let folds = [Fold { crease: 0, to: 180 * DEGREE, start: 0, ticks: 30, hold: 20 }];

    let mut folding = Folding::new(&design, &folds)?;
    folding.finish()?;

    let report = folding.report()?;
    assert_eq!(report.first_obstruction()?, None);
    assert_eq!(report.bonded, [BondedJoint { joint: 0, tick: 50 }]);
    Ok(())
}
```

hosts/rust/ is a small caller that folds a shipping case by two good plans, one of which closes it by pushing, and two bad ones:

    cargo run --release --manifest-path hosts/rust/Cargo.toml

| Call | What it does |
|-|-|
| `Folding::new` | Checks the design and its folds. A `DesignError` names the part at fault |
| `step`, `finish`, `is_finished`, `tick` | Run one tick, or all of them until the folds are over, the springs have settled and the glue has set |
| `poses`, `crease_angles` | A 4 by 4 matrix for each panel, from the flat sheet to the carton, and each crease's angle |
| `poses_at`, `crease_angles_at` | The same, at a moment from 0 to 1 of the latest tick |
| `stackings` | Which panel lies on which, and by which faces |
| `report` | Bonded joints, missed joints, pushed creases, and each stopped fold with its cause: `Collision`, `WrongOrder`, `TooSoon` or `Glued` |

src/design.stet and src/report.stet describe every field, and so does `cargo doc`.

## Folds in the wrong order

A stopped fold is in the wrong order if another order would have cleared its two panels. `WrongOrder` names a fold that it should come before, and `TooSoon` one that it should wait for:

    fold 3 stopped at 72.0 degrees in tick 19: panel 4 blocks panel 2, unless this fold comes after fold 2

To follow that advice, leave the fold unturned until the other has arrived, and then turn it alone. Only the two panels are judged, without springs or pushes, so check either kind of advice by running the new plan.

- **Advice can go round in a circle.** Each of two folds may be told to come before the other, though changing a third would work.
- **An order is only tried as far as the stopped fold's own target.** So a flap that closes in two folds may get a plain `Collision`, where one fold would get a `WrongOrder`.

## Showing a tick in slow motion

A viewer can draw as many frames of a tick as it likes, in any order, and the folding isn't changed by it:

```rust
const FRAMES: u32 = 20;

draw(&folding.poses()?);
while !folding.is_finished()? {
    folding.step()?;
    for frame in 1..=FRAMES {
        draw(&folding.poses_at(f64::from(frame) / f64::from(FRAMES))?);
    }
}
```

Moment 0 is exactly what the tick began with, and moment 1 is exactly the present. Any number outside that range, or a NaN, is refused with a `BadMoment`, and the folding can go on. Stacks and the report go by whole ticks.

In between, the carton follows the route that was searched for collisions. The folds turn together at an even speed, and a loose flap moves once it's met, quickly if that's nearly end on. Then the springs move. So in a tick that has both, the folds arrive early and the springs start late. They share the tick by how far they turn.

## Loose flaps

Give a crease a `push_limit`, and a fold may push it toward that angle whenever no fold or bond holds it. So a plan needn't hold a dust flap down until its lid arrives:

```rust
design.creases[flap].push_limit = Some(90 * DEGREE);
```

The flap gives only while it's pressed, and only as far as it has to. It pushes other loose flaps in turn, and a tip that slides over a loose crease doesn't bend it if another can give. If it's pressed away from its limit, is met end on, or runs out of room, the fold is stopped as by any other panel.

A push isn't an obstruction. Each crease that has had one is in `report.pushes`, whose entries print like this:

    crease 5 was pushed from 82.0 to 90.0 degrees, first by fold 6 in tick 105

A push that parts a joint's patches starts its count again, even if the tab springs back in the same tick. Glue is only looked at when a tick ends and, if it pushed a crease between the joint's panels, once its folds and pushes are done. So a tab that lifts and comes back at any other time within one tick keeps its count.

Pushing has these limits:

- **Pace can decide a close call.** A corner that's caught by between 1/40 and 1/20 of the thickness may jam at one pace and get by at another, with results that are far apart and no warning. A flap that's met nearly end on swings a long way for a tolerance.
- **A bond doesn't give to a push at all.** So a slow cover can be stopped by a hem whose glue set just before it was pressed flat.
- **The base can decide whether a push gets through,** since it decides which of several loose creases goes first.

## Which flap is on top

The upper of two stacked panels is the one that's folded toward the other, and never one that the other hangs from. A crease within 30 degrees of flat counts as flat, so a lip is on the same side as its lid. If there are only such slight bends between two panels, each panel's are added up and count as one fold.

## Drawing for thick board

Panels are solid, so a design needs the allowances that real board does. Each crease hinges on the inside of its bend.

- **A flap that closes over another needs room.** Draw its crease one thickness higher, or give the crease a `radius` of one thickness. To fold flat over another layer, the radius is half a thickness.
- **A radius also carries the flap inward** by that much, so shorten it, and leave a slot beside the flap under it.
- **Lengths can be in any unit,** since every tolerance is a share of the thickness.
- **Thin board needs finer rounding.** On board of 0.6 or less, corners that are rounded to 0.01 can stop a close-fitting design at some turns of the sheet, so round them to 0.001.

| Share of the thickness | Meaning |
|-|-|
| 1/40 | Edges this close all along the part that they share are the same, and panels that overlap by no more only touch. A blocked spring ends this close to what's in its way, and a pushed flap to what pushes it |
| 1/20 | Panels never overlap by more, even partway through a tick |
| 1/4 | The widest gap that glue bridges, and how far a bond may stretch |
| 1/2 | A push whose line passes this close to a crease's axis meets its flap end on |
| 3/4 | The widest gap at which two panels become stacked |

A springy flap that's let go rises until it meets something, at any `spring_rate`. So a cover only keeps it on its glue if it leaves no more room than glue bridges.

## Speed

A moment costs about what `poses` does, which is a microsecond for the shipping case. Folding that case takes about 10 ms in all, or 50 ms if it's closed by pushing. These take longer:

- **Finely drawn curves.** Its flaps take 0.3 s with 64 corners each, 3 s with 180 and 20 s with 500. There's no gain in drawing a curve closer than 1/40 of the thickness.
- **Long chains of creases that all turn at once.** A concertina takes 0.3 s with 100 panels and 2 s with 200. A chain of 100 that's told to coil through itself many times in one tick takes half a minute.
- **Pushing.** The case with 64 corners to a flap takes 3 s to close by pushing, 23 s with 180 and three minutes with 500. A lid takes 1 s to press 30 flaps flat, and 6 s for 100. One flap takes 0.3 s if it's 20,000 thicknesses long, and 5 s at 4 million. Loose flaps that wedge each other can take seconds for one fold, and one design of eight panels took 40 s.
- **Long waits.** Every tick is run, even if nothing moves. A million take 2 s, so `finish` would need hours for a `hold` of `u32::MAX`. While a spring leans on a panel, a million take about a minute, but if the flaps have 180 corners, just a thousand take two minutes.
- **Many short folds that are blocked.** Each one that's stopped has its own search for a better order, so the case with its long flaps first takes 5 s with 300 folds to a crease, and four minutes with 1,500.

## What's proved, and what isn't

The proofs cover what each tick does with the geometry's answers, whatever those are. So every rule below rests on these, which are only tested:

- **The geometry:** the search for collisions and torn bonds, whether two patches touch, whether two panels are stacked or unfolded, and which creases lie between two panels or are held by a bond.
- **Reading your design:** the checks on it, and the making of its panels, springs and patches.
- **Getting to the end:** that no call panics, and that `finish` ends, and not before the folds, springs and glue are done.

| Rule | Proved | Only tested |
|-|-|-|
| Poses | Nothing | That panels keep their shape, and stay on their creases |
| Collisions and tears | Every move that a fold, a push or a spring makes has passed the search, for all the panels and every bond. The search runs in every tick, and what's proved is that no move gets around it | That the search misses nothing, and where a bond holds its patches |
| Folds | A fold is at its target from when it's due until it lets go, unless it's reported as stopped. Once stopped, it leaves its crease as it was. No fold is stopped in a tick whose planned move passes the search. The formula for a fold's angle never overshoots | That a fold turns evenly from where its crease was, that what's found is really in the way, and which folds are stopped for it |
| Pushes | A crease is only pushed if it has a push limit, and no fold or bond holds it. It ends up between where it was and that limit. The report lists each pushed crease once, and no other. The entry gives its first tick, its angle before that tick, a fold that was under way then, and the angle of its latest push | That a flap gives when it can, only while it's pressed and only as far as it has to, at nearly any pace. Which crease goes first, that the listed fold is one that pushed it, the list's order within a tick, and that a stopped fold's pushes are undone |
| Obstructions | Each gives the tick that it happened in, a fold that had its crease then, and the angle that the crease kept. `Glued` names a joint that had already bonded. Later ticks don't change an obstruction, so the first stays the first | Which panels or which bonded joint it names, the order within a tick, and the finding of a wrong order, including that a wait really clears its panels |
| Glue | A joint bonds as soon as its patches have touched for its full count of ticks in a row, and no sooner. It stays bonded. The report gives that tick, or else lists the joint as missed, with its longest touch. A tick doesn't count if it pushes a crease between the two panels, and the patches are apart before the springs move. The count and the longest touch then start again | Nothing more |
| Stacks | Two stacked panels keep their order, unless a crease between them turns and they're found to be unfolded. After a tick that changes any angle, each pair that's found stacked is listed, and no other is added. None is listed twice, or both ways round | Which of the two is on top |
| Springs | A crease doesn't spring while a fold turns or holds it, or while a bond holds it. A spring goes toward its rest angle, never past it, and by no more than its rate in a tick | That the rest angle follows each fold and push. That a free spring takes its whole step or ends touching what's in its way, doesn't creep, and has no room left at the finish |
| Moments | Just the numbers from 0 to 1 are accepted, and asking changes nothing. Moment 0 gives the angles and poses from before the tick, and moment 1 the present ones. In between, each crease's angle stays within the range that it covers in that tick, and a stopped fold's doesn't change. Before the first tick, every angle is 0 | That the creases keep in step between 0 and 1, so that no panel is shown inside another. That they move evenly and without a jump, and that the poses there go with the angles |

Beside the examples in the .tests files, hosts/rust/tests/rules/ folds 14,000 random designs, less the quarter whose panels overlap when flat, and compares every tick with separate, plain geometry. They vary in thickness, base, outlines, patches and numbering, and 4,000 have push limits. Each rule is checked both ways: what's reported really happened, and what happened is reported. A wrong order's swap or wait is tried on its two panels, and carton.tests runs the new plan too, for a lid and a flap. The plain geometry samples moments of a step, so a brief graze can slip past it, and src/collision.tests has examples of those.

One in twenty of those designs is also checked at 33 moments of each tick, pushes and all. slow/moments.sh does that for all of them.

The plain geometry can't work out a push within a tick, or judge a stop that may have come after one. So the folds of 700 designs are taken one at a time, without springs or glue, and each that meets a loose flap is replayed over 300 ticks and checked in each. slow/replays.sh does that for 8,000 designs. Of its 5,246 replays, 10 are stopped at one pace and not the other, 26 end more than a degree apart, and one is stopped by a corner that could just have given. Which of several folds are blamed for a jam is only tested by examples.
