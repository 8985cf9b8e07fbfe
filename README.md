# carton

A carton that looks right when it's flat may be impossible to fold in the planned order. This library finds that out before any board is cut. You call it from Rust with a flat design and a plan of timed folds, and it folds the carton one tick at a time. It tells you where each panel is, which flaps lie on which, which glue joints bonded, and which folds were stopped and why. It draws nothing, so the artwork and the viewer stay in your editor.

## Folding a carton

A design is a set of convex panels, the creases that join them, the board's thickness, and any glue joints. Each joint is a pair of patches that have to touch for some number of ticks. A plan is a list of folds, each of which turns one crease to an angle. Panels, creases, joints and folds are all named by their places in their lists, counting from 0.

To try it, run these commands in this folder. They build the library as a Rust crate, and start a program that depends on it:

```sh
stet build --lib rust carton.stet -o dist/rust
cargo new tmp/sleeve
cargo add --manifest-path tmp/sleeve/Cargo.toml --path dist/rust
```

Replace tmp/sleeve/src/main.rs with this program. It folds a sleeve whose lid is glued down on a flap, first with the lid too early, and then with the lid last.

```rust
use stet_carton::*;

/// A rectangle on the flat sheet, from y = 0 to 50.
fn strip(left: f64, right: f64) -> Vec<Point> {
    let corners = [(left, 0.0), (right, 0.0), (right, 50.0), (left, 50.0)];
    corners.map(|(x, y)| Point { x, y }).to_vec()
}

fn main() -> Result<(), Box<dyn std::error::Error>> {
    let design = Design {
        thickness: 0.4,
        panels: vec![
            Panel { outline: strip(0.0, 100.0) },   // 0 is the floor.
            Panel { outline: strip(100.0, 140.0) }, // 1 is the right wall.
            Panel { outline: strip(140.0, 240.0) }, // 2 is the lid.
            Panel { outline: strip(-40.0, 0.0) },   // 3 is the left wall.
            Panel { outline: strip(-60.0, -40.0) }, // 4 is the flap.
        ],
        creases: vec![
            Crease::with_defaults((0, 1)),
            // The lid bends wide enough to close over the flap.
            Crease { radius: 0.4, ..Crease::with_defaults((1, 2)) },
            Crease::with_defaults((0, 3)),
            Crease::with_defaults((3, 4)),
        ],
        joints: vec![Joint {
            tab: Patch { panel: 2, face: Face::Front, outline: strip(225.0, 235.0) },
            landing: Patch { panel: 4, face: Face::Back, outline: strip(-55.0, -45.0) },
            ticks: 5,
        }],
        base: 0, // The floor is held still.
    };

    for lid_start in [10, 30] {
        // Folds 0 and 1 raise the walls, fold 2 bends the flap, and fold 3 closes the lid.
        let square = |crease, start| Fold { crease, to: 90 * DEGREE, start, ticks: 10, hold: 0 };
        let folds = [square(0, 0), square(2, 0), square(3, 20), square(1, lid_start)];
        let mut folding = Folding::new(&design, &folds)?;
        folding.finish()?;

        println!("If the lid starts after {lid_start} ticks:");
        let report = folding.report()?;
        if let Some(obstruction) = report.first_obstruction()? {
            println!("  {obstruction}");
        }
        for missed in &report.missed {
            println!("  {missed}");
        }
        for bonded in &report.bonded {
            println!("  joint {} bonded in tick {}", bonded.joint, bonded.tick);
        }
        for stacking in folding.stackings()? {
            println!("  panel {} lies on panel {}", stacking.upper, stacking.lower);
        }
    }
    Ok(())
}
```

Then run it:

```sh
cargo run --quiet --manifest-path tmp/sleeve/Cargo.toml
```

It prints this:

```text
If the lid starts after 10 ticks:
  fold 3 stopped at 81.0 degrees in tick 20: panel 4 blocks panel 2, unless this fold comes after fold 2
  the patches of joint 0 never touched
If the lid starts after 30 ticks:
  joint 0 bonded in tick 45
  panel 2 lies on panel 4
```

`Folding::new` checks the design and its folds, and fails with a `DesignError` that names any part that's at fault. `finish` runs ticks until the folds are over, the springs have settled and the glue has set. A viewer can instead call `step` until `is_finished`, and `tick` says how many ticks have run. At any time, `poses` gives a 4 by 4 matrix for each panel, which takes it from the flat sheet to the carton. `crease_angles` gives each crease's angle, and `stackings` says which panel lies on which, and by which faces.

src/design.stet and src/report.stet describe every field, and so does `cargo doc`. For a crate that you ship, use `stet release` in place of `stet build`.

hosts/rust/ has a larger example. It folds a shipping case by two good plans, one of which closes it by pushing, and by two bad ones:

    cargo run --release --manifest-path hosts/rust/Cargo.toml

## Reading the report

A plan has worked if the finished folding's report has no obstructions and no missed joints.

`obstructions` lists the folds that were stopped, earliest first. Start with `first_obstruction`, since it may have caused the others. Each gives the fold, the tick, the angle that it stopped at, and one of four causes:

- `Collision` means that a panel which the fold carries would have passed through another.
- `WrongOrder` is a collision whose two panels would have cleared each other if the fold had come before the one that it names.
- `TooSoon` is a collision whose two panels would have cleared each other if the fold had waited for the one that it names. To follow that advice, leave the fold unturned until the other has arrived, and then turn it alone, as the example's second plan does.
- `Glued` means that the fold would have torn a joint that had bonded.

`bonded` lists the joints that have bonded, each with its tick. `missed` lists all the others, each with the most ticks in a row that its patches touched for, if they ever met.

`pushes` lists the loose flaps that a fold has pushed out of its way, which isn't an obstruction. A flap is only loose if you give its crease a push limit, as "Loose flaps" explains below.

## What's proved, and what's only tested

The proofs cover what each tick does with the answers that it gets from the geometry, whatever those are. They rest on three things that are only tested:

- The geometry is only tested. It searches for collisions and torn bonds, and it decides whether two patches touch, whether two panels are stacked or unfolded, and which creases lie between two panels or are held by a bond.
- The reading of your design is only tested. That covers the checks on it, and the making of its panels, springs and patches.
- It's only tested that no call panics, and that `finish` ends, and not before the folds, springs and glue are done.

Each paragraph below gives what is proved of one rule, given those three, and then what is only tested.

**Poses.** It's only tested that panels keep their shape and stay on their creases.

**Collisions and tears.** It's proved that every move that a fold, a push or a spring makes has passed the search, for all the panels and every bond. The search runs in every tick, so what's proved is that no move gets around it. It's only tested that the search misses nothing, and that a bond holds its patches in the right place.

**Folds.** It's proved that a fold is at its target from when it's due until it lets go, unless it's reported as stopped. Once it's stopped, it leaves its crease as it was. No fold is stopped in a tick whose planned move passes the search, and the formula for a fold's angle never overshoots. It's only tested that a fold turns evenly from where its crease was, that what's found is really in the way, and that the right folds are stopped for it.

**Obstructions.** It's proved that each gives the tick that it happened in, a fold that had its crease then, and the angle that the crease kept. `Glued` names a joint that had already bonded. Later ticks don't change an obstruction, so the first stays the first. It's only tested that an obstruction names the right panels or joint, and that those of one tick are in order. All advice about the order of folds is only tested too, including that a wait really clears its panels.

**Glue.** It's proved that a joint bonds as soon as its patches have touched for its full count of ticks in a row, and no sooner, and that it stays bonded. The report gives that tick, or else lists the joint as missed, with its longest touch. A tick doesn't count if it pushes a crease between the two panels and the patches are apart before the springs move. The count then starts again, and the longest touch doesn't run through that tick.

**Stacks.** It's proved that two stacked panels keep their order, unless a crease between them turns and they're found to be unfolded. After a tick that changes any angle, each pair that's found stacked is listed, and no other is added. No pair is listed twice, or both ways round. It's only tested that the right one of the two is on top.

**Springs.** It's proved that a crease doesn't spring while a fold turns or holds it, or while a bond holds it. A spring goes toward its rest angle, never past it, and by no more than its rate in a tick. It's only tested that the rest angle follows each fold and push. It's also only tested that a free spring takes its whole step or ends touching what's in its way, doesn't creep, and has no room left at the finish.

**Pushes.** It's proved that a crease is only pushed if it has a push limit and no fold or bond holds it, and that it ends up between where it was and that limit. The report lists each pushed crease once, and no other. The entry gives its first tick, its angle before that tick, a fold that was under way then, and the angle of its latest push. It's only tested that a flap gives when it can, only while it's pressed and only as far as it has to, at nearly any pace. It's also only tested that the right crease goes first, that the listed fold is one that pushed it, that the entries of one tick are in order, and that a stopped fold's pushes are undone.

**Moments within a tick.** It's proved that just the numbers from 0 to 1 are accepted, and that asking changes nothing. Moment 0 gives the angles and poses from before the tick, and moment 1 gives the present ones. In between, each crease's angle stays within the range that it covers in that tick, and a stopped fold's doesn't change. Before the first tick, every angle is 0. It's only tested that the creases keep in step between 0 and 1, so that no panel is shown inside another. It's also only tested that they move evenly and without a jump, and that the poses there go with the angles.

## Limits and finer points

### Drawing for thick board

Panels are solid, so a design needs the allowances that real board does. Each crease hinges on the inside of its bend.

- **A flap that closes over another needs room.** Draw its crease one thickness higher, or give the crease a `radius` of one thickness. To fold flat over another layer, the radius is half a thickness.
- **A radius also carries the flap inward** by that much, so shorten it, and leave a slot beside the flap under it.
- **Lengths can be in any unit,** since every tolerance is a share of the thickness.
- **Thin board needs finer rounding.** On board of 0.6 or less, corners that are rounded to 0.01 can stop a close-fitting design at some turns of the sheet, so round them to 0.001.

| Share of the thickness | Meaning |
|-|-|
| 1/40 | Edges this close all along the part that they share are the same, and panels that overlap by no more only touch. A blocked spring ends this close to what's in its way, and a pushed flap to what pushes it |
| 1/20 | Panels never overlap by more, even partway through a tick |
| 1/4 | The widest gap that glue bridges, and how far a bond may stretch |
| 1/2 | A push whose line passes this close to a crease's axis meets its flap end on |
| 3/4 | The widest gap at which two panels become stacked |

A springy flap that's let go rises until it meets something, at any `spring_rate`. So a cover only keeps it on its glue if it leaves no more room than glue bridges.

### Advice about the order of folds

Advice is judged on just the two panels that collided, with no further springing or pushing. The library works out the order for itself, and doesn't run the whole plan again. So the order that it suggests may still meet an obstruction, and you should check either kind by running the new plan.

- **A wait is judged with each crease that has come to rest where it is at the stop,** whether a spring or another fold's push left it there. In a real wait, that crease may be somewhere else at the time. For the same reason, a fold isn't told to wait for a flap that has arrived and sprung back into its way, and gets a plain `Collision`.
- **Advice can go round in a circle.** Each of two folds may be told to come before the other, though changing a third would work.
- **An order is only tried as far as the stopped fold's own target.** So a flap that closes in two folds may get a plain `Collision`, where one fold would get a `WrongOrder`.

### Loose flaps

Give a crease a `push_limit`, and a fold may push it toward that angle whenever no fold or bond holds it. So a plan needn't hold a dust flap down until its lid arrives:

```rust
design.creases[flap].push_limit = Some(90 * DEGREE);
```

The flap gives only while it's pressed, and only as far as it has to. It pushes other loose flaps in turn, and a tip that slides over a loose crease doesn't bend it if another can give. If it's pressed away from its limit, is met end on, or runs out of room, the fold is stopped as by any other panel.

Each crease that has been pushed is in `report.pushes` once, in order of first tick and then of crease. Its entry gives its angle before that tick, and its angle after its latest push, before it sprang back. It prints like this:

    crease 5 was pushed from 82.0 to 90.0 degrees, first by fold 6 in tick 105

A push that parts a joint's patches starts its count again, even if the tab springs back in the same tick. Glue is only looked at when a tick ends and, if it pushed a crease between the joint's panels, once its folds and pushes are done. So a tab that lifts and comes back at any other time within one tick keeps its count.

Pushing has these limits:

- **Pace can decide a close call.** A corner that's caught by between 1/40 and 1/20 of the thickness may jam at one pace and get by at another, with results that are far apart and no warning. A flap that's met nearly end on swings a long way for a tolerance.
- **A bond doesn't give to a push at all.** So a slow cover can be stopped by a hem whose glue set just before it was pressed flat.
- **The base can decide whether a push gets through,** since it decides which of several loose creases goes first.

### Which flap is on top

The upper of two stacked panels is the one that's folded toward the other, and never one that the other hangs from. A crease within 30 degrees of flat counts as flat, so a lip is on the same side as its lid. If there are only such slight bends between two panels, each panel's are added up and count as one fold.

### Showing a tick in slow motion

`poses_at` and `crease_angles_at` take a moment of the latest tick, from 0 to 1. A viewer can draw as many frames of a tick as it likes, in any order, and the folding isn't changed by it:

```rust
const FRAMES: u32 = 20;

draw(&folding.poses()?);
while !folding.is_finished()? {
    folding.step()?;
    for frame in 1..=FRAMES {
        draw(&folding.poses_at(f64::from(frame) / f64::from(FRAMES))?);
    }
}
```

Moment 0 is exactly what the tick began with, and moment 1 is exactly the present. Any number outside that range, or a NaN, is refused with a `BadMoment`, and the folding can go on. Stacks and the report go by whole ticks.

In between, the carton follows the route that was searched for collisions. The folds turn together at an even speed, and a loose flap moves once it's met, quickly if that's nearly end on. Then the springs move. So in a tick that has both, the folds arrive early and the springs start late. They share the tick by how far they turn.

### Speed

A moment costs about what `poses` does, however much was pushed in its tick, and that's a microsecond for the shipping case. Folding that case takes about 10 ms in all, or 50 ms if it's closed by pushing. These take longer:

- **Finely drawn curves.** Its flaps take 0.3 s with 64 corners each, 3 s with 180 and 20 s with 500. There's no gain in drawing a curve closer than 1/40 of the thickness.
- **Long chains of creases that all turn at once.** A concertina takes 0.3 s with 100 panels and 2 s with 200. A chain of 100 that's told to coil through itself many times in one tick takes half a minute.
- **Pushing.** The case with 64 corners to a flap takes 3 s to close by pushing, 23 s with 180 and three minutes with 500. A lid takes 1 s to press 30 flaps flat, and 6 s for 100. One flap takes 0.3 s if it's 20,000 thicknesses long, and 5 s at 4 million. Loose flaps that wedge each other can take seconds for one fold, and one design of eight panels took 40 s.
- **Long waits.** Every tick is run, even if nothing moves. A million take 2 s, so `finish` would need hours for a `hold` of `u32::MAX`. While a spring leans on a panel, a million take about a minute, but if the flaps have 180 corners, just a thousand take two minutes.
- **Many short folds that are blocked.** Each one that's stopped has its own search for a better order, so the case with its long flaps first takes 5 s with 300 folds to a crease, and four minutes with 1,500.

### How far the tests go

The examples are in tests/, and in the .tests files in src/. Beside those, hosts/rust/tests/rules/ folds 14,000 random designs, less the quarter whose panels overlap when flat, and compares every tick with separate, plain geometry. They vary in thickness, base, outlines, patches and numbering, and 4,000 have push limits. Each rule is checked both ways: what's reported really happened, and what happened is reported. A wrong order's swap or wait is tried on its two panels, and tests/order.tests runs the new plan too, for a lid and a flap. The plain geometry samples moments of a step, so a brief graze can slip past it, and src/collision.tests has examples of those.

One in twenty of those designs is also checked at 33 moments of each tick, pushes and all. slow/moments.sh does that for all of them.

The plain geometry can't work out a push within a tick, or judge a stop that may have come after one. So the folds of 700 designs are taken one at a time, without springs or glue, and each that meets a loose flap is replayed over 300 ticks and checked in each. slow/replays.sh does that for 8,000 designs. Of its 5,246 replays, 10 are stopped at one pace and not the other, 26 end more than a degree apart, and one is stopped by a corner that could just have given. Which of several folds are blamed for a jam is only tested by examples.
