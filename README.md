# carton

A library for Rust that folds a flat carton design crease by crease, and reports collisions, missed glue tabs and flaps closed in the wrong order. You supply convex panels, creases, the board's thickness, glue patches and timed folds. It returns poses, stacked flaps, bonded joints and the first obstruction.

## Using it

Build the crate, and add `stet_carton = { path = "dist/rust" }` to your dependencies:

    stet build --lib rust carton.stet -o dist/rust

Use `release` in place of `build` for a crate that you ship. This folds a springy flap flat, and holds it until its glue sets:

```rust
use stet_carton::*;

fn main() -> Result<(), Box<dyn std::error::Error>> {
    let strip = |left, right| {
        [(left, 0.0), (right, 0.0), (right, 50.0), (left, 50.0)].map(|(x, y)| Point { x, y }).to_vec()
    };
    let patch = |panel, outline| Patch { panel, face: Face::Front, outline };
    let design = Design {
        thickness: 0.5,
        panels: vec![Panel { outline: strip(0.0, 80.0) }, Panel { outline: strip(80.0, 100.0) }],
        creases: vec![Crease { spring_back: 15 * DEGREE, ..Crease::with_defaults((0, 1)) }],
        joints: vec![Joint { tab: patch(1, strip(85.0, 95.0)), landing: patch(0, strip(65.0, 75.0)), ticks: 20 }],
        base: 0,
    };
    let folds = [Fold { crease: 0, to: 180 * DEGREE, start: 0, ticks: 30, hold: 20 }];

    let mut folding = Folding::new(&design, &folds)?;
    folding.finish()?;

    let report = folding.report()?;
    assert_eq!(report.first_obstruction()?, None);
    assert_eq!(report.bonded, [BondedJoint { joint: 0, tick: 50 }]);
    Ok(())
}
```

hosts/rust/ is a small caller that folds a shipping case by a good plan and two bad ones:

    cargo run --release --manifest-path hosts/rust/Cargo.toml

| Call | What it does |
|-|-|
| `Folding::new` | Checks the design and its folds. A `DesignError` names the part at fault |
| `step`, `finish`, `is_finished`, `tick` | Run one tick, or all of them until the folds are over, the springs have settled and the glue has set |
| `poses`, `crease_angles` | A 4 by 4 matrix for each panel, from the flat sheet to the carton, and each crease's angle |
| `stackings` | Which panel lies on which, and by which faces |
| `report` | Bonded joints, missed joints, and each stopped fold with its cause: `Collision`, `WrongOrder` or `Glued` |

src/design.stet and src/report.stet describe every field, and so does `cargo doc`.

## Drawing for thick board

Panels are solid, so a design needs the allowances that real board does. Each crease hinges on the inside of its bend.

- **A flap that closes over another needs room.** Draw its crease one thickness higher, or give the crease a `radius` of one thickness. To fold flat over another layer, the radius is half a thickness.
- **A radius also carries the flap inward** by that much, so shorten it, and leave a slot beside the flap under it.
- **Lengths can be in any unit,** since every tolerance is a share of the thickness.

| Share of the thickness | Meaning |
|-|-|
| 1/40 | Edges this close are the same, and panels that overlap by no more only touch |
| 1/20 | Panels never overlap by more, even partway through a tick |
| 1/4 | The widest gap that glue bridges, and how far a bond may stretch |
| 3/4 | The widest gap at which two panels become stacked |

The shipping case takes about 10 ms in all, or 0.2 s with rounded flaps of 68 corners each. A long chain of creases that all turn at once is the slow case: a concertina takes 30 ms with 30 panels, 4 s with 100 and a minute with 200.

## What's proved, and what isn't

Proved:
- A joint bonds exactly when its patches have been seen touching for the full count of ticks without a break. It then stays bonded. Every joint is reported as bonded or as missed.
- In each step, a crease either takes the whole step or is stopped where it was. If no collision or torn bond is found, nothing is stopped.
- The angle that's worked out for a fold never overshoots, and reaches the target exactly and on time.
- A crease doesn't spring while it's counted as held by a fold or by glue. A spring's step goes toward its rest angle, and never past it.
- A stacked pair keeps its order until it's found to be unfolded, and is never listed twice or both ways round.
- Later ticks don't change an obstruction that has been reported, so the first stays the first.

Checked on every step: creases move only after the search for collisions and torn bonds has passed that very step.

Only tested: all the geometry, and the code that feeds it to those rules. That covers poses, the search for collisions and tears, whether patches touch, which fold or bond holds a crease, which flap is on top or unfolded, the finding of a wrong order, and the checks on a design. Beside the examples in the .tests files, hosts/rust/tests/rules/ tries 8,000 random designs against separate, plain geometry.
