// Ways to plan, run and read a folding, which the tests of several topics use.

import ../carton { Folding }
import ../src/design { Design, Fold, degree }
import ../src/report { Cause }

pub type Pace = u32 where 1 <= it <= 40
pub type TenthsOfADegree = Int where 1 <= it <= 400

pub fn fold(crease: Size, degrees: Int, start: u32 = 0, ticks: u32 = 10, hold: u32 = 0) -> Fold {
  Fold { crease, to: degrees * degree, start, ticks, hold }
}

pub fn finished(design: Design, folds: [Fold]) -> Folding {
  var folding = Folding.new(design, folds)
  folding.finish()
  folding
}

pub fn after_tick(tick: Int, design: Design, folds: [Fold]) -> Folding {
  var folding = Folding.new(design, folds)
  while folding.tick() < tick { folding.step() }
  folding
}

pub fn first_cause(design: Design, folds: [Fold]) -> Cause? {
  finished(design, folds).report().first_obstruction()?.cause
}

// Each crease's angle in degrees.
pub fn degrees_of(folding: Folding) -> List<F64> {
  folding.crease_angles().map(angle => F64(angle) / 1e6)
}

// Each stacking as (upper, lower).
pub fn stacks_of(folding: Folding) -> List<(Size, Size)> {
  folding.stackings().map(each => (each.upper, each.lower))
}

// Each obstruction as its fold, its tick, its angle in degrees and its two panels.
pub fn stops_of(folding: Folding) -> List<(Size, Int, F64, Size, Size)> {
  folding.report().obstructions.map(stop => {
    (panel, blocker) = match stop.cause {
      :collision(a, b) | :wrong_order(a, b, _) | :too_soon(a, b, _) => (a, b)
      :glued(_) => panic("no bond is torn")
    }

    (stop.fold, stop.tick, F64(stop.angle) / 1e6, panel, blocker)
  })
}

// Each push as its crease, its fold, its first tick and the angle in degrees that it began from.
pub fn pushes_of(folding: Folding) -> List<(Size, Size, Int, F64)> {
  folding.report().pushes.map(push => (push.crease, push.fold, push.tick, F64(push.from) / 1e6))
}
