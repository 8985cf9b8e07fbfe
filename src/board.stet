// The board's thickness, and the tolerances that follow from it.

import vectors { vec2 }
import ./design { Point }
import ./polygon { Polygon }

pub type Board { pub readonly thickness: F64 }

// The range allows any sensible unit, and keeps squares of lengths far from a float's limits.
pub fn Board.of(thickness: F64) -> Board? {
  if 1e-9 <= thickness <= 1e9 { Board { thickness } } else { none }
}

// Lengths that differ by no more than this are the same, and panels that overlap by it only touch.
pub fn Board.tolerance(self) -> F64 { @limit(0.025) }

// The widest gap that glue can bridge.
pub fn Board.glue_film(self) -> F64 { @limit(0.25) }

// The widest gap between stacked panels. No other panel could fit in it.
pub fn Board.stacking_gap(self) -> F64 { @limit(0.75) }

// A design may be drawn exactly at a limit. Without the allowance for rounding, it would fall on
// either side by where it lay on the sheet, and from one tick to the next as it was carried about.
fn Board.limit(self, share: F64) -> F64 { @thickness * share + @rounding() }

// More than rounding can add to a length.
pub fn Board.rounding(self) -> F64 { @thickness * 1e-6 }

// Beyond this range, rounding errors could grow to rival the tolerance. A NaN is out of range.
pub fn Board.is_in_range(self, length: F64) -> Bool { length.abs() <= @thickness * 1e7 }

pub fn Board.can_hold(self, outline: [Point]) -> Bool {
  outline.all(point => @is_in_range(point.x) and @is_in_range(point.y))
}

// Returns none unless the outline is convex.
pub fn Board.polygon(self, outline: [Point]) -> Polygon? {
  Polygon.of(outline.map(point => vec2(point.x, point.y)), @tolerance())
}
