// Counts how long a joint's patches have touched. A tick counts if they touch at both its start and
// its end, so it takes n + 1 observations in a row to make n ticks.

import ./design { TickCount }

pub type Cure {
  pub readonly needed: TickCount,
  pub readonly bonded_at: Int? = none,
  // How many observations in a row have found a touch, now and at most.
  streak: Size = 0,
  longest_streak: Size = 0,
  touches: ProofOnly<List<Bool>> = proof_only([]),
}
  // It's bonded exactly if the patches have at some time touched for the full count, unbroken.
  claim (@bonded_at is not none) == any first in 0..@touches.size - @needed {
    every i in first..=first + @needed { @touches[i] }
  }
  claim @streak <= @touches.size
  claim every i in @touches.size - @streak..@touches.size { @touches[i] }
  claim @streak == @touches.size or not @touches[@touches.size - @streak - 1]

pub fn Cure.new(needed: TickCount) -> Cure {
  claim result.needed == needed and result.touches.is_empty()

  Cure { needed }
}

// Call this at the end of every tick.
pub fn Cure.observe(edit self, is_touching: Bool, tick: Int) {
  claim @touches == old @touches + [is_touching] and @needed == old @needed
  claim if old @bonded_at is not none { @bonded_at == old @bonded_at }

  @touches = proof_only(@touches + [is_touching])
  @streak = if is_touching { @streak + 1 } else { 0 }
  @longest_streak = max(@longest_streak, @streak)
  if @bonded_at is none and @streak > @needed { @bonded_at = tick }
}

// Whether it will bond if nothing moves.
pub fn Cure.is_under_way(self) -> Bool { @bonded_at is none and @streak > 0 }

// The longest unbroken touch, in ticks, or none if the patches never touched.
pub fn Cure.longest_touch(self) -> Size? { Size.of(@longest_streak - 1) }
