// Counts how long a joint's patches have touched. A tick counts if they touch at both its start and
// its end, and weren't pushed apart in between. So it takes n + 1 observations to make n ticks.

import ./design { TickCount }

// How the patches end a tick. They're `rejoined` if they touch, but a push had left them apart.
pub type Touch = apart | touching | rejoined

pub type Cure {
  pub readonly needed: TickCount,
  pub readonly bonded_at: Int? = none,
  // How many observations in a row have found the same unbroken touch, now and at most.
  streak: Size = 0,
  longest_streak: Size = 0,
  // How they ended each tick, from tick 1.
  pub readonly touches: ProofOnly<List<Touch>> = proof_only([]),
}
  // It's bonded exactly if the patches have at some time touched for the full count, unbroken.
  claim (@bonded_at is not none) == has_lasted(@touches, @needed)
  // It bonded in the first tick that completed the count.
  claim if @bonded_at is some(tick) { first_lasted(@touches, @needed, tick) }
  claim @streak == 0 or lasted(@touches, @streak - 1, @touches.size)
  claim not lasted(@touches, @streak, @touches.size)
  claim @longest_streak == 0 or has_lasted(@touches, @longest_streak - 1)
  claim not has_lasted(@touches, @longest_streak)

// Whether there was an unbroken touch through this many ticks, of which `last` was the last.
pub spec fn lasted(touches: [Touch], ticks: Int, last: Int) -> Bool {
  0 <= ticks < last <= touches.size
    and touches[last - ticks - 1] != :apart
    and every i in last - ticks..last { touches[i] == :touching }
}

pub spec fn has_lasted(touches: [Touch], ticks: Int) -> Bool {
  any last in 0..=touches.size { lasted(touches, ticks, last) }
}

pub spec fn first_lasted(touches: [Touch], ticks: Int, last: Int) -> Bool {
  lasted(touches, ticks, last) and every earlier in 0..last { not lasted(touches, ticks, earlier) }
}

pub fn Cure.new(needed: TickCount) -> Cure {
  claim result.needed == needed and result.touches.is_empty()

  Cure { needed }
}

// Call this at the end of every tick.
pub fn Cure.observe(edit self, touch: Touch, tick: Int) {
  proved require tick == @touches.size + 1

  claim @touches == old @touches + [touch] and @needed == old @needed
  claim if old @bonded_at is not none { @bonded_at == old @bonded_at }

  @touches = proof_only(@touches + [touch])
  @streak = match touch {
    :apart => 0
    :touching => @streak + 1
    :rejoined => 1
  }

  @longest_streak = max(@longest_streak, @streak)
  if @bonded_at is none and @streak > @needed { @bonded_at = tick }
}

// Whether it hasn't bonded, and has its full count of ticks still to go.
pub spec fn Cure.has_no_count(self) -> Bool { @bonded_at is none and @streak <= 1 }

// Whether it will bond if nothing moves.
pub fn Cure.is_under_way(self) -> Bool { @bonded_at is none and @streak > 0 }

// The longest unbroken touch, in ticks, or none if the patches never touched.
pub fn Cure.longest_touch(self) -> Size? {
  claim (result is none) == @touches.all(touch => touch == :apart)
  claim if result is some(ticks) {
    has_lasted(@touches, ticks) and not has_lasted(@touches, ticks + 1)
  }

  Size.of(@longest_streak - 1)
}
