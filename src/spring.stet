// How a crease springs back. It bends elastically by up to `spring_back`, and any more is for good.

import ./design { Angle, Crease, SpringBack, SpringRate }

pub type Spring { spring_back: SpringBack, rate: SpringRate, rest: Angle = 0 }

pub fn Spring.new(crease: Crease) -> Spring {
  Spring { spring_back: crease.spring_back, rate: crease.spring_rate }
}

// A fold has put the crease at this angle, which drags its rest angle along if that's too far off.
pub fn Spring.bend_to(edit self, angle: Angle) {
  claim (@rest - angle).abs() == min((old @rest - angle).abs(), @spring_back)
  claim min(old @rest, angle) <= @rest <= max(old @rest, angle)

  @rest = @rest.clamp(angle - @spring_back, angle + @spring_back)
}

// The angle that a free crease reaches in one tick.
pub fn Spring.relax(self, angle: Angle) -> Angle {
  // It goes toward its rest at its own speed, and never past it, so it settles.
  claim min(angle, @rest) <= result <= max(angle, @rest)
  claim (result - angle).abs() == min((@rest - angle).abs(), @rate)

  @rest.clamp(angle - @rate, angle + @rate)
}
