// The timed folds, and how far each has come.

import ./design { Angle, DesignError, Fold }

// A fold that has begun remembers the angle that its crease had then.
type Progress = waiting | began(Angle) | stopped(Angle)

pub type Plan {
  pub readonly folds: List<Fold>,
  progress: List<Progress>,
  // Each crease's folds, in order of time.
  by_crease: List<List<Size>>,
  // The last tick in which any fold has its crease.
  pub readonly end: Int,
}
  claim @progress.size == @folds.size
  claim is_index(@by_crease, @folds)
  claim every turns in @by_crease { is_in_turn(turns, @folds) }

// Whether each crease's list has all of that crease's folds, and no others.
spec fn is_index(by_crease: [List<Size>], folds: [Fold]) -> Bool {
  every index, fold in folds {
    fold.crease < by_crease.size and by_crease[fold.crease].has(index)
  }
    and every crease, turns in by_crease {
      every index in turns { index < folds.size and folds[index].crease == crease }
    }
}

// Whether each of these folds lets go before the later ones begin.
spec fn is_in_turn(turns: [Size], folds: [Fold]) -> Bool {
  every j, later in turns {
    later < folds.size and every i in 0..j {
      turns[i] < folds.size and release(folds[turns[i]]) <= folds[later].start
    }
  }
}

// Whether a fold is turning or holding its crease during this tick.
pub spec fn is_active(fold: Fold, tick: Int) -> Bool {
  fold.start < tick <= fold.start + fold.ticks + fold.hold
}

pub fn Plan.new(folds: [Fold], crease_count: Size) -> Plan fails DesignError {
  claim if succeeds { result.folds == folds }
  claim if succeeds {
    every index in 0..folds.size { not result.is_stopped(index) }
  }

  var by_crease = List.filled(crease_count, List<Size>())
  for index, fold in folds {
    if fold.crease >= crease_count { fail :unknown_crease(fold.crease) }
    by_crease[fold.crease].push(index)
  }

  for edit turns in by_crease {
    turns.sort_by(fold => folds[fold].start)
    for i in 1..turns.size {
      (earlier, later) = (turns[i - 1], turns[i])
      if folds[later].start < release(folds[earlier]) { fail :folds_overlap(earlier, later) }
    }
  }

  progress = List.filled(folds.size, Progress.waiting)
  Plan { folds, progress, by_crease, end: folds.map(release).max() else 0 }
}

// The last tick in which a fold has its crease.
fn release(fold: Fold) -> Int { arrival(fold) + fold.hold }

// The tick in which a fold is due to reach its target.
pub fn arrival(fold: Fold) -> Int { Int(fold.start) + fold.ticks }

pub spec fn Plan.is_holding(self, crease: Int, tick: Int) -> Bool {
  any fold in @folds { fold.crease == crease and is_active(fold, tick) }
}

pub spec fn Plan.is_stopped(self, fold: Int) -> Bool { @progress.get(fold) is some(:stopped(_)) }

// Whether a tick's move keeps to the plan: a stopped fold leaves its crease as it was, and any
// other has its crease at the target from when it's due until it lets go.
pub spec fn Plan.may_move(self, tick: Int, from: [Angle], to: [Angle]) -> Bool {
  from.size == to.size and every index, fold in @folds {
    if is_active(fold, tick) and fold.crease < to.size {
      if @is_stopped(index) {
        to[fold.crease] == from[fold.crease]
      } else {
        tick < fold.start + fold.ticks or to[fold.crease] == fold.to
      }
    }
  }
}

// The fold that turns or holds a crease during this tick.
pub fn Plan.holder(self, crease: Size, tick: Int) -> Size? {
  claim if result is some(index) { index < @folds.size }
  claim every index, fold in @folds {
    (result == index) == (fold.crease == crease and is_active(fold, tick))
  }

  turns = @by_crease[crease]
  fold = try turns.get(turns.partition_point(turn => @folds[turn].start < tick) - 1)
  if tick <= release(@folds[fold]) { fold } else { none }
}

// Begins the folds that are due, and returns the angles that the folds ask for by the end of this
// tick. A crease that no fold turns keeps its angle.
pub fn Plan.advance(edit self, tick: Int, angles: [Angle]) -> List<Angle> {
  claim result.size == angles.size and @folds == old @folds
  claim every crease, angle in angles { @is_holding(crease, tick) or result[crease] == angle }
  claim every index in 0..@folds.size { @is_stopped(index) == (old self).is_stopped(index) }
  claim @may_move(tick, angles, result)

  var wanted = copy angles
  for crease, angle in angles {
    index = @holder(crease, tick) else continue
    fold = @folds[index]
    if @progress[index] is :waiting { @progress[index] = :began(angle) }
    if @progress[index] is :began(from) {
      wanted[crease] = angle_after(fold, from, tick - fold.start)
    }
  }

  wanted
}

// A stopped fold never turns again, but it holds its crease for as long as it would have.
pub fn Plan.stop(edit self, fold: Size) {
  claim @folds == old @folds
  claim every index in 0..@folds.size {
    @is_stopped(index) == (index == fold or (old self).is_stopped(index))
  }

  @progress[fold] = :stopped(@start_angle(fold))
}

// The folds of a crease that have begun, in order of time.
pub fn Plan.begun(self, crease: Size) -> List<Size> {
  @by_crease[crease].filter(fold => @progress[fold] is not :waiting)
}

// Whether a fold reached its target before this tick. One that has been stopped never does.
pub fn Plan.has_arrived(self, fold: Size, tick: Int) -> Bool {
  arrival(@folds[fold]) < tick and @progress[fold] is not :stopped(_)
}

// The folds of a crease that are due to arrive after this tick, in order of time.
pub fn Plan.due_after(self, crease: Size, tick: Int) -> List<Size> {
  @by_crease[crease].filter(fold => arrival(@folds[fold]) > tick)
}

pub fn Plan.start_angle(self, fold: Size) -> Angle {
  match @progress[fold] {
    :began(angle) | :stopped(angle) => angle
    :waiting => panic("the fold has begun")
  }
}

// Where a fold that began at `from` has its crease after this many ticks.
pub fn angle_after(fold: Fold, from: Angle, elapsed: Size) -> Angle {
  // A fold never overshoots, and it arrives exactly and on time.
  claim min(from, fold.to) <= result <= max(from, fold.to)
  claim if elapsed >= fold.ticks { result == fold.to }
  claim never panics

  if elapsed >= fold.ticks { fold.to } else { from + (fold.to - from) * elapsed / fold.ticks }
}
