// Folds a flat carton design crease by crease, and reports what goes wrong on the way.

import ./src/collision
import ./src/design { Angle, Design, DesignError, Fold }
import ./src/motion
import ./src/plan { Plan }
import ./src/report { Cause, Obstruction, Pose, Report }
import ./src/sheet { Sheet }

// A carton that's being folded.
pub type Folding {
  sheet: Sheet,
  plan: Plan,
  angles: List<Angle>,
  ticks_done: Int = 0,
  obstructions: List<Obstruction> = [],
}

// Checks a design and its folds, and lays the carton flat at tick 0.
export fn Folding.new(design: Design, folds: [Fold]) -> Folding fails DesignError {
  sheet = Sheet.new(design)
  if collision.overlap_when_flat(sheet) is some((a, b)) { fail :panels_overlap(a, b) }

  Folding {
    sheet,
    plan: Plan.new(folds, design.creases.size),
    angles: List<Angle>.filled(design.creases.size, 0),
  }
}

// Runs one tick.
export fn Folding.step(edit self) {
  @ticks_done += 1
  @turn_folds()
}

fn Folding.turn_folds(edit self) {
  wanted = @plan.advance(@ticks_done, @angles)
  moved = motion.step(@sheet, @angles, wanted)
  for stop in moved.stops {
    fold = @plan.holder(stop.crease, @ticks_done) else panic("only a fold was turning a crease")
    cause: Cause = :collision(stop.panel, stop.blocker)
    @obstructions.push(Obstruction { fold, tick: @ticks_done, angle: @angles[stop.crease], cause })
    @plan.stop(fold)
  }

  @angles = moved.angles
}

// Whether further ticks would change nothing.
export fn Folding.is_finished(self) -> Bool { @ticks_done >= @plan.end }

// Runs ticks until it's finished.
export fn Folding.finish(edit self) {
  while not @is_finished() { @step() }
}

// How many ticks have run.
export fn Folding.tick(self) -> Int { @ticks_done }

// The angle of each crease.
export fn Folding.crease_angles(self) -> List<Angle> { @angles }

// Where each panel is.
export fn Folding.poses(self) -> List<Pose> {
  @sheet.place(@angles).map(placement => Pose { columns: placement.to_mat4().columns })
}

// What has happened so far.
export fn Folding.report(self) -> Report { Report { obstructions: @obstructions } }
