// Folds a flat carton design crease by crease, and reports what goes wrong on the way.

import ./src/bond { Bond }
import ./src/collision
import ./src/cure
import ./src/design { Angle, BadMoment, Design, DesignError, Fold }
import ./src/glue { Seam }
import ./src/hinge { Placement }
import ./src/layers { Layers }
import ./src/lean
import ./src/motion { Move, Step }
import ./src/order { Blocked }
import ./src/plan { Plan, is_active }
import ./src/push { Loose, Press }
import ./src/push_log { PushLog }
import ./src/report { BondedJoint, MissedJoint, Obstruction, Pose, Push, Report, Stacking }
import ./src/route { Partway, end_of, is_between }
import ./src/sheet { Sheet }
import ./src/spring { Spring }
import ./src/timeline { Timeline }

// A carton that's being folded.
pub type Folding {
  sheet: Sheet,
  plan: Plan,
  angles: List<Angle>,
  springs: List<Spring>,
  // The creases that have a push limit.
  push_limits: Map<Size, Angle>,
  seams: List<Seam>,
  layers: Layers = Layers.new(),
  ticks_done: Int = 0,
  obstructions: List<Obstruction> = [],
  push_log: PushLog = PushLog.new(),
  // How the creases moved in the last tick.
  timeline: Timeline,
  // The angles partway through the last tick, after the folds moved and before the springs did.
  folded: ProofOnly<List<Angle>> = proof_only([]),
}
  // The last tick ends where the creases are now.
  claim @timeline.route.last() == @angles
  // There's a seam for each joint, in order, and it has counted every tick until it bonded.
  claim every joint, seam in @seams { seam.joint == joint and seam.is_up_to(@ticks_done) }
  // A fold is stopped exactly if an obstruction has been reported for it.
  claim every fold in 0..@plan.folds.size {
    @plan.is_stopped(fold) == @obstructions.any(obstruction => obstruction.fold == fold)
  }

// Checks a design and its folds, and lays the carton flat at tick 0.
export fn Folding.new(design: Design, folds: [Fold]) -> Folding fails DesignError {
  // It has the folds that it was given, and each joint needs the ticks that its design gives.
  claim if succeeds {
    result.ticks_done == 0
      and result.plan.folds == folds
      and result.seams.map(seam => seam.cure.needed) == design.joints.map(joint => joint.ticks)
  }

  claim if succeeds {
    result.push_log.pushes.is_empty() and every index, crease in design.creases {
      result.push_limits.get(index) == crease.push_limit
    }
  }

  // Until the first tick, there's only the flat sheet to show.
  claim if succeeds {
    result.timeline.route.size == 1 and result.angles.all(angle => angle == 0)
  }

  sheet = Sheet.new(design)
  if collision.overlap_when_flat(sheet) is some((a, b)) { fail :panels_overlap(a, b) }

  var push_limits = Map<Size, Angle>()
  for index, crease in design.creases {
    if crease.push_limit is some(limit) { push_limits[index] = limit }
  }

  angles = List<Angle>.filled(design.creases.size, 0)
  Folding {
    sheet,
    plan: Plan.new(folds, design.creases.size),
    angles,
    springs: design.creases.map(Spring.new),
    push_limits,
    seams: glue.seams(sheet, design.joints),
    timeline: Timeline.still(angles),
  }
}

// Runs one tick, in which the folds move and push, then free creases spring back, and then glue
// sets.
export fn Folding.step(edit self) {
  // The first obstruction stays the first, and a joint that has bonded stays bonded.
  claim @obstructions.size >= old @obstructions.size
  claim every i, obstruction in old @obstructions { @obstructions[i] == obstruction }
  claim @seams.size == old @seams.size
  claim every i, seam in old @seams {
    if seam.is_bonded() { identical(@seams[i], seam) }
  }

  // Each leg of the folds' route and of the springs' was found clear, and tore none of the bonds.
  claim is_cleared_route(@sheet, old @seams, old @angles, @timeline.route)
  claim @timeline.route.has(@folded) and @timeline.route.last() == @angles

  // A fold arrives on time unless it's stopped, and then it's reported with the angle that it
  // keeps.
  claim @plan.may_move(@ticks_done, old @angles, @angles)
  claim every i in old @obstructions.size..@obstructions.size {
    (old self).is_about(@obstructions[i], @ticks_done)
  }

  // A fold that has been stopped doesn't move at any point of the route.
  claim every index, fold in @plan.folds {
    if is_active(fold, @ticks_done) and @plan.is_stopped(index) {
      every angles in @timeline.route { angles.get(fold.crease) == (old @angles).get(fold.crease) }
    }
  }

  // No fold is stopped unless the move that the plan asked for wasn't clear.
  claim @obstructions.size == old @obstructions.size
    or any Plan.advance(_, _, _) returned wanted {
      not is_cleared(@sheet, old @seams, old @angles, wanted)
    }

  // Only a fold turns a crease that a fold or a bond holds. Any other is turned only by its spring,
  // or by a push toward its limit.
  claim @plan.folds == old @plan.folds and @angles.size == @folded.size == old @angles.size
  claim every crease, angle in @folded {
    (@plan.is_holding(crease, @ticks_done) or (old self).may_push(crease, angle))
      and if @plan.is_holding(crease, @ticks_done) or (old self).is_glued(crease) {
        @angles[crease] == angle
      }
  }

  // Every crease that's pushed is reported, and no other is.
  claim identical(@push_limits, old @push_limits)
  claim (old self).is_logged(@push_log, @folded, @ticks_done)

  // Each joint that hasn't bonded is observed just once, at the angles that the tick ends with.
  // Only a push can break its touch before then.
  claim @ticks_done == old @ticks_done + 1 and identical(@sheet, old @sheet)
  claim every i, seam in old @seams {
    @seams[i].is_after_observing(
      seam,
      @sheet.board,
      @sheet.place(@angles),
      (old self).is_pushed_apart(seam, @folded, @ticks_done),
    )
  }

  // Glue never counts a tick whose pushes left its patches apart.
  claim every i, seam in old @seams {
    if not seam.is_bonded() and (old self).is_pushed_apart(seam, @folded, @ticks_done) {
      @seams[i].cure.has_no_count()
    }
  }

  // Stacked pairs keep their order until they're unfolded, and new ones are listed as they meet.
  claim @layers.keeps_order_of(old @layers, @sheet, old @angles, @folded, @angles)
  claim if @angles == old @angles {
    @layers.stackings == old @layers.stackings
  } else {
    @layers.adds_touching_to(old @layers, @sheet, @angles)
  }

  tick = @ticks_done + 1

  // The folds move, and push.
  move = @turn_folds(tick)
  folded = end_of(move.route)
  @folded = proof_only(folded)
  pushed = @pushed_creases(folded, tick)
  @report_pushes(pushed, move.presses, folded, tick)

  // The springs follow them, which gives the angles that the tick ends with.
  springing = @spring_back(folded, tick)
  before = replace(edit @angles, end_of(springing))

  // Glue and stacks go by where that has left the panels.
  placements = @sheet.place(@angles)
  glue.observe(edit @seams, @sheet, pushed, folded, placements, tick)
  @layers.observe(@sheet, before, folded, @angles, placements)

  @timeline = Timeline.new(move, springing)
  @ticks_done = tick
}

// Whether nothing moves, or else the searches find no collision and no torn bond on the way.
spec fn is_cleared(sheet: Sheet, seams: [Seam], from: [Angle], to: [Angle]) -> Bool {
  to == from
    or (collision.first_hit(sheet, from, to) is none and every seam in seams {
      if seam.bond is some(bond) { bond.tear_time(sheet, from, to) is none }
    })
}

spec fn is_cleared_route(sheet: Sheet, seams: [Seam], from: [Angle], route: [List<Angle>]) -> Bool {
  route.size > 0
    and route[0] == from
    and every leg in 1..route.size { is_cleared(sheet, seams, route[leg - 1], route[leg]) }
}

// Whether a crease that no fold has may be pushed to this angle. It has to stay as it is, unless it
// has a push limit and no bond holds it, and then it may go toward that limit but not past it.
spec fn Folding.may_push(self, crease: Size, to: Angle) -> Bool {
  @angles.get(crease) is some(from)
    and (to == from
      or (@push_limits.get(crease) is some(limit)
        and not @is_glued(crease)
        and min(from, limit) <= to <= max(from, limit)))
}

// Whether the folds' move to these angles turns a crease that no fold has.
spec fn Folding.is_pushed(self, crease: Int, folded: [Angle], tick: Int) -> Bool {
  folded.get(crease) != @angles.get(crease) and not @plan.is_holding(crease, tick)
}

// Whether the folds' move to these angles pushes a crease between a joint's two panels, and ends
// with its patches apart.
spec fn Folding.is_pushed_apart(self, seam: Seam, folded: [Angle], tick: Int) -> Bool {
  any crease in seam.creases(@sheet) { @is_pushed(crease, folded, tick) }
    and not seam.is_touching(@sheet.board, @sheet.place(folded))
}

// Whether `log` is its own log once this tick's pushes have been added. An entry only changes by
// taking the angle of a later push. A new one gives this tick, a fold that's under way in it, and
// the angle that the crease had before.
spec fn Folding.is_logged(self, log: PushLog, folded: [Angle], tick: Int) -> Bool {
  earlier = @push_log.pushes
  every crease, angle in folded {
    if @is_pushed(crease, folded, tick) { log.lists(crease, angle) }
  }
    and log.pushes.size >= earlier.size
    and every i, push in log.pushes {
      if i < earlier.size {
        push == earlier[i]
          or (@is_pushed(push.crease, folded, tick) and push == Push { ..earlier[i], to: push.to })
      } else {
        @is_pushed(push.crease, folded, tick)
          and push.tick == tick
          and @angles.get(push.crease) == push.from
          and @plan.folds.get(push.fold) is some(fold)
          and is_active(fold, tick)
      }
    }
}

// Whether an obstruction gives this tick, a fold that's under way in it, and the angle of that
// fold's crease. Any joint that it blames has to be bonded.
spec fn Folding.is_about(self, obstruction: Obstruction, tick: Int) -> Bool {
  obstruction.tick == tick
    and @plan.folds.get(obstruction.fold) is some(fold)
    and is_active(fold, tick)
    and @angles.get(fold.crease) == obstruction.angle
    and if obstruction.cause is :glued(joint) {
      @seams.get(joint) is some(seam) and seam.bond is not none
    }
}

// Stops and reports the folds that are blocked, and returns the move that the others make, with the
// creases that they push.
fn Folding.turn_folds(edit self, tick: Int) -> Move {
  claim is_cleared_route(@sheet, @seams, @angles, result.route)
  claim @plan.folds == old @plan.folds
  claim result.route.last() is some(folded)
    and folded.size == @angles.size
    and every crease, angle in folded { @plan.is_holding(crease, tick) or @may_push(crease, angle) }
    and @plan.may_move(tick, @angles, folded)
  claim every angles in result.route {
    angles.size == @angles.size and every crease, angle in end_of(result.route) {
      if @plan.is_holding(crease, tick) and angle == @angles[crease] { angles[crease] == angle }
    }
  }

  claim (old @obstructions).is_prefix_of(@obstructions)
  claim every i in old @obstructions.size..@obstructions.size {
    (old self).is_about(@obstructions[i], tick)
  }

  wanted = @plan.advance(tick, @angles)
  Step { move, stops } = motion.step(@sheet, @bonds(), @loose(tick), @angles, wanted)
  for at, stop in stops {
    invariant every index, fold in @plan.folds {
      @plan.is_stopped(index)
        == ((old @plan).is_stopped(index)
          or (is_active(fold, tick) and stops[..at].any(done => done.crease == fold.crease)))
    }

    fold = @plan.holder(stop.crease, tick) else panic("only a fold was turning a crease")
    blocked = Blocked {
      fold,
      tick,
      sheet: @sheet,
      plan: @plan,
      push_log: @push_log,
      angles: @angles,
    }

    cause = blocked.explain(stop.cause)
    @obstructions.push(Obstruction { fold, tick, angle: @angles[stop.crease], cause })
    @plan.stop(fold)
  }

  move
}

// The creases that the folds' move to these angles turns, though no fold has them, in order.
fn Folding.pushed_creases(self, folded: [Angle], tick: Int) -> Set<Size> {
  require folded.size == @angles.size

  claim every crease: Size { result.has(crease) == @is_pushed(crease, folded, tick) }

  var pushed = Set<Size>()
  for crease, angle in folded {
    invariant every other: Size {
      pushed.has(other) == (other < crease and @is_pushed(other, folded, tick))
    }

    if angle != @angles[crease] and @plan.holder(crease, tick) is none { pushed.add(crease) }
  }

  pushed
}

fn Folding.report_pushes(
  edit self,
  pushed: Set<Size>,
  presses: [Press],
  folded: [Angle],
  tick: Int,
) {
  proved require every crease: Size { pushed.has(crease) == @is_pushed(crease, folded, tick) }

  claim (old self).is_logged(@push_log, folded, tick)

  for crease in pushed {
    invariant every done in pushed { _rest.has(done) or @push_log.lists(done, folded[done]) }

    press = presses.first_where(each => each.crease == crease) else panic("it has been pushed")
    fold = @plan.holder(press.pusher, tick) else panic("only folds push")
    @push_log.record(Push { crease, fold, tick, from: @angles[crease], to: folded[crease] })
  }
}

fn Folding.loose(self, tick: Int) -> Loose {
  @push_limits.filter((crease, _) => @is_free(crease, tick))
}

// Whether neither a fold nor a bond holds a crease in this tick.
fn Folding.is_free(self, crease: Size, tick: Int) -> Bool {
  @plan.holder(crease, tick) is none and not @is_glued(crease)
}

// Bends each spring as far as the folds and pushes have, and returns the route that they then take.
fn Folding.spring_back(edit self, folded: [Angle], tick: Int) -> List<List<Angle>> {
  for crease, angle in folded { @springs[crease].bend_to(angle) }
  @springs_route(folded, tick)
}

// The route by which the free creases spring back in a tick. One that's blocked goes as far as it
// can and leans on what's in its way, which isn't an obstruction.
fn Folding.springs_route(self, angles: [Angle], tick: Int) -> List<List<Angle>> {
  // A crease doesn't spring while a fold or glue holds it.
  claim every reached in result {
    reached.size == angles.size and every crease, angle in angles {
      if @plan.is_holding(crease, tick) or @is_glued(crease) { reached[crease] == angle }
    }
  }

  // One that does move takes its spring's step, or part of it.
  claim every reached in result {
    every crease, angle in angles {
      reached[crease] == angle
        or (@springs.get(crease) is some(spring)
          and min(angle, spring.relax(angle)) <= reached[crease] <= max(angle, spring.relax(angle)))
    }
  }

  claim is_cleared_route(@sheet, @seams, angles, result)

  wanted = List<Angle>.filled_by(angles.size, crease => {
    if @is_free(crease, tick) { @springs[crease].relax(angles[crease]) } else { angles[crease] }
  })

  lean.step(@sheet, @bonds(), angles, wanted)
}

fn Folding.bonds(self) -> List<Bond> { @seams.filter_map(seam => seam.bond) }

fn Folding.is_glued(self, crease: Size) -> Bool {
  @seams.any(seam => seam.bond is some(bond) and bond.ring.has(crease))
}

// Whether further ticks would change nothing.
export fn Folding.is_finished(self) -> Bool {
  @ticks_done >= @plan.end
    and not @seams.any(seam => seam.cure.is_under_way())
    and @springs_route(@angles, @ticks_done + 1).last() == @angles
}

// Runs ticks until it's finished.
export fn Folding.finish(edit self) {
  while not @is_finished() { @step() }
}

// How many ticks have run.
export fn Folding.tick(self) -> Int { @ticks_done }

// The angle of each crease.
export fn Folding.crease_angles(self) -> List<Angle> { @angles }

// The angle of each crease at a moment of the latest tick, from 0 at its start to 1 at its end.
export fn Folding.crease_angles_at(self, moment: F64) -> List<Angle> fails BadMoment {
  claim succeeds == (0.0 <= moment <= 1.0)
  claim if moment == 0.0 { succeeds and result == @timeline.route[0] }
  claim if moment == 1.0 { succeeds and result == @crease_angles() }

  // The angles are within one leg of the route, so a crease that keeps still is shown still.
  claim if succeeds {
    any index, corner in @timeline.route {
      result == corner
        or (@timeline.route.get(index + 1) is some(next) and is_between(corner, next, result))
    }
  }

  claim if succeeds {
    every crease, angle in @angles {
      if every angles in @timeline.route { angles.get(crease) == angle } {
        result.get(crease) == angle
      }
    }
  }

  @timeline.at(moment).angles(:nearest)
}

// Where each panel is.
export fn Folding.poses(self) -> List<Pose> { @sheet.place(@angles).map(pose) }

// Where each panel is at a moment of the latest tick, from 0 at its start to 1 at its end.
export fn Folding.poses_at(self, moment: F64) -> List<Pose> fails BadMoment {
  claim succeeds == (0.0 <= moment <= 1.0)
  claim if moment == 0.0 {
    succeeds and identical(result, @sheet.place(@timeline.route[0]).map(pose))
  }

  claim if moment == 1.0 { succeeds and identical(result, @poses()) }

  // Rounding the angles first could take the tip of a very long panel into another.
  Partway { from, to, time } = @timeline.at(moment)
  @sheet.place_partway(from, to, time).map(pose)
}

fn pose(placement: Placement) -> Pose { Pose { columns: placement.to_mat4().columns } }

// Which panels lie on which, in the order that they met.
export fn Folding.stackings(self) -> List<Stacking> { @layers.stackings }

// What has happened so far.
export fn Folding.report(self) -> Report {
  claim result.obstructions == @obstructions and result.pushes == @push_log.pushes

  // Every joint is reported, as bonded if it is and as missed if it isn't.
  claim result.bonded.size + result.missed.size == @seams.size
  claim every joint, seam in @seams {
    if seam.is_bonded() {
      result.bonded.any(bond => bond.joint == joint)
    } else {
      result.missed.any(miss => miss.joint == joint)
    }
  }

  // A bond's tick is the first that completed its count, and a missed joint never had such a tick.
  claim every bond in result.bonded {
    @seams.get(bond.joint) is some(seam)
      and cure.first_lasted(seam.cure.touches, seam.cure.needed, bond.tick)
      and bond.tick <= @ticks_done
  }

  claim every miss in result.missed {
    @seams.get(miss.joint) is some(seam)
      and not cure.has_lasted(seam.cure.touches, seam.cure.needed)
      and miss.longest_touch == seam.cure.longest_touch()
  }

  var bonded = List<BondedJoint>(), missed = List<MissedJoint>()
  for joint, seam in @seams {
    match seam.cure.bonded_at {
      some(tick) => bonded.push(BondedJoint { joint, tick })
      none => missed.push(MissedJoint { joint, longest_touch: seam.cure.longest_touch() })
    }
  }

  Report { obstructions: @obstructions, bonded, missed, pushes: @push_log.pushes }
}
