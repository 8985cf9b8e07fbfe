fn angles_by_tick(folds: [Fold], ticks: Int) -> List<Angle> {
  var plan = Plan.new(folds, 1), angle: Angle = 0, seen = List<Angle>()
  for tick in 1..=ticks {
    angle = plan.advance(tick, [angle])[0]
    seen.push(angle)
  }

  seen
}

test "folds turn evenly from where the crease is, in order of time" {
  folds = [
    Fold { crease: 0, to: -10, start: 5, ticks: 2 },
    Fold { crease: 0, to: 90, start: 1, ticks: 3 },
  ]
  expect angles_by_tick(folds, 8) == [0, 30, 60, 90, 90, 40, -10, -10]
}

test "a fold has its crease while it turns and while it holds" {
  plan = Plan.new([Fold { crease: 0, to: 90, start: 1, ticks: 2, hold: 1 }], 1)
  expect [1, 2, 3, 4, 5].map(tick => plan.holder(0, tick)) == [none, 0, 0, 0, none]
  expect plan.end == 4
}

test "two folds can't have one crease at once" {
  first = Fold { crease: 0, to: 90, start: 0, ticks: 2, hold: 3 }
  expect Plan.new([Fold { ..first, start: 4 }, first], 1) fails :folds_overlap(1, 0)
  expect Plan.new([first, first], 1) fails :folds_overlap(0, 1)
  expect Plan.new([first, Fold { ..first, start: 5 }], 1) succeeds
  expect Plan.new([first, Fold { ..first, crease: 1 }], 2) succeeds
}

expect Plan.new([Fold { crease: 1, to: 0, start: 0, ticks: 1 }], 1) fails :unknown_crease(1)
