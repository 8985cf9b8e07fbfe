// Crease 0 turns from 10 to 90 and back to 50, crease 1 keeps still at 7, and crease 2 has no
// course.
fn sample() -> List<Course> {
  folds: List<Fold> = [
    Fold { crease: 0, to: 90, start: 1, ticks: 2, hold: 1 },
    Fold { crease: 0, to: 50, start: 4, ticks: 4 },
  ]
  [Course { crease: 0, from: 10, folds }, Course { crease: 1, from: 7 }]
}

test "each fold of a course begins where the last one ended" {
  (tick, angle) = each((0, 10), (1, 10), (2, 50), (3, 90), (4, 90), (5, 80), (8, 50), (9, 50))
  expect angles_at(sample(), [1, 2, 3], tick) == [Angle(angle), 7, 3]
}

test "the corners are where folds begin and arrive, from a given tick on" {
  expect corners(sample(), 0) == [0, 1, 3, 4, 8]
  expect corners(sample(), 3) == [3, 4, 8]
  expect corners(sample(), 9) == [9]
}
