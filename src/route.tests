test "angles partway are rounded to the nearest unit or toward the start, whichever way they turn" {
  (from, to): (List<Angle>, List<Angle>) = ([0, 0, 7], [10, -10, 7])
  partway = Partway { from, to, time: 0.99 }
  expect partway.angles(:nearest) == [10, -10, 7]
  expect partway.angles(:toward_start) == [9, -9, 7]
}
