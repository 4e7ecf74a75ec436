fn window_of(samples: [(Difficulty, u64)], size: WindowSize) -> Window {
  var window = Window.of([])
  for (difficulty, gap) in samples { window.slide(Sample { difficulty, gap }, size) }
  window
}

test "events at twice the pace want twice the difficulty" {
  expect window_of([(1000, 30), (1000, 30)], 3).wanted(60) == 2000
}

test "a newer event counts for more in a window" {
  expect window_of([(1000, 30), (1000, 90)], 3).wanted(60) == 857   // 3000 * 60 / 210
  expect window_of([(1000, 90), (1000, 30)], 3).wanted(60) == 1200  // 3000 * 60 / 150
}

test "an event that has left the window counts for nothing" {
  expect window_of([(7, 99_999), (1000, 90), (1000, 30)], 2).wanted(60) == 1200
}

test "events that took no time want as much as there is" {
  expect window_of([(1, 0), (1, 0)], 2).wanted(60) == Int.max_value()
}

test "a window is still exact with the largest numbers" {
  most = Int.max_value()
  expect window_of(List.filled(500, (Difficulty(most), u64(most))), 144).wanted(most) == most
}
