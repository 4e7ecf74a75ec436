const gentle = Limits { max_step: Ratio { numerator: 5, denominator: 4 }, lowest: 4, highest: 1000 }

test "a step within the ratio is taken whole" {
  expect gentle.step(100, 125) == 125
  expect gentle.step(100, 100) == 100
  expect gentle.step(100, 80) == 80
}

test "a step beyond the ratio is rounded toward where it began" {
  expect gentle.step(103, i128.max_value()) == 128  // 128.75
  expect gentle.step(103, 0) == 83                  // 82.4
}

test "a step stops at the lowest and the highest difficulty" {
  expect gentle.step(4, 0) == 4
  expect gentle.step(999, 1200) == 1000
  expect Limits {}.step(Int.max_value(), i128.max_value()) == Int.max_value()
}

test "the lowest difficulty can be left and reached" {
  expect gentle.step(4, 100) == 5
  expect gentle.step(5, 0) == 4
  expect not gentle.max_step.can_raise(3)
}
