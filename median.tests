test "the median is the middle time, in whatever order they came" {
  expect of([]) is none
  expect of([7]) == 7
  expect of([30, 10, 20]) == 20
  expect of([5, 5, 9]) == 5
}

test "of two times in the middle, the median is the later" { expect of([40, 10, 30, 20]) == 30 }

test "a minority of wild times doesn't move the median" {
  expect of([10, Int.max_value(), 20, Int.min_value(), 30]) == 20
}

test "a time at the median is too early, and the next isn't" {
  expect not_passed_by([30, 10, 20], 19) == 20
  expect not_passed_by([30, 10, 20], 20) == 20
  expect not_passed_by([30, 10, 20], 21) is none
  expect not_passed_by([], Int.min_value()) is none
}
