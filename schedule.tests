test "each half-life ahead doubles the difficulty, and each behind halves it" {
  expect wanted(1000, 0, 3600) == 1000
  expect wanted(1000, 3600, 3600) == 2000
  expect wanted(1000, 20 * 3600, 3600) == 1000 << 20
  expect wanted(1000, -2 * 3600, 3600) == 250
}

test "part of a half-life gives part of a doubling" {
  expect wanted(1000, 1800, 3600) == 1414
  expect wanted(1000, -1800, 3600) == 707
}

test "a small difficulty is rounded to the nearest, so a moment's lag doesn't lower it" {
  expect wanted(2, -1, 3600) == 2
  expect wanted(3, -3600, 3600) == 2
}

// These were worked out apart from this package, in exact fractions. Histories depend on them.
test wanted {
  1_000_000_000_000, 1, 3600       => 1_000_198_364_258
  1_000_000_000_000, -1, 3600      => 999_801_635_742
  1_000_000_000_000, 12_345, 3600  => 10_770_629_882_813
  1_000_000_000_000, -98_765, 3600 => 5512
  1, 440, 7                        => 8_354_669_889_981_513_728
  Int.max_value(), -447, 7         => 1
}

test "the most extreme leads are beyond every difficulty" {
  half_life = each(1, Int.max_value())
  expect wanted(each(1, Int.max_value()), i128.max_value(), half_life) > Int.max_value()
  expect wanted(Int.max_value(), i128.min_value(), half_life) == 0
}

test "every fraction of a doubling is within 0.013% of the true power" {
  initial = 1 << 40
  for lead in -one..=one {
    exact = F64(initial) * 2.0.pow(F64(lead) / F64(one))
    expect (F64(Int(wanted(initial, lead, one))) / exact - 1.0).abs() < 0.00013
  }
}
