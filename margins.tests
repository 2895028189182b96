test "the margin is a millionth, rounded down, until that's a milliampere" {
  (least, margin) = each(
    (0, 0),
    (999_999, 0),
    (1_000_000, 1),
    (999_999_999_999, 999_999),
    (1_000_001_000_000, 1_000_000),
  )
  expect margin_for(least) == margin and float_margin_for(F64(least)) == F64(margin)
}

expect float_margin_for(1e25) == 1e6
