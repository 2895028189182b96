expect current_of_watts(2300, 230, 1) == 10
expect current_of_watts(1840, 230, 0.8) == 10
expect current_of_watts(0, 230, 0.8) == 0
expect current_of_volt_amperes(368, 230) == 1.6

test "a current is rounded down to the nanoampere" {
  expect current_of_watts(800, 120, 1) == 6.666_666_666
  expect current_of_volt_amperes(800, 120) == 6.666_666_666
}

test "a current that's too large to hold is none" {
  expect current_of_watts(9_000_000_000, 1, 1) == 9_000_000_000
  expect current_of_watts(9_000_000_000, 1, 0.9) is none
  expect current_of_volt_amperes(10, 0.000_000_001) is none
}
