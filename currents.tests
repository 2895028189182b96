import ./plans { phase_indexes }

test "loads add up on their own phases" {
  totals = Currents.on(0, 5.0) + Currents.on(2, 3.0) + Currents.on(0, 1.0)
  expect totals.phases == [6.0, 0.0, 3.0] and totals.gap() == 6.0
  expect totals.has_room(each(phase_indexes), 1.0, Currents { phases: [7.0, 1.0, 4.0] })
  expect not totals.has_room(2, 1.0, Currents { phases: [9.0, 9.0, 3.0] })
}

test "phases are ordered by their loads, and then by their numbers" {
  totals = Currents { phases: [F64(each(0..3)), F64(each(0..3)), F64(each(0..3))] }
  expect totals.lightest_first().list() == phase_indexes.sorted_by(index => totals.phases[index])
}
