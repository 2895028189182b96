import ./helpers { devices_of, ids, ranked, tied }

test "a proposal that fits is followed, right up to the rating" {
  plan = assemble(devices_of([4, 10, 6, 1.5]), [10, 10, 10], [2, 0, 2, 1])
  expect plan.phases.map(phase => ids(phase.devices)) == [[1], [3], [0, 2]]
  expect plan.phases.map(phase => phase.current) == [10, 1.5, 10]
  expect plan.unplaced.is_empty()
}

test "a proposal that would trip a breaker is overruled" {
  plan = assemble(devices_of([6, 4.000_000_001, 11]), [10, 10, 10], [0, 0, 1])
  expect plan.phases.map(phase => ids(phase.devices)) == [[0], [1], []]
  expect ids(plan.unplaced) == [2]
}

test "a device with no proposal gets spare room, but not the room that's meant for another" {
  plan = assemble(devices_of([5, 2, 8]), [10, 0, 0], [none, none, 0])
  expect ids(plan.phases[0].devices) == [1, 2]
  expect ids(plan.unplaced) == [0]
}

test "each list is in the inventory's order, even if an earlier device was placed later" {
  index = each(phase_indexes)
  var ratings: Ratings = [0, 0, 0]
  ratings[index] = 10
  plan = assemble(devices_of([2, 12, 8, 11]), ratings, [none, none, index, index])
  expect ids(plan.phases[index].devices) == [0, 2]
  expect ids(plan.unplaced) == [1, 3]
}

test "the largest currents don't overflow a total" {
  most: Current = 9_223_372_036.854_775_807
  plan = assemble(devices_of([most, most]), [most, 0, 0], [0, 0])
  expect plan.phases[0].current == most and ids(plan.unplaced) == [1]
}

test "a proposal can't leave a device out for a less important one" {
  (more, less) = each<(Priority, Priority?)>((1, 2), (9, none))
  plan = assemble(ranked([(10, less), (3, less), (1, more)]), [10, 0, 0], [0, none, none])
  expect ids(plan.phases[0].devices) == [1, 2] and ids(plan.unplaced) == [0]
}

test "a device that has to give way gets any room that's left on another phase" {
  plan = assemble(ranked([(5, 2), (8, 1)]), [10, 5, 0], [0, none])
  expect plan.phases.map(phase => ids(phase.devices)) == [[1], [0], []]
}

test "the unplaced are in the inventory's order, whatever their priorities" {
  plan = assemble(ranked([(9, none), (9, 3), (9, 1), (9, 3)]), [1, 1, 1], [0, 1, 2, none])
  expect ids(plan.unplaced) == [0, 1, 2, 3]
}

test "a tied device goes on its own phase, whatever is proposed" {
  phase: PhaseNumber = each(1..=3)
  plan = assemble(tied([(5, phase)]), [10, 10, 10], [each<PhaseIndex?>(0, 1, 2, none)])
  expect ids(plan.phases[phase - 1].devices) == [0]
}

test "a tied device is unplaced if its own phase is full, however much room the others have" {
  plan = assemble(tied([(6, 2), (6, 2), (6, none)]), [99, 10, 99], [1, each(0, 1, 2), 1])
  expect plan.phases.map(phase => ids(phase.devices)) == [[2], [0], []]
  expect ids(plan.unplaced) == [1]
}
