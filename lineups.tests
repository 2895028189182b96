import ./helpers { devices_of, ranked }

test "a lineup has the largest first, and leaves out what no breaker could take" {
  lineup = Lineup.of(devices_of([2, 17, 5, 2]), [16, 16, 16])
  expect lineup.positions == [2, 0, 3]
  expect lineup.loads == [Load { current: 5e9 }, Load { current: 2e9 }, Load { current: 2e9 }]
}

test "of equal currents, the tied come first by phase, and then it goes by rank" {
  var devices = ranked([(1, none), (1, 2), (1, 9), (1, 1), (1, none), (3, none)])
  devices[2].phase = 3
  devices[3].phase = 3
  devices[4].phase = 1

  lineup = Lineup.of(devices, [16, 16, 16])
  expect lineup.positions == [5, 4, 3, 2, 1, 0] and lineup.is_mixed
  expect lineup.loads.map(load => (load.tie, load.rank))
    == [(none, 9), (0, 9), (2, 0), (2, 8), (none, 1), (none, 9)]
}

test "a device that no breaker could take doesn't make the priorities mixed" {
  var devices = ranked([(17, 1), (2, 5), (3, 5)])
  devices[1].phase = each(none, 2)

  lineup = Lineup.of(devices, [16, 16, 16])
  expect not lineup.is_mixed and lineup.loads.all(load => load.rank == 0)
}

test "the quick way gives a plain inventory the same lineup" (sizes: List<Current>) {
  classes = devices_of(sizes).map(device => Class.of(device))
  all = List.filled_by(sizes.size, at => Size(at))
  expect by_size(sizes, all) == by_size_and_class(sizes, classes, all)
}
