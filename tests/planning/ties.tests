// Plans for inventories with tied devices. arrangements.tests has a model for them.
import phases { Amperes, Current, Inventory, PhaseNumber, Priority }
import /tests/support/inventories { Load, ids, rows, tied, totals }

test "a rack that's wired to L3 stays there, and the rest are spread around it" {
  plan = tied([(10, 3), (6, none), (5, none), (5, none), (4, none)]).plan([16, 16, 16])
  expect ids(plan.phases[2].devices) == [0] and totals(plan) == [10, 10, 10] and plan.is_best
  expect plan.phases.flat_map(phase => phase.devices.map(device => device.phase))
    == [none, none, none, none, 3]
}

test "ties come before evenness" {
  plan = tied([(6, 1), (6, 1), (3, none), (3, none)]).plan([16, 16, 16])
  expect totals(plan) == [12, 3, 3] and plan.is_best
}

test "equal devices with different ties aren't interchangeable" {
  plan = tied([(5, 3), (5, 2), (5, 2), (5, none)]).plan([16, 16, 16])
  expect plan.phases.map(phase => ids(phase.devices)) == [[3], [1, 2], [0]]
}

test "a tie on one of two equal breakers leaves the other for the rest" {
  plan = tied([(12, 2), (20, none), (8, none), (4, none)]).plan([32, 16, 16])
  expect totals(plan) == [20, 12, 12] and ids(plan.phases[2].devices) == [2, 3]
}

test "tied exit lights keep a heater off their phase" {
  var inventory = Inventory(230)
  inventory.add(List.filled(3, Load { amps: 10 }), priority: 3)
  inventory.add([Load { amps: 1, leg: 2, level: 1 }])

  plan = inventory.plan([10, 10, 10])
  expect totals(plan) == [10, 1, 10] and plan.unplaced.map(device => device.current) == [10]
  expect rows(plan) == [(1, 1, 1, 0, 0), (3, 2, 20, 1, 10)]
}

test "thirty tied lamps are on L3, however little effort is given" {
  var inventory = tied(List.filled(60, (1, none)))
  inventory.add(List.filled(30, Load { amps: 1, leg: 3 }))
  expect totals(inventory.plan([100, 100, 100])) == [30, 30, 30]

  hasty = inventory.plan([100, 100, 100], effort: 0)
  expect hasty.unplaced.is_empty()
  expect hasty.phases[2].devices.count(device => device.phase == 3) == 30
}

test "a device that's too large for its own breaker is unplaced, though another would take it" {
  plan = tied([(20, 2), (4, none)]).plan([32, 16, 32])
  expect ids(plan.unplaced) == [0] and plan.is_best
}

test "a tie doesn't make a device more important" {
  expect ids(tied([(1, 1), (10, none)]).plan([10, 0, 0]).unplaced) == [0]
}

test "an important device moves over for a less important one that's tied" {
  var inventory = Inventory(230)
  inventory.add(List.filled(3, Load { amps: 5 }), priority: 1)
  inventory.add(List.filled(2, Load { amps: 10, leg: 1 }), priority: 2)

  plan = inventory.plan([10, 10, 10])
  expect plan.phases[0].devices.map(device => device.phase) == [1]
  expect plan.unplaced.map(device => device.phase) == [1] and plan.is_best
}

// Some small devices whose currents all differ a little, and come to just under `amps`.
fn small_devices(amps: Current, leg: PhaseNumber?) -> List<Load> {
  List.filled_by(1000, at => Load { amps: Amperes.units(amps.units / 1000 - 1 - at), leg })
}

test "room is made for many small tied devices, even with no effort" {
  var inventory = tied(List.filled(20, (1, none)))
  inventory.add(List.filled(20, Load { amps: 0.5, leg: 3 }))
  expect totals(inventory.plan([each(Current(10), 100); 3], effort: 0)) == [10, 10, 10]
}

test "large devices are packed around small tied ones, however many there are" {
  var inventory = tied([50, 50, 40, 40, 30, 30, 30].map(amps => (Amperes(amps), none)))
  inventory.add(small_devices(30, leg: 1))
  expect inventory.plan([100, 100, 100], effort: 200_000).unplaced.is_empty()
}

test "small tied devices give way to large ones, if that supplies more" {
  var inventory = tied([50, 50, 40, 40, 30, 30, 30].map(amps => (Amperes(amps), none)))
  for leg in 1..=3 { inventory.add(small_devices(2, leg)) }
  expect totals(inventory.plan([90, 90, 90], effort: 200_000)) == [90, 90, 90]
}

test "many important devices move over for less important tied ones, but aren't left out" {
  var inventory = Inventory(230)
  inventory.add(List.filled(70, Load { amps: 3 }), priority: 1)
  inventory.add(List.filled(200, Load { amps: 1, leg: 3 }), priority: 2)
  inventory.add(List.filled(200, Load { amps: 1 }), priority: 3)

  plan = inventory.plan([100, 100, 100], effort: each(0, 100_000))
  expect plan.summary().map(entry => entry.placed.count) == [70, 88, 2]
}

test "every device can be tied, wherever the search is stopped" {
  var inventory = tied([(6, 1), (6, 1), (4, 1), (0, 2), (3, 3)])
  inventory.add([Load { amps: 3, leg: 3 }], each<Priority?>(none, 1))
  for effort in 0..400 {
    expect totals(inventory.plan([10, 10, 10], effort)) == [10, 0, 6]
  }
}
