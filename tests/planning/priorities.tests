// Plans for inventories whose devices have priorities. arrangements.tests has a model for them.
import phases { Amperes, Current, Inventory, Priority }
import /tests/support/inventories { Load, ids, ranked, rows, totals }

test "exit lights and a desk are kept in place of a heater" {
  plan = ranked([(10, 3), (10, 3), (10, 3), (1, 1), (2, 2)]).plan([10, 10, 10])
  expect totals(plan).sorted() == [3, 10, 10] and plan.unplaced.size == 1 and plan.is_best
  expect rows(plan) == [(1, 1, 1, 0, 0), (2, 1, 2, 0, 0), (3, 2, 20, 1, 10)]
}

test "with no priorities, the heaters are kept" {
  plan = ranked([(10, none), (10, none), (10, none), (1, none), (2, none)]).plan([10, 10, 10])
  expect ids(plan.unplaced) == [3, 4]
  expect rows(plan) == [(none, 3, 30, 2, 3)]
}

test "a device that fits nowhere doesn't hold back less important ones" {
  plan = ranked([(20, 1), (6, 9), (4, none)]).plan([16, 16, 16])
  expect ids(plan.unplaced) == [0] and totals(plan).sorted() == [0, 4, 6]
  expect rows(plan) == [(1, 0, 0, 1, 20), (9, 1, 6, 0, 0), (none, 1, 4, 0, 0)]
}

test "thirty exit lights are kept among three hundred heaters, at any effort" {
  var inventory = Inventory(230)
  inventory.add(List.filled(300, Load { amps: 10 }))
  inventory.add(List.filled(30, Load { amps: 0.5 }), priority: 1)
  plan = inventory.plan([100, 100, 100], each(0, phases.default_effort))
  expect rows(plan)[0] == (1, 30, 15, 0, 0)
}

test "important devices move between phases to make room for others" {
  plan = ranked([(5, 1), (5, 1), (5, 1), (16, 2), (16, 2)]).plan([16, 16, 16])
  expect plan.unplaced.is_empty() and totals(plan).sorted() == [15, 16, 16]
}

test "no amount of less important load is worth more than a little that's important" {
  plan = ranked([(6, 1), (5, 1), (4, 1), (1, 2)]).plan([10, 0, 0])
  expect ids(plan.phases[0].devices) == [0, 2] and ids(plan.unplaced) == [1, 3]
}

data Heater { power: Int }
Heater is phases.Rated { power as :watts_at(1) }

test "a nanoampere of rounding isn't worth a less important lamp" {
  powers = [3500, 3500, 2500, 2000, 2000, 1500, 500]
  var inventory = Inventory(230)
  inventory.add(powers[..6].map(power => Heater { power }), priority: 1)
  inventory.add([Heater { power: 500 }], priority: 2)

  plan = inventory.plan([20, 20, 20])
  expect plan.unplaced.map(device => powers[device.id]) == [3500] and plan.is_best
  expect plan.phases.all(phase => phase.devices.sum(device => powers[device.id]) == 4000)
}

// The first phase could take the 10 A device if the tiny one were left out, which the margin on the
// 2,000 A that's left out would cover.
test "the margin never lets a tiny device be left out for a less important one" {
  loads: List<(Current, Priority?)> = [(2000, 1), (2000, 1), (0.000_5, 1), (10, 2), (6, 2), (3, 2)]
  plan = ranked(loads).plan([10, 2000, 0])
  expect ids(plan.phases[0].devices) == [2, 4, 5] and plan.is_best
}

test "an inventory with one priority gets the same plan as with none" (
  amps: List<u8>,
  amperes: [u8; 3],
  priority: Priority,
  effort: u16,
) {
  [l1, l2, l3] = amperes
  ratings: phases.Ratings = [Amperes(l1), Amperes(l2), Amperes(l3)]
  plain = ranked(amps.map(each => (Current(Amperes(each)), none))).plan(ratings, effort)
  plan = ranked(amps.map(each => (Current(Amperes(each)), priority))).plan(ratings, effort)
  expect plan.phases.map(phase => ids(phase.devices))
    == plain.phases.map(phase => ids(phase.devices))
  expect plan.is_best == plain.is_best
}

// The lights need 14.8 A, which leaves 81.2 A. The first eight heaters come to 81.1 A, and fit if
// nearly all the lights are on one phase.
test "many small important devices are moved out of the way of large ones" {
  lights = List.filled_by(2000, at => Load { amps: Amperes.units(7_000_000 + 400 * at) })
  heaters: List<Current> = [10.6, 10.5, 10.4, 10.3, 10.2, 10.1, 9.6, 9.4, 10.7, 9.9, 9.8, 8.8, 7.1]
  var inventory = Inventory(230)
  inventory.add(lights, priority: 1)
  inventory.add(heaters.map(amps => Load { amps }), priority: 2)

  [first, second] = inventory.plan([32, 32, 32], effort: 400_000).summary() else never
  expect first.unplaced.count == 0 and (second.placed.current() else never) >= 81.1
}
