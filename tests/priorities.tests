// Plans for inventories whose devices have priorities.
import phases { Amperes, Current, Device, Inventory, Plan, Priority, Subtotal }

data Load { amps: Current, level: Priority? = none }
Load is phases.Rated { amps as :amperes, level as :priority }

fn inventory_of(loads: [(Current, Priority?)]) -> Inventory {
  var inventory = Inventory(230)
  inventory.add(loads.map(((amps, level)) => Load { amps, level }))
  inventory
}

fn ids(devices: [Device]) -> List<Int> { devices.map(device => Int(device.id)) }

fn totals(plan: Plan) -> List<Current> { plan.phases.map(phase => phase.current).sorted() }

// Each row has the priority, the count and current that are placed, and the same for the rest.
fn rows(plan: Plan) -> List<(Priority?, Size, Current?, Size, Current?)> {
  plan.summary().map(entry => {
    (placed, out) = (entry.placed, entry.unplaced)
    (entry.priority, placed.count, placed.current(), out.count, out.current())
  })
}

test "exit lights and a desk are kept in place of a heater" {
  plan = inventory_of([(10, 3), (10, 3), (10, 3), (1, 1), (2, 2)]).plan([10, 10, 10])
  expect totals(plan) == [3, 10, 10] and plan.unplaced.size == 1 and plan.is_best
  expect rows(plan) == [(1, 1, 1, 0, 0), (2, 1, 2, 0, 0), (3, 2, 20, 1, 10)]
}

test "with no priorities, the heaters are kept" {
  plan = inventory_of([(10, none), (10, none), (10, none), (1, none), (2, none)]).plan([10, 10, 10])
  expect ids(plan.unplaced) == [3, 4]
  expect rows(plan) == [(none, 3, 30, 2, 3)]
}

test "a device that fits nowhere doesn't hold back less important ones" {
  plan = inventory_of([(20, 1), (6, 9), (4, none)]).plan([16, 16, 16])
  expect ids(plan.unplaced) == [0] and totals(plan) == [0, 4, 6]
  expect rows(plan) == [(1, 0, 0, 1, 20), (9, 1, 6, 0, 0), (none, 1, 4, 0, 0)]
}

test "the summary has no entries for no devices, and counts one that draws nothing" {
  expect Inventory(230).plan([16, 16, 16]).summary().is_empty()
  expect rows(inventory_of([(0, 5)]).plan([0, 0, 0])) == [(5, 1, 0, 0, 0)]
}

test "the summary is exact even if its totals are too large for a Current" {
  most: Current = 9_223_372_036.854_775_807
  [entry] = inventory_of(List.filled(5, (most, 1))).plan([most; 3]).summary() else never
  expect entry.placed == Subtotal { count: 3, nanoamperes: 3 * i128(most.units) }
  expect entry.unplaced == Subtotal { count: 2, nanoamperes: 2 * i128(most.units) }
  expect entry.placed.current() is none
}

fn subtotal_of(devices: [Device]) -> Subtotal {
  Subtotal { count: devices.size, nanoamperes: devices.sum(device => i128(device.current.units)) }
}

fn expect_the_rules(inventory: Inventory, plan: Plan) {
  placed = plan.phases.flat_map(phase => phase.devices)
  expect (placed + plan.unplaced).sorted_by(device => device.id) == inventory.devices
  expect ids(plan.unplaced).is_sorted() and plan.phases.all(phase => ids(phase.devices).is_sorted())

  for device in plan.unplaced {
    for phase in plan.phases {
      staying = phase.devices.filter(other => (other.priority else 10) <= (device.priority else 10))
      expect subtotal_of(staying).nanoamperes + device.current.units > phase.rating.units
    }
  }

  var levels = inventory.devices.map(device => device.priority).sorted_by(level => level else 10)
  levels.dedup()
  summary = plan.summary()
  expect summary.map(entry => entry.priority) == levels
  for entry in summary {
    expect entry.placed == subtotal_of(placed.filter(device => device.priority == entry.priority))
    expect entry.unplaced
      == subtotal_of(plan.unplaced.filter(device => device.priority == entry.priority))
  }

  expect summary.sum(entry => entry.placed.nanoamperes)
    == plan.phases.sum(phase => i128(phase.current.units))
}

test "any plan keeps the rules" (
  loads: List<(Current, Priority?)>,
  ratings: phases.Ratings,
  effort: u16,
) {
  inventory = inventory_of(loads)
  expect_the_rules(inventory, inventory.plan(ratings, effort))
}

test "so does one for everyday loads" (
  loads: List<(u8, Priority?)>,
  amperes: [u8; 3],
  effort: u16,
) {
  inventory = inventory_of(loads.map(((tenths, level)) => (Current(Amperes(0.1) * tenths), level)))
  [l1, l2, l3] = amperes
  expect_the_rules(inventory, inventory.plan([Amperes(l1), Amperes(l2), Amperes(l3)], effort))
}

test "thirty exit lights are kept among three hundred heaters, at any effort" {
  var inventory = Inventory(230)
  inventory.add(List.filled(300, Load { amps: 10 }))
  inventory.add(List.filled(30, Load { amps: 0.5 }), priority: 1)
  plan = inventory.plan([100, 100, 100], each(0, phases.default_effort))
  expect rows(plan)[0] == (1, 30, 15, 0, 0)
}
