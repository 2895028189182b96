// The rules that every plan keeps, at any effort, on generated inventories.
import phases { Amperes, Current, Device, Inventory, PhaseNumber, Plan, Priority, Subtotal }
import /tests/support/inventories { Load, ids, ranked }
import /tests/support/models { Appliance }

fn subtotal_of(devices: [Device]) -> Subtotal {
  Subtotal { count: devices.size, nanoamperes: devices.sum(device => i128(device.current.units)) }
}

pub fn can_use(device: Device, index: Int) -> Bool { (device.phase else index + 1) == index + 1 }

pub fn expect_the_rules(inventory: Inventory, plan: Plan) {
  placed = plan.phases.flat_map(phase => phase.devices)
  expect (placed + plan.unplaced).sorted_by(device => device.id) == inventory.devices
  expect ids(plan.unplaced).is_sorted() and plan.phases.all(phase => ids(phase.devices).is_sorted())

  for index, phase in plan.phases {
    expect phase.devices.all(device => can_use(device, index))
    for device in plan.unplaced.filter(each => can_use(each, index)) {
      staying = phase.devices.filter(other => (other.priority else 10) <= (device.priority else 10))
      expect subtotal_of(staying).nanoamperes + device.current.units > phase.rating.units
    }
  }

  var levels = inventory.devices.map(device => device.priority).sorted_by(level => level else 10)
  levels.dedup()
  summary = plan.summary()
  expect summary.map(entry => entry.priority) == levels
  for entry in summary {
    expect entry.placed == subtotal_of(placed.filter(device => device.priority == entry.priority))
    expect entry.unplaced
      == subtotal_of(plan.unplaced.filter(device => device.priority == entry.priority))
  }

  expect summary.sum(entry => entry.placed.nanoamperes)
    == plan.phases.sum(phase => i128(phase.current.units))
}

test "any plan keeps the rules" (
  loads: List<(Current, Priority?)>,
  ratings: phases.Ratings,
  effort: u16,
) {
  inventory = ranked(loads)
  expect_the_rules(inventory, inventory.plan(ratings, effort))
}

test "so does one for everyday loads" (
  loads: List<(u8, Priority?)>,
  amperes: [u8; 3],
  effort: u16,
) {
  inventory = ranked(loads.map(((tenths, level)) => (Current(Amperes(0.1) * tenths), level)))
  [l1, l2, l3] = amperes
  expect_the_rules(inventory, inventory.plan([Amperes(l1), Amperes(l2), Amperes(l3)], effort))
}

test "so does one with ties" (
  loads: List<(u8, Priority?, PhaseNumber?)>,
  amperes: [u8; 3],
  effort: u16,
) {
  var inventory = Inventory(230)
  inventory.add(loads.map(((tenths, level, leg)) => Load {
    amps: Amperes(0.1) * tenths,
    level,
    leg,
  }))

  [l1, l2, l3] = amperes
  expect_the_rules(inventory, inventory.plan([Amperes(l1), Amperes(l2), Amperes(l3)], effort))
}

test "a plan for loads in watts keeps the rules for their true currents" (
  powers: List<u16>,
  amperes: [u8; 3],
  effort: u16,
) {
  var inventory = Inventory(230)
  inventory.add(powers.map(power => Appliance { watts: power }))
  [l1, l2, l3] = amperes
  plan = inventory.plan([Amperes(l1), Amperes(l2), Amperes(l3)], effort)

  listed = plan.phases.flat_map(phase => phase.devices) + plan.unplaced
  expect listed.map(device => device.id).sorted() == List.filled_by(powers.size, id => id)
  expect plan.unplaced.map(device => device.id).is_sorted()
  for index, phase in plan.phases {
    expect phase.devices.map(device => device.id).is_sorted()
    expect phase.current == phase.devices.sum(device => Amperes(device.current))

    // These go back to the watts, so they don't rely on the conversion.
    spare_watts = 230 * Int(amperes[index]) - phase.devices.sum(device => Int(powers[device.id]))
    expect spare_watts >= 0
    expect plan.unplaced.all(device => powers[device.id] > spare_watts)
  }
}
