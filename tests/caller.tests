// These use the package as another program would, from adding records to reading their plan.
import phases { Amperes, Current, Device, Inventory, Place, Refusal, Voltage, Volts }
import /tests/support/workshop { Welder }
import /tests/support/inventories { Load, ids, inventory_of, totals }

data Lamp { power: Int }
Lamp is phases.Rated { power as :watts_at(1) }

data Motor { label: Str, power: F64, pf: F64? }
Motor is phases.Rated { label as :name, power as :watts, pf as :power_factor }

fn names(devices: [Device]) -> List<Text> { devices.map(device => device.name) }

test "records of several types end up in one plan" {
  var inventory = Inventory(230)
  inventory.add([Lamp { power: 1380 }, Lamp { power: 920 }])
  inventory.add([Motor { label: "lathe", power: 1840.0, pf: 0.8 }])
  inventory.add([Welder("small", 2300.0), Welder("large", 4600.0)])

  plan = inventory.plan([16, 16, 16])
  expect plan.phases.map(phase => names(phase.devices))
    == [["lathe"], ["small"], ["Lamp[0]", "Lamp[1]"]]
  expect plan.phases.all(phase => phase.current == 10 and phase.rating == 16)
  expect plan.unplaced == [Device { id: 4, name: "large", current: 20 }]
  expect plan.is_best
}

test "a refusal gives its place, and adds nothing" {
  var inventory = Inventory(230)
  inventory.add([Lamp { power: 100 }])
  before = inventory.devices

  motors = [
    Motor { label: "saw", power: 1.0, pf: 0.8 },
    Motor { label: "fan", power: 1.0, pf: none },
  ]
  place = Place { record: "Motor", index: 1, name: "fan", field: "power" }
  expect inventory.add(motors) fails Refusal(refusal)
    and refusal == Refusal { place, reason: :no_power_factor }
  expect inventory.devices == before
}

test "equal records are separate devices, and a refused list uses up no ids" {
  var inventory = Inventory(230)
  inventory.add([Lamp { power: 230 }, Lamp { power: 230 }])
  inventory.add(List<Lamp>())
  expect inventory.add([Lamp { power: 230 }, Lamp { power: -1 }]) fails Refusal { .. }
  inventory.add([Lamp { power: 230 }])

  expect inventory.devices == [
    Device { id: 0, name: "Lamp[0]", current: 1 },
    Device { id: 1, name: "Lamp[1]", current: 1 },
    Device { id: 2, name: "Lamp[0]", current: 1 },
  ]
}

test "lamps that exactly fill their breakers are placed, and one more isn't" {
  power = each(100, 400, 800)
  var inventory = Inventory(120)
  inventory.add(List.filled(3 * 2400 / power, Lamp { power }))
  expect inventory.plan([20, 20, 20]).unplaced.is_empty()

  inventory.add([Lamp { power }])
  expect inventory.plan([20, 20, 20]).unplaced.size == 1
}

// Rounded down, 2,000 W and 1,500 W come to a nanoampere less than 3,500 W does.
test "of two plans that leave out the same watts, the more even is chosen" {
  powers = [3500, 3500, 2500, 2000, 2000, 1500]
  var inventory = Inventory(230)
  inventory.add(powers.map(power => Lamp { power }))

  plan = inventory.plan([20, 20, 20])
  watts = plan.phases.map(phase => phase.devices.sum(device => powers[device.id]))
  expect watts.sorted() == [3500, 4000, 4000]
  expect plan.is_best
}

test "an empty inventory has an empty plan" {
  plan = Inventory(230).plan([16, 16, 16])
  expect plan.phases.all(phase => phase.devices.is_empty() and phase.current == 0)
  expect plan.unplaced.is_empty() and plan.is_best
}

test "a voltage and a rating can come from outside" {
  expect Voltage.of(Volts.read("0") else never) is none
  expect Current.of(Amperes.read("-16") else never) is none

  voltage = Voltage.of(Volts.read("127.5") else never) else never
  rating = Current.of(Amperes.from_float(12.8, :down) else never) else never
  var inventory = Inventory(voltage)
  inventory.add([Lamp { power: 1632 }])
  expect inventory.plan([rating; 3]).phases[0].current == 12.8
}

test "a small breaker is filled to its rating, if that's the most even" {
  plan = inventory_of(List.filled(40, Load { amps: 1 })).plan([10, 32, 32])
  expect totals(plan) == [10, 15, 15] and plan.is_best
}

test "one inventory can be planned again and added to" {
  var inventory = inventory_of([Load { amps: 6 }, Load { amps: 5 }, Load { amps: 4 }])
  expect ids(inventory.plan([5, 5, 5]).unplaced) == [0]

  usual = inventory.plan([16, 16, 16])
  longer = inventory.plan([16, 16, 16], effort: 10 * phases.default_effort)
  expect totals(usual) == [6, 5, 4] and longer.is_best == usual.is_best
  expect longer.phases.map(phase => phase.devices) == usual.phases.map(phase => phase.devices)

  inventory.add([Load { amps: 16, leg: 1, level: 1 }])
  plan = inventory.plan([16, 16, 16])
  expect totals(plan) == [16, 6, 9] and plan.unplaced.is_empty()
}
