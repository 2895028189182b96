// These use the package as another program would.
import phases { Amperes, Current, Device, Inventory, Place, Refusal, Voltage, Volts }
import ./workshop { Welder }

data Lamp { power: Int }
Lamp is phases.Rated { power as :watts_at(1) }

data Motor { label: Str, power: F64, pf: F64? }
Motor is phases.Rated { label as :name, power as :watts, pf as :power_factor }

fn names(devices: [Device]) -> List<Text> { devices.map(device => device.name) }

test "records of several types end up in one plan" {
  var inventory = Inventory(230)
  inventory.add([Lamp { power: 1380 }, Lamp { power: 920 }])
  inventory.add([Motor { label: "lathe", power: 1840.0, pf: 0.8 }])
  inventory.add([Welder("small", 2300.0), Welder("large", 4600.0)])

  plan = inventory.plan([16, 16, 16])
  expect plan.phases.map(phase => names(phase.devices))
    == [["lathe"], ["small"], ["Lamp[0]", "Lamp[1]"]]
  expect plan.phases.all(phase => phase.current == 10 and phase.rating == 16)
  expect plan.unplaced == [Device { id: 4, name: "large", current: 20 }]
  expect plan.is_best
}

test "a refusal gives its place, and adds nothing" {
  var inventory = Inventory(230)
  inventory.add([Lamp { power: 100 }])
  before = inventory.devices

  motors = [
    Motor { label: "saw", power: 1.0, pf: 0.8 },
    Motor { label: "fan", power: 1.0, pf: none },
  ]
  place = Place { record: "Motor", index: 1, name: "fan", field: "power" }
  expect inventory.add(motors) fails Refusal(refusal)
    and refusal == Refusal { place, reason: :no_power_factor }
  expect inventory.devices == before
}

test "lamps that exactly fill their breakers are placed, and one more isn't" {
  power = each(100, 400, 800)
  var inventory = Inventory(120)
  inventory.add(List.filled(3 * 2400 / power, Lamp { power }))
  expect inventory.plan([20, 20, 20]).unplaced.is_empty()

  inventory.add([Lamp { power }])
  expect inventory.plan([20, 20, 20]).unplaced.size == 1
}

test "an empty inventory has an empty plan" {
  plan = Inventory(230).plan([16, 16, 16])
  expect plan.phases.all(phase => phase.devices.is_empty() and phase.current == 0)
  expect plan.unplaced.is_empty() and plan.is_best
}

test "a voltage and a rating can come from outside" {
  expect Voltage.of(Volts.read("0") else never) is none
  expect Current.of(Amperes.read("-16") else never) is none

  voltage = Voltage.of(Volts.read("127.5") else never) else never
  rating = Current.of(Amperes.from_float(12.8, :down) else never) else never
  var inventory = Inventory(voltage)
  inventory.add([Lamp { power: 1632 }])
  expect inventory.plan([rating; 3]).phases[0].current == 12.8
}

test "every plan keeps the rules" (powers: List<u16>, amperes: [u8; 3], effort: u16) {
  var inventory = Inventory(230)
  inventory.add(powers.map(power => Lamp { power }))
  [l1, l2, l3] = amperes
  plan = inventory.plan([Amperes(l1), Amperes(l2), Amperes(l3)], effort)

  listed = plan.phases.flat_map(phase => phase.devices) + plan.unplaced
  expect listed.map(device => device.id).sorted() == List.filled_by(powers.size, id => id)
  expect plan.unplaced.map(device => device.id).is_sorted()
  for index, phase in plan.phases {
    expect phase.devices.map(device => device.id).is_sorted()
    expect phase.current == phase.devices.sum(device => Amperes(device.current))

    // These go back to the watts, so they don't rely on the conversion.
    spare_watts = 230 * Int(amperes[index]) - phase.devices.sum(device => Int(powers[device.id]))
    expect spare_watts >= 0
    expect plan.unplaced.all(device => powers[device.id] > spare_watts)
  }
}
