// These use the package as another program would.
import phases { Amperes, Current, Device, Inventory, Place, Refusal, Voltage, Volts }
import ./workshop { Welder }
import ./inventories { inventory_of }

data Lamp { power: Int }
Lamp is phases.Rated { power as :watts_at(1) }

data Motor { label: Str, power: F64, pf: F64? }
Motor is phases.Rated { label as :name, power as :watts, pf as :power_factor }

fn names(devices: [Device]) -> List<Text> { devices.map(device => device.name) }

test "records of several types end up in one plan" {
  var inventory = Inventory(230)
  inventory.add([Lamp { power: 1380 }, Lamp { power: 920 }])
  inventory.add([Motor { label: "lathe", power: 1840.0, pf: 0.8 }])
  inventory.add([Welder("small", 2300.0), Welder("large", 4600.0)])

  plan = inventory.plan([16, 16, 16])
  expect plan.phases.map(phase => names(phase.devices))
    == [["lathe"], ["small"], ["Lamp[0]", "Lamp[1]"]]
  expect plan.phases.all(phase => phase.current == 10 and phase.rating == 16)
  expect plan.unplaced == [Device { id: 4, name: "large", current: 20 }]
  expect plan.is_best
}

test "a refusal gives its place, and adds nothing" {
  var inventory = Inventory(230)
  inventory.add([Lamp { power: 100 }])
  before = inventory.devices

  motors = [
    Motor { label: "saw", power: 1.0, pf: 0.8 },
    Motor { label: "fan", power: 1.0, pf: none },
  ]
  place = Place { record: "Motor", index: 1, name: "fan", field: "power" }
  expect inventory.add(motors) fails Refusal(refusal)
    and refusal == Refusal { place, reason: :no_power_factor }
  expect inventory.devices == before
}

test "equal records are separate devices, and a refused list uses up no ids" {
  var inventory = Inventory(230)
  inventory.add([Lamp { power: 230 }, Lamp { power: 230 }])
  inventory.add(List<Lamp>())
  expect inventory.add([Lamp { power: 230 }, Lamp { power: -1 }]) fails Refusal { .. }
  inventory.add([Lamp { power: 230 }])

  expect inventory.devices == [
    Device { id: 0, name: "Lamp[0]", current: 1 },
    Device { id: 1, name: "Lamp[1]", current: 1 },
    Device { id: 2, name: "Lamp[0]", current: 1 },
  ]
}

test "lamps that exactly fill their breakers are placed, and one more isn't" {
  power = each(100, 400, 800)
  var inventory = Inventory(120)
  inventory.add(List.filled(3 * 2400 / power, Lamp { power }))
  expect inventory.plan([20, 20, 20]).unplaced.is_empty()

  inventory.add([Lamp { power }])
  expect inventory.plan([20, 20, 20]).unplaced.size == 1
}

// Rounded down, 2,000 W and 1,500 W come to a nanoampere less than 3,500 W does.
test "of two plans that leave out the same watts, the more even is chosen" {
  powers = [3500, 3500, 2500, 2000, 2000, 1500]
  var inventory = Inventory(230)
  inventory.add(powers.map(power => Lamp { power }))

  plan = inventory.plan([20, 20, 20])
  watts = plan.phases.map(phase => phase.devices.sum(device => powers[device.id]))
  expect watts.sorted() == [3500, 4000, 4000]
  expect plan.is_best
}

test "an empty inventory has an empty plan" {
  plan = Inventory(230).plan([16, 16, 16])
  expect plan.phases.all(phase => phase.devices.is_empty() and phase.current == 0)
  expect plan.unplaced.is_empty() and plan.is_best
}

test "a voltage and a rating can come from outside" {
  expect Voltage.of(Volts.read("0") else never) is none
  expect Current.of(Amperes.read("-16") else never) is none

  voltage = Voltage.of(Volts.read("127.5") else never) else never
  rating = Current.of(Amperes.from_float(12.8, :down) else never) else never
  var inventory = Inventory(voltage)
  inventory.add([Lamp { power: 1632 }])
  expect inventory.plan([rating; 3]).phases[0].current == 12.8
}

test "every plan keeps the rules" (powers: List<u16>, amperes: [u8; 3], effort: u16) {
  var inventory = Inventory(230)
  inventory.add(powers.map(power => Lamp { power }))
  [l1, l2, l3] = amperes
  plan = inventory.plan([Amperes(l1), Amperes(l2), Amperes(l3)], effort)

  listed = plan.phases.flat_map(phase => phase.devices) + plan.unplaced
  expect listed.map(device => device.id).sorted() == List.filled_by(powers.size, id => id)
  expect plan.unplaced.map(device => device.id).is_sorted()
  for index, phase in plan.phases {
    expect phase.devices.map(device => device.id).is_sorted()
    expect phase.current == phase.devices.sum(device => Amperes(device.current))

    // These go back to the watts, so they don't rely on the conversion.
    spare_watts = 230 * Int(amperes[index]) - phase.devices.sum(device => Int(powers[device.id]))
    expect spare_watts >= 0
    expect plan.unplaced.all(device => powers[device.id] > spare_watts)
  }
}

data Metered<N> { amps: N }
Metered<N: phases.Rated> is phases.Rated { amps as :amperes }

fn current_read_from<N: phases.Rated + Copy + Owned>(amps: N) -> Current {
  inventory_of([Metered { amps }]).devices[0].current
}

test "a Decimal keeps all nine places, however large it is" {
  amps: Amperes = each(123_456_789.123_456_789, 9_223_372_036.854_775_807, 0.000_000_001)
  expect current_read_from(amps) == amps
}

test "any current that a plan reports can be read back in" (current: Current) {
  expect current_read_from(current) == current
}

type Fine = Decimal(18)

test "further places round to the nearest, and a tie to the even digit" {
  expect current_read_from(Fine(1.000_000_002_500_000_001)) == 1.000_000_003
  expect current_read_from(Fine(1.000_000_002_5)) == 1.000_000_002
  expect current_read_from(Fine(1.000_000_003_5)) == 1.000_000_004
  expect current_read_from(Fine(1.000_000_003_499_999_999)) == 1.000_000_003
  expect current_read_from(1.000_000_002_5) == 1.000_000_002
  expect current_read_from(1.000_000_003_5) == 1.000_000_004
}

type Cents = Decimal(2)

test "a Decimal or an integer that's negative or can't be held is refused" {
  expect current_read_from(Fine(-0.000_000_000_000_000_001)) fails Refusal {
    reason: :bad_rating(_),
    ..,
  }

  expect current_read_from(-1) fails Refusal { reason: :bad_rating(_), .. }
  expect current_read_from(Cents(9_223_372_036.85)) == 9_223_372_036.85
  expect current_read_from(Cents(9_223_372_036.86)) fails Refusal { reason: :too_large, .. }
  expect current_read_from(9_223_372_036) == 9_223_372_036
  expect current_read_from(9_223_372_037) fails Refusal { reason: :too_large, .. }
  expect current_read_from(u64.max_value()) fails Refusal { reason: :too_large, .. }
}

data Drive { power: Fine, pf: Fine }
Drive is phases.Rated { power as :watts, pf as :power_factor }

test "a power factor in a Decimal is rounded from its own digits too" {
  var inventory = Inventory(1)
  inventory.add([Drive { power: 0.500_000_001, pf: 0.500_000_000_500_000_001 }])
  expect inventory.devices[0].current == 1
}

test "an F32 that isn't finite is refused" {
  amps = F32(each(F64.infinity(), -F64.infinity(), 0.0 / 0.0))
  expect current_read_from(amps) fails Refusal { reason: :bad_rating(_), .. }
}
