// Compares `add` with a model that reads each field by hand, and so shares none of the code that
// finds fields. The model gives the exact current, or the exact refusal.
import phases { Amperes, Device, Inventory, Place, Reason, Refusal, Voltage }
import random

type Precise = Decimal(9)

// Its power factor comes before its watts, and a Machine's comes after.
data Motor { pf: Precise?, input: Precise?, brake: i32? }

Motor is phases.Rated {
  pf as :power_factor, input as :watts, brake as :watts_at(0.6)
}

data Machine {
  label: Text?,
  main: F64?,
  weight: F64,
  heater: i32?,
  pump: Motor?,
  spare: Precise?,
  pf: F64?,
  controls: F64?,
  motors: List<Motor>,
  lamp: Precise?,
  attached: List<Machine>,
}

Machine is phases.Rated {
  label as :name, main as :watts, heater as :watts_at(0.95), pump as :parts, spare as :watts
  pf as :power_factor, controls as :volt_amperes, motors as :parts, lamp as :amperes
  attached as :parts
  skip weight
}

const billion = 1_000_000_000

// A field's number in billionths, which is none if it can't be held.
data Figure { given: F64, billionths: Int? }

fn of_float(field: F64?) -> Figure? {
  field.map(given => Figure { given, billionths: Precise.from_float(given, :half_even)?.units })
}

fn of_decimal(field: Precise?) -> Figure? {
  field.map(given => Figure { given: F64(given), billionths: given.units })
}

fn of_int(field: i32?) -> Figure? {
  field.map(given => Figure { given: F64(given), billionths: Int(given) * billion })
}

data Fault { field: Text, reason: Reason }

// The model's running total for one record, whose fields' paths begin with `prefix`.
data Meter { volts: Voltage, prefix: Text, pf: Figure?, currents: List<i128> = [] }

fn Meter.fault(self, field: Str, reason: Reason) -> Fault {
  Fault { field: "{@prefix}{field}".trim_suffix("."), reason }
}

fn Meter.rating(self, field: Str, figure: Figure) -> i128 {
  if not (0.0 <= figure.given < F64.infinity()) { fail @fault(field, :bad_rating(figure.given)) }
  figure.billionths else fail @fault(field, :too_large)
}

fn Meter.amperes(edit self, field: Str, figure: Figure?) {
  @currents.push(@rating(field, figure else return))
}

fn Meter.watts_at(edit self, field: Str, figure: Figure?, factor: Int) {
  watts = @rating(field, figure else return)
  current = watts * billion * billion / (i128(@volts.units) * factor)
  if current > Int.max_value() { fail @fault(field, :too_large) }
  @currents.push(current)
}

fn Meter.watts(edit self, field: Str, figure: Figure?) {
  _ = @rating(field, figure else return)
  pf = @pf else fail @fault(field, :no_power_factor)
  if pf.billionths is some(factor) and 1 <= factor <= billion {
    @watts_at(field, figure, factor)
  } else {
    fail @fault("pf", :bad_power_factor(pf.given))
  }
}

fn Meter.total(self) -> i128 {
  if @currents.is_empty() { fail @fault("", :no_rating) }
  if @currents.sum() > Int.max_value() { fail @fault("", :too_large) }
  @currents.sum()
}

fn Motor.draw(self, volts: Voltage, prefix: Str) -> i128 {
  var meter = Meter { volts, prefix, pf: of_decimal(@pf) }
  meter.watts("input", of_decimal(@input))
  meter.watts_at("brake", of_int(@brake), 600_000_000)
  meter.total()
}

fn Machine.draw(self, volts: Voltage, prefix: Str) -> i128 fails Fault {
  var meter = Meter { volts, prefix, pf: of_float(@pf) }
  meter.watts("main", of_float(@main))
  meter.watts_at("heater", of_int(@heater), 950_000_000)
  if @pump is some(pump) { meter.currents.push(pump.draw(volts, "{prefix}pump.")) }
  meter.watts("spare", of_decimal(@spare))
  meter.watts_at("controls", of_float(@controls), billion)
  for at, motor in @motors {
    meter.currents.push(motor.draw(volts, "{prefix}motors[{at}]."))
  }

  meter.amperes("lamp", of_decimal(@lamp))
  for at, other in @attached {
    meter.currents.push(other.draw(volts, "{prefix}attached[{at}]."))
  }

  meter.total()
}

// Adds the machines, checks the outcome against the model, and returns the fault if there's one.
fn check_add(edit inventory: Inventory, machines: [Machine]) -> Fault? {
  before = inventory.devices
  var expected = copy before
  for index, machine in machines {
    label = if (machine.label else "").is_blank() { none } else { machine.label }
    drawn = machine.draw(inventory.voltage, "") catch fault {
      place = Place { record: "Machine", index, name: label, field: fault.field }

      // The reasons are compared as text, since they may hold a NaN.
      expect inventory.add(machines) fails Refusal(refusal)
        and refusal.place == place
        and "{refusal.reason}" == "{fault.reason}"
      expect inventory.devices == before
      return fault
    }

    name = label else "Machine[{index}]"
    expected.push(Device { id: expected.size, name, current: Amperes.units(Int(drawn)) })
  }

  inventory.add(machines)
  expect inventory.devices == expected
  none
}

test "any machines at any voltage get the model's currents or its refusal" (
  volts: Voltage,
  lists: List<List<Machine>>,
) {
  var inventory = Inventory(volts)
  for machines in lists { _ = check_add(edit inventory, machines) }
}

// Generated machines nearly always have a fault near the top, so these are mostly sound.
fn some_rating(edit rng: random.Rng) -> Precise? {
  if rng.chance(0.3) { return none }
  if rng.chance(0.02) { return rng.choice([Precise(-1), 0, 9_000_000_000]) }
  Precise.units(rng.below(5000 * billion))
}

fn some_power_factor(edit rng: random.Rng) -> Precise? {
  if rng.chance(0.03) { return none }
  if rng.chance(0.1) {
    return rng.choice([Precise(0), 0.000_000_001, 1, 1.000_000_001])
  }

  Precise.units(rng.between(billion / 2, billion))
}

fn some_motor(edit rng: random.Rng) -> Motor {
  brake: i32? = if rng.chance(0.7) { i32(rng.below(200)) } else { none }
  Motor { pf: some_power_factor(edit rng), input: some_rating(edit rng), brake }
}

fn some_machine(edit rng: random.Rng, depth: Int) -> Machine {
  Machine {
    label: if rng.chance(0.5) { "asset {rng.below(100)}" } else { none },
    main: some_rating(edit rng).map(watts => F64(watts)),
    weight: F64(rng.below(100)),
    heater: if rng.chance(0.5) { i32(rng.below(3000)) } else { none },
    pump: if rng.chance(0.3) { some_motor(edit rng) } else { none },
    spare: some_rating(edit rng),
    pf: some_power_factor(edit rng).map(factor => F64(factor)),
    controls: some_rating(edit rng).map(volt_amperes => F64(volt_amperes)),
    motors: List.filled_by(rng.below(3), _ => some_motor(edit rng)),
    lamp: some_rating(edit rng),
    attached: List.filled_by(rng.below(depth + 1), _ => some_machine(edit rng, depth - 1)),
  }
}

test "everyday machines match the model, and every kind of refusal turns up in a part" {
  var rng = random.new(1), inventory = Inventory(each(Voltage(120), 230, 277.5, 0.9))
  var faults = List<Fault>()
  for _ in 0..1000 {
    machines = List.filled_by(rng.below(4), _ => some_machine(edit rng, 2))
    faults.push(check_add(edit inventory, machines) else continue)
  }

  expect inventory.devices.size > 200
  in_parts = faults.filter(fault => fault.field.contains("].")).map(fault => fault.reason)
  expect in_parts.has(:no_power_factor) and in_parts.has(:no_rating) and in_parts.has(:too_large)
  expect in_parts.has(:bad_rating(-1.0)) and in_parts.has(:bad_power_factor(1.000_000_001))
}
