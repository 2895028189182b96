import ./fields { Rated, record_of }

fn current_at_230(device: any Rated) -> Current {
  record = record_of(device)
  current_of(record, 230) catch fault { fail fault.refusal(place_of(record, 4)) }
}

fn refusal_of(device: any Rated) -> Text {
  current = current_at_230(device) catch refusal { return "{refusal}" }
  "accepted at {current} A"
}

data Plate {
  label: Text? = none,
  watts: F64? = none,
  pf: F64? = none,
  va: F64? = none,
  amps: F64? = none,
}

Plate is Rated {
  label as :name, watts as :watts, pf as :power_factor, va as :volt_amperes, amps as :amperes
}

data Fogger { heater: Int, pump: Int, pump_pf: F64 }

Fogger is Rated {
  heater as :watts_at(1), pump as :watts, pump_pf as :power_factor
}

test "each unit is converted in its own way" {
  expect current_at_230(Plate { watts: 1840.0, pf: 0.8 }) == 10
  expect current_at_230(Plate { va: 1840.0 }) == 8
  expect current_at_230(Plate { amps: 4.35 }) == 4.35
  expect current_at_230(Plate { amps: 0.0 }) == 0
}

test "a record's ratings add up, and its power factor is only for its watts" {
  expect current_at_230(Plate { watts: 115.0, pf: 0.5, va: 460.0, amps: 4.0 }) == 7
}

test "a fixed power factor is used in place of the record's" {
  expect current_at_230(Fogger { heater: 2300, pump: 115, pump_pf: 0.5 }) == 11
}

test "watts without a power factor are refused, even beside a good rating" {
  expect refusal_of(Plate { label: "drill", watts: 900.0, amps: 1.0 })
    == "Plate[4].watts (drill): a rating in watts needs a power factor"
}

test "an impossible power factor is refused at its own field" {
  pf = each(0.0, -0.8, 1.01, 80.0, 1e-12, 1e300, F64.infinity(), 0.0 / 0.0)
  expect refusal_of(Plate { watts: 900.0, pf })
    == "Plate[4].pf: a power factor is above 0 and at most 1, not {pf}"
}

test "an impossible rating is refused in every unit" {
  amount = each(-1.0, -1e-12, F64.infinity(), 0.0 / 0.0)
  why = "a rating is a finite number that's 0 or more, not {amount}"
  expect refusal_of(Plate { amps: amount }) == "Plate[4].amps: {why}"
  expect refusal_of(Plate { va: amount }) == "Plate[4].va: {why}"
  expect refusal_of(Plate { watts: amount, pf: 1.0 }) == "Plate[4].watts: {why}"
}

test "a record with no rating filled in isn't taken to draw nothing" {
  expect refusal_of(Plate { pf: 0.9 }) == "Plate[4]: none of its ratings is given"
}

test "a load that can't be held is refused, wherever it overflows" {
  why = "the load is too large to count"
  expect refusal_of(Plate { amps: 1e10 }) == "Plate[4].amps: {why}"
  expect refusal_of(Plate { watts: 9e9, pf: 0.001 }) == "Plate[4].watts: {why}"
  expect refusal_of(Plate { amps: 9.2e9, va: 9e9 }) == "Plate[4]: {why}"
}

test "a number is read to nine decimal places" {
  expect current_at_230(Plate { amps: 0.1 + 0.2 }) == 0.3
  expect current_at_230(Plate { watts: 1.0, pf: 9.235643715337133e-10 }) == 4_347_826.086_956_521
}

fn to_nine_places(number: F64?) -> F64? { F64(try Amperes.from_float(number else 0.0, :half_even)) }

// Returns none if the plate doesn't say enough, or says something impossible.
fn textbook_current(plate: Plate) -> F64? {
  ratings = [plate.watts, plate.va, plate.amps].filter_map(rating => rating)
  if ratings.is_empty() or not ratings.all(rating => rating >= 0.0) { return none }

  current = (try to_nine_places(plate.amps)) + (try to_nine_places(plate.va)) / 230.0
  if plate.watts is none { return current }

  pf = try to_nine_places(try plate.pf)
  if 0.0 < pf <= 1.0 { current + (try to_nine_places(plate.watts)) / (230.0 * pf) } else { none }
}

test "any record gets the textbook's current, or is refused if it has none" (plate: Plate) {
  current = current_at_230(plate) catch refusal {
    if textbook_current(plate) is some(expected) {
      expect refusal.reason == :too_large and expected > 9_223_372_036.85
    }

    return
  }

  expected = textbook_current(plate) else panic("it should have been refused")
  expect (F64(current) - expected).abs() <= 1e-8 + expected * 1e-8
}

type Percent = Int where 1 <= it <= 100

test "no everyday record is refused" (watts: u16, percent: Percent, va: u16, amps: u8) {
  plate = Plate { watts: F64(watts), pf: F64(percent) / 100.0, va: F64(va), amps: F64(amps) }
  expect current_at_230(plate) succeeds
}

data Rig { label: Text, power: F64?, pf: F64?, control: Plate?, motors: List<Plate> }

Rig is Rated {
  label as :name, power as :watts, pf as :power_factor, control as :parts, motors as :parts
}

fn rig_with(take motors: List<Plate>) -> Rig {
  Rig { label: "revolve", power: 115.0, pf: 0.5, control: Plate { va: 460.0 }, motors }
}

test "a device's parts add to its current, each at its own power factor" {
  expect current_at_230(rig_with([Plate { watts: 736.0, pf: 0.8 }, Plate { amps: 8.0 }])) == 15
}

test "a part doesn't borrow its device's power factor" {
  expect refusal_of(rig_with([Plate { amps: 8.0 }, Plate { watts: 736.0 }]))
    == "Rig[4].motors[1].watts (revolve): a rating in watts needs a power factor"
}

test "a part with no rating is refused, and so is a device with no parts and no rating" {
  expect refusal_of(rig_with([Plate {}]))
    == "Rig[4].motors[0] (revolve): none of its ratings is given"
  expect refusal_of(Rig { ..rig_with([]), power: none, control: none })
    == "Rig[4] (revolve): none of its ratings is given"
}

data Rack { fan: F64, racks: List<Rack> = [] }
Rack is Rated { fan as :amperes, racks as :parts }

test "a type can have parts of its own type" {
  shelf = Rack { fan: 0.25 }
  expect current_at_230(Rack { fan: 1.0, racks: [shelf, Rack { fan: 2.0, racks: [shelf] }] }) == 3.5
}
