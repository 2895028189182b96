data Heater { label: Text, is_hired: Bool, power: Int, pf: F64? }

Heater is Rated {
  label as :name, power as :watts, pf as :power_factor
  skip is_hired
}

test "each field comes with its name and tag, unless it's skipped" {
  expect record_of(Heater { label: "bar", is_hired: true, power: 2000, pf: none }).fields == [
    Field { name: "label", tag: :name, value: :text("bar") },
    Field { name: "power", tag: :watts, value: :number(Amount { rounded: 2000, given: 2000.0 }) },
    Field { name: "pf", tag: :power_factor, value: :absent },
  ]
}

type Hundredths = Decimal(2)
type Positive = Int where it > 0
type Amps = distinct F64

data Numbers { a: u8, b: u64, c: F32, d: Hundredths, e: Positive, f: Amps, g: i16? }

Numbers is Rated {
  a as :amperes, b as :amperes, c as :amperes, d as :amperes
  e as :amperes, f as :amperes, g as :amperes
}

test "any type of number can be read" {
  numbers = Numbers { a: 1, b: 2, c: 1.6, d: 4.35, e: 5, f: 6.5, g: -7 }
  expect record_of(numbers).fields.map(field => field.value)
    == [1.0, 2.0, 1.6, 4.35, 5.0, 6.5, -7.0].map(number => Value.number(Amount.of_float(number)))
}
