// How a printed refusal quotes the integer that it refuses.
import phases
import /tests/support/inventories { refusal_of }

data Unit { amps: Int = 1, level: Int? = none, leg: Int? = none }
Unit is phases.Rated { amps as :amperes, level as :priority, leg as :phase }

test "an integer that a float can't hold isn't quoted as another" {
  expect refusal_of(Unit { level: 9_223_372_036_854_775_807 })
    == "Unit[0].level: a priority is a whole number from 1 to 9"
  expect refusal_of(Unit { leg: 9_007_199_254_740_993 }) == "Unit[0].leg: a phase is 1, 2 or 3"
  expect refusal_of(Unit { amps: -9_007_199_254_740_993 })
    == "Unit[0].amps: a rating is a finite number that's 0 or more"
}

test "a smaller integer is quoted" {
  expect refusal_of(Unit { level: 10 })
    == "Unit[0].level: a priority is a whole number from 1 to 9, not 10"
  expect refusal_of(Unit { leg: 9_007_199_254_740_991 })
    == "Unit[0].leg: a phase is 1, 2 or 3, not 9007199254740991"
}

data Plate {
  amps: i128 = 1,
  va: i128 = 1,
  watts: i128 = 1,
  heat: i128 = 1,
  pf: i128 = 1,
  level: i128 = 1,
  leg: i128 = 1,
}

Plate is phases.Rated {
  amps as :amperes, va as :volt_amperes, watts as :watts, heat as :watts_at(1)
  pf as :power_factor, level as :priority, leg as :phase
}

// Any field refuses a negative number, and the last three refuse a large one too.
fn expect_true_quotes(negative: i128) {
  positive = -(negative + 1) + if negative > i128.min_value() { 1 } else { 0 }
  for (plate, field, given) in [
    (Plate { amps: negative }, "amps", negative),
    (Plate { va: negative }, "va", negative),
    (Plate { watts: negative }, "watts", negative),
    (Plate { heat: negative }, "heat", negative),
    (Plate { pf: negative }, "pf", negative),
    (Plate { level: negative }, "level", negative),
    (Plate { leg: negative }, "leg", negative),
    (Plate { pf: positive }, "pf", positive),
    (Plate { level: positive }, "level", positive),
    (Plate { leg: positive }, "leg", positive),
  ] {
    (rule, quoted) = refusal_of(plate).cut_text(", not ")
    expect rule.starts_with("Plate[0].{field}: ")
    expect if quoted is some(digits) {
      digits == "{given}"
    } else {
      positive >= 9_007_199_254_740_992
    }
  }
}

test "an integer of any size in any field is quoted exactly, or is too large to be" (low: u16) {
  var power = i128(8)
  for _ in 4..=126 {
    power *= 2
    for offset in [-1, 0, 1, i128(low)] { expect_true_quotes(-power - offset) }
  }

  expect_true_quotes(i128.min_value())
}
