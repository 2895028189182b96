// How each type of number is read, rounded or refused.
import phases { Amperes, Current, Inventory, Refusal }
import /tests/support/inventories { inventory_of }

data Metered<N> { amps: N }
Metered<N: phases.Rated> is phases.Rated { amps as :amperes }

fn current_read_from<N: phases.Rated + Copy + Owned>(amps: N) -> Current {
  inventory_of([Metered { amps }]).devices[0].current
}

test "a Decimal keeps all nine places, however large it is" {
  amps: Amperes = each(123_456_789.123_456_789, 9_223_372_036.854_775_807, 0.000_000_001)
  expect current_read_from(amps) == amps
}

test "any current that a plan reports can be read back in" (current: Current) {
  expect current_read_from(current) == current
}

type Fine = Decimal(18)

test "further places round to the nearest, and an exact half to the even digit" {
  expect current_read_from(Fine(1.000_000_002_500_000_001)) == 1.000_000_003
  expect current_read_from(Fine(1.000_000_002_5)) == 1.000_000_002
  expect current_read_from(Fine(1.000_000_003_5)) == 1.000_000_004
  expect current_read_from(Fine(1.000_000_003_499_999_999)) == 1.000_000_003
  expect current_read_from(1.000_000_002_5) == 1.000_000_002
  expect current_read_from(1.000_000_003_5) == 1.000_000_004
}

type Cents = Decimal(2)

test "a Decimal or an integer that's negative or can't be held is refused" {
  expect current_read_from(Fine(-0.000_000_000_000_000_001)) fails Refusal {
    reason: :bad_rating(_),
    ..,
  }

  expect current_read_from(-1) fails Refusal { reason: :bad_rating(_), .. }
  expect current_read_from(Cents(9_223_372_036.85)) == 9_223_372_036.85
  expect current_read_from(Cents(9_223_372_036.86)) fails Refusal { reason: :too_large, .. }
  expect current_read_from(9_223_372_036) == 9_223_372_036
  expect current_read_from(9_223_372_037) fails Refusal { reason: :too_large, .. }
  expect current_read_from(u64.max_value()) fails Refusal { reason: :too_large, .. }
}

data Drive { power: Fine, pf: Fine }
Drive is phases.Rated { power as :watts, pf as :power_factor }

test "a power factor in a Decimal is rounded from its own digits too" {
  var inventory = Inventory(1)
  inventory.add([Drive { power: 0.500_000_001, pf: 0.500_000_000_500_000_001 }])
  expect inventory.devices[0].current == 1
}

test "an F32 that isn't finite is refused" {
  amps = F32(each(F64.infinity(), -F64.infinity(), 0.0 / 0.0))
  expect current_read_from(amps) fails Refusal { reason: :bad_rating(_), .. }
}
