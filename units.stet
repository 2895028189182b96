// The electrical quantities, and how a rating becomes a current.
//
// They're decimals and not floats, so that a total is exact and doesn't depend on the order in
// which its devices were added.

pub type Amperes = Decimal(9)
pub type Volts = Decimal(9)
pub type Ratio = Decimal(9)

// A number of watts or of volt-amperes.
pub type Power = Decimal(9)

pub type Current = Amperes where it >= 0
pub type Voltage = Volts where it > 0
pub type PowerFactor = Ratio where 0 < it <= 1
pub type Demand = Power where it >= 0

const billion = 1_000_000_000

// Returns watts / (voltage * power_factor), or none if that's too large for an Amperes.
//
// It rounds down, since rounding up would keep loads that exactly fill a breaker off it.
pub fn current_of_watts(watts: Demand, voltage: Voltage, power_factor: PowerFactor) -> Current? {
  spec delivered_per_unit = voltage.units * power_factor.units
  spec wanted = watts.units * billion * billion

  claim if result is some(current) {
    current.units * delivered_per_unit <= wanted < (current.units + 1) * delivered_per_unit
  } else {
    wanted >= (Int.max_value() + 1) * delivered_per_unit
  }

  nanoamperes = i128(watts.units) * billion * billion / (i128(voltage.units) * power_factor.units)
  Amperes.units(try Int.of(nanoamperes))
}

// Volt-amperes already allow for the power factor, so none is applied to them.
pub fn current_of_volt_amperes(volt_amperes: Demand, voltage: Voltage) -> Current? {
  spec wanted = volt_amperes.units * billion

  claim if result is some(current) {
    current.units * voltage.units <= wanted < (current.units + 1) * voltage.units
  } else {
    wanted >= (Int.max_value() + 1) * voltage.units
  }

  current_of_watts(volt_amperes, voltage, 1)
}

// A poor power factor never makes a load look lighter than it is.
pub proof fn lower_power_factor_draws_no_less(
  watts: Demand,
  voltage: Voltage,
  lower: PowerFactor,
  higher: PowerFactor,
) {
  require lower <= higher

  claim if current_of_watts(watts, voltage, lower) is some(more) {
    current_of_watts(watts, voltage, higher) is some(less) and less <= more
  }
}
