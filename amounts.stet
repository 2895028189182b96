// A number from a caller's field, whichever type it had there.

pub type NinePlaces = Decimal(9)

// `rounded` is what gets counted, and is none if the number isn't finite or is too large to hold.
// `given` may have lost digits, so it's only good for its sign and for quoting in a refusal.
pub data Amount { rounded: NinePlaces?, given: F64 }

// It goes by the digits that the float prints as.
pub fn Amount.of_float(float: F64) -> Amount {
  Amount { rounded: NinePlaces.from_float(float, :half_even), given: float }
}

// It mustn't go by way of a float, which has 15 digits to a Decimal's 19.
pub fn Amount.of_decimal<D: Decimal>(decimal: D) -> Amount {
  claim if D.places <= 9 {
    spec exact = decimal.units * 10.power(9 - D.places)
    if result.rounded is some(rounded) {
      rounded.units == exact
    } else {
      exact > Int.max_value() or exact < Int.min_value()
    }
  }

  Amount { rounded: NinePlaces.from_decimal(decimal, :half_even), given: F64(decimal) }
}
