// How much more than the least a plan can leave out, and still count as leaving out the least.
//
// Each rating's current was rounded, so two plans that leave out the same load can differ by some
// nanoamperes. That mustn't count for more than a later priority, or than evenness.

// The margin is a millionth of what's left out.
const parts_of_the_least = 1_000_000

// It's never over a milliampere, which covers the rounding of a million ratings.
const max_nanoamperes = 1_000_000

// Both are in nanoamperes.
pub fn margin_for(least: i128) -> i128 { min(least.floor_div(parts_of_the_least), max_nanoamperes) }

// The same for the search, whose floats are whole numbers. One that's too large for an Int has the
// largest margin either way.
pub fn float_margin_for(least: F64) -> F64 {
  F64(margin_for(least.to_int_clamped(Int.min_value(), Int.max_value())))
}
