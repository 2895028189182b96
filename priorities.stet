// How much a device matters when the supply is short.

// This is what callers give and see. 1 is the most important, and having none is less so than 9.
pub type Priority = Int where 1 <= it <= 9

// A priority, or the lack of one, as a place in the order of importance. It counts from 0 and
// includes none, so that it can be compared and can index an array.
pub type Rank = Int where 0 <= it < rank_count
pub const rank_count = 10

pub fn rank_of(priority: Priority?) -> Rank { (priority else rank_count) - 1 }

pub fn priority_at(rank: Rank) -> Priority? { Priority.of(rank + 1) }

// The claims use this in place of rank_of, which they check.
pub spec fn spec_rank(priority: Priority?) -> Int {
  claim 0 <= result < rank_count

  match priority {
    some(number) => number - 1
    none => 9
  }
}
