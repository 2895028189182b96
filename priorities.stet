// How much a device matters when the supply is short.

// 1 is the most important. A device that has no priority is less important than 9.
pub type Priority = Int where 1 <= it <= 9

// A priority's place in the order of importance, where having none comes last.
pub const rank_count = 10
pub type Rank = Int where 0 <= it < rank_count

pub fn rank_of(priority: Priority?) -> Rank { (priority else rank_count) - 1 }
