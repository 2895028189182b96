// Which of two plans for the same devices and breakers is the better, by README.md's order.
import ./margins { margin_for }
import ./plans { Device, Plan, Ratings, may_use }
import ./priorities { rank_count, rank_of, spec_rank }

pub fn loses_to(plan: Plan, other: Plan, ratings: Ratings) -> Bool {
  claim result == is_worse(plan, other, ratings)

  (ours, theirs) = (shortfalls(plan, ratings), shortfalls(other, ratings))
  for rank in 0..rank_count {
    margin = margin_for(min(ours[rank], theirs[rank]))
    if (ours[rank] - theirs[rank]).abs() > margin { return ours[rank] > theirs[rank] }
  }

  gap(plan) > gap(other)
}

// The nanoamperes that are left out of each rank.
fn shortfalls(plan: Plan, ratings: Ratings) -> [i128; rank_count] {
  claim every rank in 0..rank_count { result[rank] == left_out(plan, ratings, rank) }

  var totals = [i128(0); rank_count]
  for device in plan.unplaced {
    if device.suits_a_breaker(ratings) { totals[rank_of(device.priority)] += device.current.units }
  }

  totals
}

// Currents.gap is the search's. It uses floats for speed, so it isn't exact for every plan.
fn gap(plan: Plan) -> Int {
  [l1, l2, l3] = plan.phases
  (
    max(l1.current, max(l2.current, l3.current)) - min(l1.current, min(l2.current, l3.current))
  ).units
}

// It leaves out more at the first priority where they differ by more than rounding. If there's no
// such priority, it's less even.
pub spec fn is_worse(plan: Plan, other: Plan, ratings: Ratings) -> Bool {
  loses_by_priority = any rank in 0..rank_count {
    leaves_out_more(plan, other, ratings, rank)
      and every earlier in 0..rank { not leaves_out_more(other, plan, ratings, earlier) }
  }

  wins_a_priority = any rank in 0..rank_count { leaves_out_more(other, plan, ratings, rank) }
  loses_by_priority or (not wins_a_priority and spec_gap(plan) > spec_gap(other))
}

// The difference is over a millionth, or over a milliampere. It mustn't rely on margin_for, which
// it checks.
spec fn leaves_out_more(plan: Plan, other: Plan, ratings: Ratings, rank: Int) -> Bool {
  extra = left_out(plan, ratings, rank) - left_out(other, ratings, rank)
  (million, milliampere) = (1_000_000, 1_000_000)
  extra * million > left_out(other, ratings, rank) or extra > milliampere
}

// A device that no plan could place doesn't count.
spec fn left_out(plan: Plan, ratings: Ratings, rank: Int) -> Int {
  plan.unplaced.sum(device => {
    if spec_rank(device.priority) == rank and could_be_placed(device, ratings) {
      device.current.units
    } else {
      0
    }
  })
}

spec fn could_be_placed(device: Device, ratings: Ratings) -> Bool {
  any index in 0..3 { may_use(device, index) and device.current <= ratings[index] }
}

spec fn spec_gap(plan: Plan) -> Int {
  [l1, l2, l3] = plan.phases
  (a, b, c) = (l1.current.units, l2.current.units, l3.current.units)
  max((a - b).abs(), max((b - c).abs(), (c - a).abs()))
}
