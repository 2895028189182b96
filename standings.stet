// Which of two plans for the same devices and breakers is the better, by README.md's order.
import ./plans { Device, Plan, Ratings, level_of, may_use }

// It leaves out more at the first priority where they differ by more than rounding. If there's no
// such priority, it's less even.
pub spec fn is_worse(plan: Plan, other: Plan, ratings: Ratings) -> Bool {
  loses_by_priority = any level in 1..=10 {
    leaves_out_more(plan, other, ratings, level)
      and every earlier in 1..level { not leaves_out_more(other, plan, ratings, earlier) }
  }

  wins_a_priority = any level in 1..=10 { leaves_out_more(other, plan, ratings, level) }
  loses_by_priority or (not wins_a_priority and gap(plan) > gap(other))
}

// The difference is over a millionth, or over a milliampere.
spec fn leaves_out_more(plan: Plan, other: Plan, ratings: Ratings, level: Int) -> Bool {
  extra = left_out(plan, ratings, level) - left_out(other, ratings, level)
  extra * 1_000_000 > left_out(other, ratings, level) or extra > 1_000_000
}

// A device that no plan could place doesn't count.
spec fn left_out(plan: Plan, ratings: Ratings, level: Int) -> Int {
  plan.unplaced.sum(device => {
    if level_of(device) == level and could_be_placed(device, ratings) {
      device.current.units
    } else {
      0
    }
  })
}

spec fn could_be_placed(device: Device, ratings: Ratings) -> Bool {
  any index in 0..3 { may_use(device, index) and device.current <= ratings[index] }
}

spec fn gap(plan: Plan) -> Int {
  [l1, l2, l3] = plan.phases
  (a, b, c) = (l1.current.units, l2.current.units, l3.current.units)
  max((a - b).abs(), max((b - c).abs(), (c - a).abs()))
}
