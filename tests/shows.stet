// Inventories of mixed priorities on a supply that's short, whose best score a model has worked
// out.
import phases { Amperes, Current, Inventory }
import random
import ./models { RankedScore }

// The numbers are in hundreds of watts at 230 V, so rounding spoils every tie. `lists` has the
// loads of priority 1 first.
pub data Show { lists: List<List<Int>>, ratings: [Int; 3], best: RankedScore }

fn Show.new(take lists: List<List<Int>>, ratings: [Int; 3]) -> Show {
  best = models.best_by_priority(lists, ratings)
  Show { lists, ratings, best }
}

// Two to nine priorities, which have nothing to do with size.
pub fn Show.shuffled(edit rng: random.Rng, count: Size) -> Show {
  var lists = List.filled(rng.between(2, 9), List<Int>())
  for _ in 0..count {
    lists[rng.below(lists.size)].push(rng.between(1, 480 / count))
  }

  rating = min(lists.sum(loads => loads.sum()) / 3 * rng.between(50, 105) / 100, 63)
  var ratings = [rating; 3]
  if rng.chance(0.3) { ratings[rng.below(3)] = rating * 2 / 3 }
  Show(lists, ratings)
}

// Many small devices matter most, and have to be moved out of the way of a few large ones.
pub fn Show.lights_first(edit rng: random.Rng) -> Show {
  lights = List.filled_by(rng.between(20, 60), _ => rng.between(1, 2))
  heaters = List.filled_by(rng.between(4, 12), _ => rng.between(20, 60))
  others = List.filled_by(rng.between(5, 20), _ => rng.between(3, 20))
  Show([lights, heaters, others], [rng.between(50, 63); 3])
}

data Load { watts: Int }
Load is phases.Rated { watts as :watts_at(1) }

fn breaker_for(hundreds: Int) -> Current {
  Amperes.from_ratio(100 * hundreds, 230, :down) else never
}

pub data Outcome { score: RankedScore, is_best: Bool }

pub fn Show.run(self, effort: Size = phases.default_effort) -> Outcome {
  var inventory = Inventory(230)
  for at, loads in @lists {
    inventory.add(loads.map(load => Load { watts: 100 * load }), at + 1)
  }

  [l1, l2, l3] = @ratings
  plan = inventory.plan([breaker_for(l1), breaker_for(l2), breaker_for(l3)], effort)

  loads = @lists.flat_map(list => list)
  var unplaced = List.filled(@lists.size, 0)
  for device in plan.unplaced {
    unplaced[(device.priority else never) - 1] += loads[device.id]
  }

  totals = plan.phases.map(phase => phase.devices.sum(device => loads[device.id])).sorted()
  Outcome { score: (unplaced, totals[2] - totals[0]), is_best: plan.is_best }
}

// No plan can beat the model, and one that's called the best has to match it.
pub fn Show.allows(self, outcome: Outcome) -> Bool {
  if outcome.is_best { outcome.score == @best } else { outcome.score >= @best }
}
