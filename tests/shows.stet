// Inventories with priorities or ties, whose best score a model has worked out.
import phases { Amperes, Current, Inventory }
import random
import ./models { RankedScore, Ties }

// The numbers are in hundreds of watts at 230 V, so rounding spoils every tie. `lists` has the
// loads of priority 1 first.
pub data Show { lists: List<List<Int>>, ratings: [Int; 3], best: RankedScore, ties: Ties = Map() }

fn Show.new(take lists: List<List<Int>>, ratings: [Int; 3], take ties: Ties = Map()) -> Show {
  best = models.best_by_priority(lists, ratings, ties)
  Show { lists, ratings, best, ties }
}

// Two to nine priorities, which have nothing to do with size.
pub fn Show.shuffled(edit rng: random.Rng, count: Size) -> Show {
  var lists = List.filled(rng.between(2, 9), List<Int>())
  for _ in 0..count {
    lists[rng.below(lists.size)].push(rng.between(1, 480 / count))
  }

  rating = min(lists.sum(loads => loads.sum()) / 3 * rng.between(50, 105) / 100, 63)
  var ratings = [rating; 3]
  if rng.chance(0.3) { ratings[rng.below(3)] = rating * 2 / 3 }
  Show(lists, ratings)
}

// Many small devices matter most, and have to be moved out of the way of a few large ones.
pub fn Show.lights_first(edit rng: random.Rng) -> Show {
  lights = List.filled_by(rng.between(20, 60), _ => rng.between(1, 2))
  heaters = List.filled_by(rng.between(4, 12), _ => rng.between(20, 60))
  others = List.filled_by(rng.between(5, 20), _ => rng.between(3, 20))
  Show([lights, heaters, others], [rng.between(50, 63); 3])
}

// Up to half of the devices are tied, often mostly to one phase, and the supply may or may not be
// short.
pub fn Show.wired(edit rng: random.Rng, count: Size, priorities: Size) -> Show {
  var lists = List.filled(priorities, List<Int>())
  for _ in 0..count {
    lists[rng.below(lists.size)].push(rng.between(1, 300 / count + 2))
  }

  var ties = Ties()
  (share, phases) = (rng.float() / 2.0, List.filled_by(3, _ => rng.between(1, 3)))
  for id in 0..count {
    if rng.chance(share) { ties[id] = phases[rng.below(3)] }
  }

  rating = min(lists.sum(loads => loads.sum()) / 3 * rng.between(60, 130) / 100, 63)
  var ratings = [rating; 3]
  if rng.chance(0.3) { ratings[rng.below(3)] = rating * 2 / 3 }
  Show(lists, ratings, ties)
}

// A few large devices have to be packed around many small ones that are tied.
pub fn Show.wired_lights(edit rng: random.Rng, priorities: Size) -> Show {
  var lists = List.filled(priorities, List<Int>())
  for _ in 0..rng.between(20, 60) { lists[rng.below(lists.size)].push(rng.between(1, 2)) }
  for _ in 0..rng.between(4, 10) { lists[rng.below(lists.size)].push(rng.between(8, 35)) }

  var ties = Ties()
  phases = List.filled_by(3, _ => rng.between(1, 3))
  for id, load in lists.flat_map(list => list) {
    if load <= 2 and rng.chance(0.9) { ties[id] = phases[rng.below(3)] }
  }

  Show(lists, [rng.between(45, 63); 3], ties)
}

data Load { watts: Int, phase: Int? }
Load is phases.Rated { watts as :watts_at(1), phase as :phase }

fn breaker_for(hundreds: Int) -> Current {
  Amperes.from_ratio(100 * hundreds, 230, :down) else never
}

pub data Outcome { score: RankedScore, is_best: Bool }

pub fn Show.run(self, effort: Size = phases.default_effort) -> Outcome {
  var inventory = Inventory(230)
  for at, loads in @lists {
    first = inventory.devices.size
    records = List.filled_by(loads.size, index => {
      Load { watts: 100 * loads[index], phase: @ties.get(first + index) }
    })

    inventory.add(records, at + 1)
  }

  [l1, l2, l3] = @ratings
  plan = inventory.plan([breaker_for(l1), breaker_for(l2), breaker_for(l3)], effort)

  loads = @lists.flat_map(list => list)
  var unplaced = List.filled(@lists.size, 0)
  for device in plan.unplaced {
    unplaced[(device.priority else never) - 1] += loads[device.id]
  }

  totals = plan.phases.map(phase => phase.devices.sum(device => loads[device.id])).sorted()
  Outcome { score: (unplaced, totals[2] - totals[0]), is_best: plan.is_best }
}

// No plan can beat the model, and one that's called the best has to match it.
pub fn Show.allows(self, outcome: Outcome) -> Bool {
  if outcome.is_best { outcome.score == @best } else { outcome.score >= @best }
}

// Panics unless each show gets its best plan, and enough of them say so.
pub fn check(title: Str, shows: [Show], min_known: Int) {
  var known = 0
  for show in shows {
    outcome = show.run()
    if outcome.score != show.best { panic("{show} only got {outcome}") }
    if outcome.is_best { known += 1 }
  }

  Console.print("{title}: all {shows.size} are the best, and {known} say so")
  if known < min_known { panic("{title}: the search has got worse") }
}
