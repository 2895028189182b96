// Random inventories of up to 100 devices, each with its best score.
import phases { PhaseNumber }
import random
import ./models { Appliance, Batch }
import ./trials { Solved, Trial, gigavolt }

pub fn equals(watts: [Int]) -> List<Appliance> { watts.map(each => Appliance { watts: each }) }

// The first list has priority 1, the second has priority 2, and so on.
pub fn ranked(lists: [List<Int>]) -> List<Appliance> {
  var appliances = List<Appliance>()
  for at, list in lists {
    appliances.append(list.map(watts => Appliance { watts, priority: at + 1 }))
  }

  appliances
}

// At 230 V, rounding puts equal sums of these a few nanoamperes apart.
pub fn in_hundreds(hundreds: [Appliance], ratings: [Int; 3]) -> Solved {
  Solved(hundreds, ratings, step: 100, voltage: 230)
}

// Each breaker is for some percentage of a third of the load, and sometimes one is weaker.
fn ratings_for(
  edit rng: random.Rng,
  appliances: [Appliance],
  percent: Int,
  max_rating: Int = Int.max_value(),
) -> [Int; 3] {
  rating = min(appliances.sum(each => each.watts) / 3 * percent / 100, max_rating)
  var ratings = [rating; 3]
  if rng.chance(0.3) { ratings[rng.below(3)] = rating * 2 / 3 }
  ratings
}

// The most that models.best_by_totals can take.
const max_steps = 63

// Up to eight sizes of device, which are small whole numbers so that equal scores are common.
fn few_sizes(edit rng: random.Rng) -> (List<Appliance>, [Int; 3]) {
  count = rng.between(20, 100)
  sizes = List.filled_by(rng.between(2, 8), _ => rng.between(1, max(3, 400 / count)))
  appliances = equals(List.filled_by(count, _ => sizes[rng.below(sizes.size)]))
  percent = rng.between(70, 130)
  var ratings = ratings_for(edit rng, appliances, percent)
  for edit rating in ratings { rating = min(rating, max_steps) }
  (appliances, ratings)
}

// No current needs rounding, so equal sums are exactly equal.
pub fn in_steps(edit rng: random.Rng) -> Solved {
  (steps, ratings) = few_sizes(edit rng)
  Solved(steps, ratings, step: rng.choice([1, 434_782_608]) else never, voltage: gigavolt)
}

pub fn in_round_watts(edit rng: random.Rng) -> Solved {
  (hundreds, ratings) = few_sizes(edit rng)
  in_hundreds(hundreds, ratings)
}

// A few sizes of device from 50 to 3,000 W at 230 V, which seldom add up to the same total twice.
pub fn in_batches(edit rng: random.Rng, kinds: Size, max_count: Size) -> Solved {
  count = rng.between(20, max_count)
  batches =
    List.filled_by(kinds, at => Batch { count: (count + at) / kinds, watts: rng.between(50, 3000) })

  var appliances = models.appliances_of(batches)
  rng.shuffle(edit appliances)
  percent = rng.between(70, 130)
  ratings = ratings_for(edit rng, appliances, percent)
  Solved { trial: Trial { appliances, ratings }, best: models.best_by_batches(batches, ratings) }
}

// Two to nine priorities, which have nothing to do with size.
pub fn with_priorities(edit rng: random.Rng, count: Size) -> Solved {
  var lists = List.filled(rng.between(2, 9), List<Int>())
  for _ in 0..count {
    lists[rng.below(lists.size)].push(rng.between(1, 480 / count))
  }

  (appliances, percent) = (ranked(lists), rng.between(50, 105))
  in_hundreds(appliances, ratings_for(edit rng, appliances, percent, max_steps))
}

// Many small devices matter most, and have to be moved out of the way of a few large ones.
pub fn with_lights_first(edit rng: random.Rng) -> Solved {
  lights = List.filled_by(rng.between(20, 60), _ => rng.between(1, 2))
  heaters = List.filled_by(rng.between(4, 12), _ => rng.between(20, 60))
  others = List.filled_by(rng.between(5, 20), _ => rng.between(3, 20))
  in_hundreds(ranked([lights, heaters, others]), [rng.between(50, max_steps); 3])
}

// Up to half of the devices are tied, often mostly to one phase, and the supply may or may not be
// short.
pub fn with_ties(edit rng: random.Rng, count: Size, priorities: Size) -> Solved {
  var lists = List.filled(priorities, List<Int>())
  for _ in 0..count {
    lists[rng.below(lists.size)].push(rng.between(1, 300 / count + 2))
  }

  var appliances = ranked(lists)
  (share, wired) = (rng.float() / 2.0, List.filled_by(3, _ => PhaseNumber(rng.between(1, 3))))
  for edit appliance in appliances {
    if rng.chance(share) { appliance.phase = wired[rng.below(3)] }
  }

  percent = rng.between(60, 130)
  in_hundreds(appliances, ratings_for(edit rng, appliances, percent, max_steps))
}

// A few large devices have to be packed around many small ones that are tied.
pub fn with_tied_lights(edit rng: random.Rng, priorities: Size) -> Solved {
  var lists = List.filled(priorities, List<Int>())
  for _ in 0..rng.between(20, 60) { lists[rng.below(lists.size)].push(rng.between(1, 2)) }
  for _ in 0..rng.between(4, 10) { lists[rng.below(lists.size)].push(rng.between(8, 35)) }

  var appliances = ranked(lists)
  wired = List.filled_by(3, _ => PhaseNumber(rng.between(1, 3)))
  for edit appliance in appliances {
    if appliance.watts <= 2 and rng.chance(0.9) { appliance.phase = wired[rng.below(3)] }
  }

  in_hundreds(appliances, [rng.between(45, max_steps); 3])
}
