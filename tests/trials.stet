// Inventories of 20 to 100 devices, with many equal ones, whose best score a model has worked out.
import phases { Amperes, Current, Inventory }
import random
import ./models { Batch, Score }

// The numbers are in nanoamperes.
pub data Trial { loads: List<Int>, ratings: [Int; 3], best: Score }

// Up to eight sizes of device, which are all multiples of one step, so that ties are common.
pub fn Trial.in_steps(edit rng: random.Rng) -> Trial {
  count = rng.between(20, 100)
  sizes = List.filled_by(rng.between(2, 8), _ => rng.between(1, max(3, 400 / count)))
  loads = List.filled_by(count, _ => sizes[rng.below(sizes.size)])
  var ratings = ratings_for(loads, edit rng)
  for edit rating in ratings { rating = min(rating, 63) }
  (unplaced, spread) = models.best_by_totals(loads, ratings)

  step = rng.choice([1, 434_782_608]) else never
  for edit rating in ratings { rating *= step }
  Trial { loads: loads.map(load => load * step), ratings, best: (unplaced * step, spread * step) }
}

// A few sizes of device from 50 to 3,000 W at 230 V, which seldom add up to the same total twice.
pub fn Trial.in_batches(edit rng: random.Rng, kinds: Size, max_count: Size) -> Trial {
  count = rng.between(20, max_count)
  batches = List.filled_by(kinds, at => Batch {
    load: rng.between(50, 3000) * 1_000_000_000 / 230,
    count: (count + at) / kinds,
  })

  var loads = models.loads_of(batches)
  rng.shuffle(edit loads)
  ratings = ratings_for(loads, edit rng)
  Trial { loads, ratings, best: models.best_by_batches(batches, ratings) }
}

// The supply is about as likely to be too small as not, and some have a weaker phase.
fn ratings_for(loads: [Int], edit rng: random.Rng) -> [Int; 3] {
  rating = loads.sum() / 3 * rng.between(70, 130) / 100
  var ratings = [rating; 3]
  if rng.chance(0.3) { ratings[rng.below(3)] = rating * 2 / 3 }
  ratings
}

data Load { amps: Amperes }
Load is phases.Rated { amps as :amperes }

pub data Outcome { score: Score, is_best: Bool }

pub fn Trial.run(self, effort: Size = phases.default_effort) -> Outcome {
  var inventory = Inventory(230)
  inventory.add(@loads.map(load => Load { amps: Amperes.units(load) }))

  [l1, l2, l3] = @ratings
  plan = inventory.plan([Amperes.units(l1), Amperes.units(l2), Amperes.units(l3)], effort)
  [a, b, c] = plan.phases
  totals = [a.current.units, b.current.units, c.current.units]
  Outcome { score: models.score_of(totals, @loads.sum()), is_best: plan.is_best }
}

// No plan can beat the model, and one that's called the best has to match it.
pub fn Trial.allows(self, outcome: Outcome) -> Bool {
  if outcome.is_best { outcome.score == @best } else { outcome.score >= @best }
}
