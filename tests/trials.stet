// Inventories of 20 to 100 devices, with many equal ones, whose best score a model has worked out.
import phases { Amperes, Current, Inventory, Voltage }
import random
import ./models { Batch, Score }

// The numbers are in whole watts, so the models never see a rounded current.
pub data Trial { loads: List<Int>, ratings: [Int; 3], best: Score, voltage: Voltage = 230 }

// Here a watt draws one nanoampere, which finds any bound that's off by one.
pub const gigavolt: Voltage = 1_000_000_000

// Up to eight sizes of device, which are small whole numbers so that ties are common.
fn with_ties(edit rng: random.Rng) -> Trial {
  count = rng.between(20, 100)
  sizes = List.filled_by(rng.between(2, 8), _ => rng.between(1, max(3, 400 / count)))
  loads = List.filled_by(count, _ => sizes[rng.below(sizes.size)])
  var ratings = ratings_for(loads, edit rng)
  for edit rating in ratings { rating = min(rating, 63) }
  Trial { loads, ratings, best: models.best_by_totals(loads, ratings), voltage: gigavolt }
}

fn Trial.scaled(self, step: Int, voltage: Voltage) -> Trial {
  var ratings = @ratings
  for edit rating in ratings { rating *= step }
  best = (@best.0 * step, @best.1 * step)
  Trial { loads: @loads.map(load => load * step), ratings, best, voltage }
}

// No current needs rounding, so the ties are exact.
pub fn Trial.in_steps(edit rng: random.Rng) -> Trial {
  trial = with_ties(edit rng)
  trial.scaled(rng.choice([1, 434_782_608]) else never, gigavolt)
}

// Rounding leaves each tie a few nanoamperes out.
pub fn Trial.in_round_watts(edit rng: random.Rng) -> Trial { with_ties(edit rng).scaled(100, 230) }

// A few sizes of device from 50 to 3,000 W at 230 V, which seldom add up to the same total twice.
pub fn Trial.in_batches(edit rng: random.Rng, kinds: Size, max_count: Size) -> Trial {
  count = rng.between(20, max_count)
  batches =
    List.filled_by(kinds, at => Batch { load: rng.between(50, 3000), count: (count + at) / kinds })

  var loads = models.loads_of(batches)
  rng.shuffle(edit loads)
  ratings = ratings_for(loads, edit rng)
  Trial { loads, ratings, best: models.best_by_batches(batches, ratings) }
}

// The supply is about as likely to be too small as not, and some have a weaker phase.
fn ratings_for(loads: [Int], edit rng: random.Rng) -> [Int; 3] {
  rating = loads.sum() / 3 * rng.between(70, 130) / 100
  var ratings = [rating; 3]
  if rng.chance(0.3) { ratings[rng.below(3)] = rating * 2 / 3 }
  ratings
}

data Load { watts: Int }
Load is phases.Rated { watts as :watts_at(1) }

fn Trial.breaker_for(self, watts: Int) -> Current {
  Amperes.from_ratio(watts, @voltage.to_int(:down), :down) else never
}

pub data Outcome { score: Score, is_best: Bool }

pub fn Trial.run(self, effort: Size = phases.default_effort) -> Outcome {
  var inventory = Inventory(@voltage)
  inventory.add(@loads.map(watts => Load { watts }))

  [l1, l2, l3] = @ratings
  plan = inventory.plan([@breaker_for(l1), @breaker_for(l2), @breaker_for(l3)], effort)
  Outcome { score: score_of(plan, @loads), is_best: plan.is_best }
}

// Scores a plan by what its devices really draw, which `loads` gives for each id.
pub fn score_of(plan: phases.Plan, loads: [Int]) -> Score {
  var totals = [0, 0, 0]
  for index, phase in plan.phases {
    totals[index] = phase.devices.sum(device => loads[device.id])
  }

  models.score_of(totals, loads.sum())
}

// No plan can beat the model, and one that's called the best has to match it.
pub fn Trial.allows(self, outcome: Outcome) -> Bool {
  if outcome.is_best { outcome.score == @best } else { outcome.score >= @best }
}
