// Plans an inventory that's given in whole watts, and scores the plan by those watts.
import phases { Amperes, Current, Inventory, Plan, Voltage }
import ./models { Appliance, Batch, Score }

// The ratings are in watts too.
pub data Trial { appliances: List<Appliance>, ratings: [Int; 3], voltage: Voltage = 230 }

// Here a watt draws one nanoampere, which finds any bound that's off by one.
pub const gigavolt: Voltage = 1_000_000_000

pub fn Trial.on_breakers(batches: [Batch], amperes: Int) -> Trial {
  Trial { appliances: models.appliances_of(batches), ratings: [230 * amperes; 3] }
}

fn Trial.breaker_for(self, watts: Int) -> Current {
  Amperes.from_ratio(watts, @voltage.to_int(:down), :down) else never
}

pub data Outcome { score: Score, is_best: Bool }

pub fn Trial.run(self, effort: Size = phases.default_effort) -> Outcome {
  var inventory = Inventory(@voltage)
  inventory.add(@appliances)

  [l1, l2, l3] = @ratings
  plan = inventory.plan([@breaker_for(l1), @breaker_for(l2), @breaker_for(l3)], effort)
  Outcome { score: score_of(plan, @appliances), is_best: plan.is_best }
}

// Scores a plan by what its devices really draw, which `appliances` gives for each id.
pub fn score_of(plan: Plan, appliances: [Appliance]) -> Score {
  var totals = [0, 0, 0]
  for index, phase in plan.phases {
    totals[index] = phase.devices.sum(device => appliances[device.id].watts)
  }

  var score = Score { gap: models.gap_of(totals) }
  for device in plan.unplaced {
    score.unplaced[appliances[device.id].rank()] += appliances[device.id].watts
  }

  score
}

// A trial whose best score a model has worked out.
pub data Solved { trial: Trial, best: Score }

// The model needs small numbers, so the loads and ratings are given in steps of so many watts.
pub fn Solved.new(steps: [Appliance], ratings: [Int; 3], step: Int, voltage: Voltage) -> Solved {
  var best = models.best_by_totals(steps, ratings)
  for edit unplaced in best.unplaced { unplaced *= step }
  best.gap *= step

  var trial = Trial { appliances: steps, ratings, voltage }
  for edit appliance in trial.appliances { appliance.watts *= step }
  for edit rating in trial.ratings { rating *= step }
  Solved { trial, best }
}

// No plan can beat the model, and one that's called the best has to match it.
pub fn Solved.allows(self, outcome: Outcome) -> Bool {
  if outcome.is_best { outcome.score == @best } else { outcome.score >= @best }
}

// Plans each sample at the usual effort. It panics unless `min_found` of them get their best plan,
// `min_known` say so, and the others come close.
pub fn check(title: Str, samples: [Solved], min_found: Int, min_known: Int) {
  var found = 0, known = 0
  for sample in samples {
    outcome = sample.trial.run()
    (score, best) = (outcome.score, sample.best)
    if not sample.allows(outcome) { panic("{sample} can't have {outcome}") }
    if score == best { found += 1 }
    if outcome.is_best { known += 1 }

    margin = sample.trial.ratings.sum() / 100
    if score.unplaced.sum() > best.unplaced.sum() + margin or score.gap > best.gap + margin {
      panic("{sample} got {outcome}, which is off by more than 1% of the supply")
    }

    if best.unplaced.sum() == 0 and score != best {
      panic("{sample} has room for everything, but only got {outcome}")
    }
  }

  Console.print("{title}: of {samples.size}, {found} are the best and {known} say so")
  if found < min_found or known < min_known { panic("{title}: the search has got worse") }
}
