// Compares plans for 20 to 100 devices with the best there are, at the default effort. That's too
// slow for a test that isn't optimized.
//
// The search isn't bound to find the best plan. The floors below are just under what it reaches
// today, so that a change can't make it worse unnoticed.
import phases
import random
import /tests/models { Batch }
import /tests/trials { Trial }

fn check(title: Str, trials: [Trial], min_found: Int, min_known: Int) {
  var found = 0, known = 0
  for trial in trials {
    outcome = trial.run()
    if not trial.allows(outcome) { panic("{trial} can't have {outcome}") }
    if outcome.score == trial.best { found += 1 }
    if outcome.is_best { known += 1 }

    (unplaced, spread) = outcome.score
    (least_unplaced, least_spread) = trial.best
    margin = trial.ratings.sum() / 100
    if unplaced > least_unplaced + margin or spread > least_spread + margin {
      panic("{trial} got {outcome}, which is off by more than 1% of the supply")
    }

    if least_unplaced == 0 and outcome.score != trial.best {
      panic("{trial} has room for everything, but only got {outcome}")
    }
  }

  Console.print("{title}: of {trials.size}, {found} are the best and {known} say so")
  if found < min_found or known < min_known { panic("{title}: the search has got worse") }
}

// At the default effort, this inventory's plan leaves out 3 A more than it has to.
fn check_more_effort() {
  batches = [Batch { load: 2289, count: 42 }, Batch { load: 1546, count: 43 }]
  ratings = [31_433, 47_150, 47_150]
  best = models.best_by_batches(batches, ratings)
  trial = Trial { loads: models.loads_of(batches), ratings, best }

  outcome = trial.run(effort: 10 * phases.default_effort)
  if not outcome.is_best or outcome.score != trial.best { panic("{trial} still got {outcome}") }
}

fn main() {
  var rng = random.new(1)
  in_steps = List.filled_by(200, _ => Trial.in_steps(edit rng))
  two_sizes = List.filled_by(200, _ => Trial.in_batches(edit rng, 2, 100))
  three_sizes = List.filled_by(60, _ => Trial.in_batches(edit rng, 3, 60))
  four_sizes = List.filled_by(40, _ => Trial.in_batches(edit rng, 4, 32))
  round_watts = List.filled_by(100, _ => Trial.in_round_watts(edit rng))

  check("In steps", in_steps, min_found: 199, min_known: 152)
  check("Two sizes", two_sizes, min_found: 193, min_known: 173)
  check("Three sizes", three_sizes, min_found: 59, min_known: 58)
  check("Four sizes", four_sizes, min_found: 39, min_known: 39)
  check("Round watts", round_watts, min_found: 99, min_known: 60)
  check_more_effort()
}
