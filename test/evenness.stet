// Compares plans for 20 to 100 devices with the best there are, at the default effort. That's too
// slow for a test that isn't optimized.
//
// The search isn't bound to find the best plan. The floors below are just under what it reaches
// today, so that a change can't make it worse unnoticed.
import random
import /tests/trials { Trial }

fn check(title: Str, trials: [Trial], min_found: Int, min_known: Int) {
  var found = 0, known = 0
  for trial in trials {
    outcome = trial.run()
    if not trial.allows(outcome) { panic("{trial} can't have {outcome}") }
    if outcome.score == trial.best { found += 1 }
    if outcome.is_best { known += 1 }

    (unplaced, spread) = outcome.score
    (least_unplaced, least_spread) = trial.best
    margin = trial.ratings.sum() / 100
    if unplaced > least_unplaced + margin or spread > least_spread + margin {
      panic("{trial} got {outcome}, which is off by more than 1% of the supply")
    }

    if least_unplaced == 0 and outcome.score != trial.best {
      panic("{trial} has room for everything, but only got {outcome}")
    }
  }

  Console.print("{title}: of {trials.size}, {found} are the best and {known} say so")
  if found < min_found or known < min_known { panic("{title}: the search has got worse") }
}

fn main() {
  var rng = random.new(1)
  in_steps = List.filled_by(200, _ => Trial.in_steps(edit rng))
  two_sizes = List.filled_by(200, _ => Trial.in_batches(edit rng, 2, 100))
  three_sizes = List.filled_by(60, _ => Trial.in_batches(edit rng, 3, 60))
  four_sizes = List.filled_by(40, _ => Trial.in_batches(edit rng, 4, 32))

  check("In steps", in_steps, min_found: 199, min_known: 152)
  check("Two sizes", two_sizes, min_found: 193, min_known: 173)
  check("Three sizes", three_sizes, min_found: 59, min_known: 58)
  check("Four sizes", four_sizes, min_found: 39, min_known: 39)
}
