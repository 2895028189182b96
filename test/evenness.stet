// Compares plans for 20 to 100 devices with the best there are, at the default effort. That's too
// slow for a test that isn't optimized.
//
// The search isn't bound to find the best plan. The floors below are just under what it reaches
// today, so that a change can't make it worse unnoticed.
import random
import /tests/support/samples
import /tests/support/trials { check }

fn main() {
  var rng = random.new(1)
  in_steps = List.filled_by(200, _ => samples.in_steps(edit rng))
  two_sizes = List.filled_by(200, _ => samples.in_batches(edit rng, 2, 100))
  three_sizes = List.filled_by(60, _ => samples.in_batches(edit rng, 3, 60))
  four_sizes = List.filled_by(40, _ => samples.in_batches(edit rng, 4, 32))
  round_watts = List.filled_by(100, _ => samples.in_round_watts(edit rng))

  check("In steps", in_steps, min_found: 199, min_known: 152)
  check("Two sizes", two_sizes, min_found: 193, min_known: 173)
  check("Three sizes", three_sizes, min_found: 59, min_known: 58)
  check("Four sizes", four_sizes, min_found: 39, min_known: 39)
  check("Round watts", round_watts, min_found: 99, min_known: 60)
}
