// Compares drawn inventories' usual plans with those of a longer search.
import phases { PhaseNumber, default_effort }
import random
import /tests/support/models { Batch }
import /tests/support/trials { Trial }

// Dozens of devices of a few sizes, on a supply that's about full.
fn some_trial(edit rng: random.Rng, priorities: Int, has_ties: Bool) -> Trial {
  batches = List.filled_by(rng.between(4, 9), _ => Batch {
    count: rng.between(3, 20),
    watts: rng.between(100, 1600),
    priority: rng.between(1, priorities),
    phase: if has_ties { PhaseNumber.of(rng.below(9)) } else { none },
  })

  amperes = batches.sum(batch => batch.count * batch.watts) / 690 * rng.between(70, 105) / 100
  Trial.on_breakers(batches, amperes)
}

fn main() {
  var rng = random.new(1), better = 0, worse = 0
  for at in 0..30 {
    trial = some_trial(edit rng, priorities: 1 + at % 4, has_ties: at % 3 == 0)
    (usual, longer) = (trial.run().score, trial.run(default_effort * 5 / 4).score)
    if longer < usual { better += 1 }
    if longer > usual { worse += 1 }
  }

  Console.print("More effort made {better} plans better, and {worse} worse")
  if worse > 0 { panic("more effort gave a worse plan") }
  if better == 0 { panic("more effort never helped") }
}
