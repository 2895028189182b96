// Compares drawn inventories' usual plans with those of a longer search.
import phases { Amperes, PhaseNumber, default_effort }
import random
import /tests/jobs { Batch, Job }

// Dozens of devices of a few sizes, on a supply that's about full.
fn some_job(edit rng: random.Rng, levels: Int, has_ties: Bool) -> Job {
  batches = List.filled_by(rng.between(4, 9), _ => Batch {
    count: rng.between(3, 20),
    watts: rng.between(100, 1600),
    level: rng.between(1, levels),
    leg: if has_ties { PhaseNumber.of(rng.below(9)) } else { none },
  })

  rating = batches.sum(batch => batch.count * batch.watts) / 690 * rng.between(70, 105) / 100
  Job(batches, [Amperes(rating); 3])
}

fn main() {
  var rng = random.new(1), better = 0, worse = 0
  for at in 0..30 {
    job = some_job(edit rng, levels: 1 + at % 4, has_ties: at % 3 == 0)
    (usual, longer) = (job.score(job.plan()), job.score(job.plan(default_effort * 5 / 4)))
    if longer < usual { better += 1 }
    if longer > usual { worse += 1 }
  }

  Console.print("More effort made {better} plans better, and {worse} worse")
  if worse > 0 { panic("more effort gave a worse plan") }
  if better == 0 { panic("more effort never helped") }
}
