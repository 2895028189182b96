// Plans at more than the usual effort, which takes too long for a test that isn't optimized.
import phases { Amperes, Current, Inventory, Plan, PhaseNumber, Priority, default_effort }
import random

// So many equal devices, at 230 V and a power factor of 1.
data Batch { count: Size, watts: Int, level: Priority, leg: PhaseNumber? = none }

Batch is phases.Rated {
  watts as :watts_at(1), level as :priority, leg as :phase
  skip count
}

data Job { records: List<Batch>, ratings: [Current; 3] }

fn Job.new(batches: [Batch], ratings: [Current; 3]) -> Job {
  Job { records: batches.flat_map(batch => List.filled(batch.count, batch)), ratings }
}

fn Job.plan(self, effort: Size = default_effort) -> Plan {
  var inventory = Inventory(230)
  inventory.add(@records)
  inventory.plan(@ratings, effort)
}

// The watts that are left out of each priority from 1 to 9.
fn Job.left_out(self, plan: Plan) -> [Int; 9] {
  var watts = [0; 9]
  for device in plan.unplaced {
    watts[@records[device.id].level - 1] += @records[device.id].watts
  }

  watts
}

fn check_full_supply() {
  job = Job(
    [
      Batch { count: 72, watts: 575, level: 1 },
      Batch { count: 459, watts: 150, level: 2 },
      Batch { count: 534, watts: 130, level: 3 },
      Batch { count: 120, watts: 575, level: 3 },
    ],
    [200; 3],
  )

  for times in [1, 2, 10] {
    left_out = job.left_out(job.plan(times * default_effort))
    placed = job.records.sum(record => record.watts) - left_out.sum()
    if placed != 138_000 or left_out[..2].sum() > 0 {
      panic("{times} times the effort placed {placed} W, and left out {left_out}")
    }
  }
}

fn check_four_priorities() {
  job = Job(
    [
      Batch { count: 34, watts: 650, level: 1 },
      Batch { count: 64, watts: 130, level: 1 },
      Batch { count: 51, watts: 300, level: 2 },
      Batch { count: 17, watts: 300, level: 3 },
      Batch { count: 145, watts: 130, level: 3 },
      Batch { count: 94, watts: 130, level: 4 },
      Batch { count: 16, watts: 1200, level: 4 },
    ],
    [100; 3],
  )

  (usual, longer) = (job.left_out(job.plan()), job.left_out(job.plan(10 * default_effort)))
  if usual[..2].sum() > 0 or usual[2] != 690 { panic("the usual effort left out {usual}") }
  if longer[..2].sum() > 0 or longer[2] > 690 { panic("ten times the effort left out {longer}") }
}

fn check_more_effort_helps() {
  job = Job(
    [
      Batch { count: 149, watts: 1100, level: 1 },
      Batch { count: 70, watts: 1600, level: 1 },
      Batch { count: 10, watts: 100, level: 9 },
    ],
    [400; 3],
  )

  if job.left_out(job.plan(10 * default_effort))[0] > 0 {
    panic("ten times the effort left out some of priority 1")
  }
}

// Dozens of devices of a few sizes, on a supply that's about full.
fn some_job(edit rng: random.Rng, levels: Int, has_ties: Bool) -> Job {
  batches = List.filled_by(rng.between(4, 9), _ => Batch {
    count: rng.between(3, 20),
    watts: rng.between(100, 1600),
    level: rng.between(1, levels),
    leg: if has_ties { PhaseNumber.of(rng.below(9)) } else { none },
  })

  rating = batches.sum(batch => batch.count * batch.watts) / 690 * rng.between(70, 105) / 100
  Job(batches, [Amperes(rating); 3])
}

// Lower is better. It goes by the true watts, so rounding doesn't come into it.
fn Job.score(self, plan: Plan) -> (List<Int>, Int) {
  totals = plan.phases.map(phase => phase.devices.sum(device => @records[device.id].watts)).sorted()
  (@left_out(plan).list(), totals[2] - totals[0])
}

fn check_drawn_jobs() {
  var rng = random.new(1), better = 0, worse = 0
  for at in 0..30 {
    job = some_job(edit rng, levels: 1 + at % 4, has_ties: at % 3 == 0)
    (usual, longer) = (job.score(job.plan()), job.score(job.plan(default_effort * 5 / 4)))
    if longer < usual { better += 1 }
    if longer > usual { worse += 1 }
  }

  Console.print("More effort made {better} plans better, and {worse} worse")
  if worse > 0 { panic("more effort gave a worse plan") }
  if better == 0 { panic("more effort never helped") }
}

fn main() {
  check_drawn_jobs()
  check_more_effort_helps()
  check_full_supply()
  check_four_priorities()
}
