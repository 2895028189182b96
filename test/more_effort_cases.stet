// Particular inventories at more than the usual effort. The drawn ones are in a script of their own
// beside this, so that each takes well under a minute.
import phases { default_effort }
import /tests/support/models { Batch }
import /tests/support/trials { Trial }

fn check_full_supply() {
  trial = Trial.on_breakers(
    [
      Batch { count: 72, watts: 575, priority: 1 },
      Batch { count: 459, watts: 150, priority: 2 },
      Batch { count: 534, watts: 130, priority: 3 },
      Batch { count: 120, watts: 575, priority: 3 },
    ],
    amperes: 200,
  )

  for times in [1, 2, 10] {
    left_out = trial.run(times * default_effort).score.unplaced
    placed = trial.appliances.sum(each => each.watts) - left_out.sum()
    if placed != 138_000 or left_out[..2].sum() > 0 {
      panic("{times} times the effort placed {placed} W, and left out {left_out}")
    }
  }
}

fn check_four_priorities() {
  trial = Trial.on_breakers(
    [
      Batch { count: 34, watts: 650, priority: 1 },
      Batch { count: 64, watts: 130, priority: 1 },
      Batch { count: 51, watts: 300, priority: 2 },
      Batch { count: 17, watts: 300, priority: 3 },
      Batch { count: 145, watts: 130, priority: 3 },
      Batch { count: 94, watts: 130, priority: 4 },
      Batch { count: 16, watts: 1200, priority: 4 },
    ],
    amperes: 100,
  )

  usual = trial.run().score.unplaced
  longer = trial.run(10 * default_effort).score.unplaced
  if usual[..2].sum() > 0 or usual[2] != 690 { panic("the usual effort left out {usual}") }
  if longer[..2].sum() > 0 or longer[2] > 690 { panic("ten times the effort left out {longer}") }
}

fn check_more_effort_helps() {
  trial = Trial.on_breakers(
    [
      Batch { count: 149, watts: 1100, priority: 1 },
      Batch { count: 70, watts: 1600, priority: 1 },
      Batch { count: 10, watts: 100, priority: 9 },
    ],
    amperes: 400,
  )

  if trial.run(10 * default_effort).score.unplaced[0] > 0 {
    panic("ten times the effort left out some of priority 1")
  }
}

// At the usual effort, this inventory's plan leaves out 3 A more than it has to.
fn check_more_effort_finds_the_best() {
  batches = [Batch { count: 42, watts: 2289 }, Batch { count: 43, watts: 1546 }]
  trial = Trial { appliances: models.appliances_of(batches), ratings: [31_433, 47_150, 47_150] }

  outcome = trial.run(10 * default_effort)
  if not outcome.is_best or outcome.score != models.best_by_batches(batches, trial.ratings) {
    panic("{trial} still got {outcome}")
  }
}

fn main() {
  check_more_effort_finds_the_best()
  check_more_effort_helps()
  check_full_supply()
  check_four_priorities()
}
