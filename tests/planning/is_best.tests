// These cut the search short, to see that `is_best` stays honest. test/evenness.stet checks how
// good the plans are at the default effort.
import random
import /tests/support/models { Batch, Score }
import /tests/support/samples
import /tests/support/trials { Solved, Trial, gigavolt }

type Small = Int where 0 <= it <= 6
type Few = List<(Small, Small)> where it.size <= 3
type Limit = Int where 0 <= it <= 24

test "the two models agree" (few: Few, ratings: (Limit, Limit, Limit)) {
  batches = few.map(((watts, count)) => Batch { count, watts })
  limits: [Int; 3] = [ratings.0, ratings.1, ratings.2]
  expect models.best_by_batches(batches, limits)
    == models.best_by_totals(models.appliances_of(batches), limits)
}

test "a plan for 20 to 100 devices is only called the best if it is" (seed: u64) {
  var rng = random.new(seed)
  sample = if rng.chance(0.5) {
    samples.in_steps(edit rng)
  } else {
    samples.in_batches(edit rng, 2, 40)
  }

  for effort in [0, 300, 3000, 20_000] { expect sample.allows(sample.trial.run(effort)) }
}

test "wherever the search is stopped, it only calls the best plan the best" {
  ratings = each([9, 9, 9], [8, 8, 8], [12, 9, 4], [20, 20, 20])
  sample = Solved(samples.equals([5, 5, 4, 4, 3, 3, 3]), ratings, step: 1, voltage: gigavolt)

  for effort in 0..1000 { expect sample.allows(sample.trial.run(effort)) }
  expect not sample.trial.run(effort: 0).is_best and sample.trial.run().is_best
}

test "the same goes for a search that's stopped between two plans that leave out the same watts" {
  appliances = samples.equals([3500, 3500, 2500, 2000, 2000, 1500])
  sample = Solved {
    trial: Trial { appliances, ratings: [4600; 3] },
    best: Score.of_equals(3500, gap: 500),
  }

  for effort in 0..1000 { expect sample.allows(sample.trial.run(effort)) }
  expect sample.trial.run(effort: 1000).is_best
}

test "a plan of mixed priorities is only called the best if it is" {
  var rng = random.new(each(0..20))
  sample = samples.with_priorities(edit rng, each(12, 41))
  for effort in [0, 300, 3000, 20_000] { expect sample.allows(sample.trial.run(effort)) }
}

test "that holds whichever priority the search is stopped in" {
  lists: List<List<Int>> = [[5, 5, 4], [7, 4, 3, 3], [3, 2, 2], [1, 1]]
  ratings = each([9, 9, 9], [12, 9, 4], [13, 13, 13])
  sample = samples.in_hundreds(samples.ranked(lists), ratings)

  for effort in 0..3000 by 7 { expect sample.allows(sample.trial.run(effort)) }
  expect not sample.trial.run(effort: 0).is_best and sample.trial.run().is_best
}

test "a plan with ties is only called the best if it is" {
  var rng = random.new(each(0..20))
  sample = samples.with_ties(edit rng, each(12, 41), rng.between(1, 3))
  for effort in [0, 300, 3000, 20_000] { expect sample.allows(sample.trial.run(effort)) }
}
