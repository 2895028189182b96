import random
import ./helpers { is_within, loads_of }
import ./plans { phase_indexes }

const anything = Score { unplaced: [1e9], gap: 0.0 }

fn puzzle_of(loads: [Load], start: Tally<1> = Tally {}) -> Puzzle<1> {
  Puzzle { loads, start, ratings: Currents {} + 16 }
}

test "loads are fitted around the ones that are already there" {
  start = Tally<1> { totals: Currents { phases: [9.0, 4.0, 7.0] } }
  outcome = puzzle_of(loads_of([5.0, 2.0]), start).solve(anything, 1000)
  expect outcome.is_finished and outcome.better?.choices == [1, 2]
}

test "a layout that's only as good as its rival isn't reported" {
  outcome = puzzle_of(loads_of([5.0, 5.0, 4.0])).solve(Score { unplaced: [0.0], gap: 1.0 }, 1000)
  expect outcome.is_finished and outcome.better is none
}

test "a search that runs out of steps says so" {
  expect not puzzle_of(loads_of([5.0, 4.0, 3.0, 2.0])).solve(anything, 7).is_finished
}

// The model. It tries all four places for each load.
fn best_from<n>(tally: Tally<n>, loads: [Load], ratings: Currents) -> Score<n> {
  load = loads.first() else return tally.score()
  var best = best_from(tally.plus(load, none), loads[1..], ratings)
  for index in phase_indexes {
    if load.tie is some(own) and own != index { continue }
    if tally.totals.phases[index] + load.current <= ratings.phases[index] {
      best = min(best, best_from(tally.plus(load, index), loads[1..], ratings))
    }
  }

  best
}

// Only an inventory that's too large to search at once gives a puzzle a start, in which phases can
// be level and have different ratings, or the other way round.
test "a puzzle with a start gets the model's score, however narrowly that beats its rival" {
  var rng = random.new(1)
  for _ in 0..2000 {
    loads = loads_of(List.filled_by(rng.below(7), _ => F64(rng.below(7))).sorted().reversed())
    var start = Tally { unplaced: [F64(rng.below(3))] }, ratings = Currents {}
    for index in phase_indexes {
      start = start.plus(Load { current: F64(2 * rng.below(4)) }, index)
      ratings += Currents.on(index, F64(6 + 4 * rng.below(3)))
    }

    puzzle = Puzzle { loads, start, ratings }
    best = best_from(start, loads, ratings)
    for rival in [anything, Score { ..best, gap: best.gap + 1.0 }] {
      outcome = puzzle.solve(rival, 1_000_000)
      layout = outcome.better else panic("it found nothing")
      expect outcome.is_finished and layout.tally.score() == best

      var recounted = start
      for at, load in loads { recounted = recounted.plus(load, layout.choices[at]) }
      expect recounted == layout.tally
    }

    expect puzzle.solve(best, 1_000_000).better is none
  }
}

// The model. It returns none if every layout leaves out more than the allowance.
fn least_gap(tally: Tally<1>, loads: [Load], ratings: Currents, allowance: F64) -> F64? {
  if tally.unplaced[0] > allowance or not is_within(tally.totals, ratings) { return none }

  load = loads.first() else return tally.totals.gap()
  choices: List<PhaseIndex?> = [0, 1, 2, none]
  gaps = choices.filter_map(choice => {
    least_gap(tally.plus(load, choice), loads[1..], ratings, allowance)
  })

  gaps.min()
}

test "within its allowance, a puzzle gets the most even layout" {
  var rng = random.new(1)
  for _ in 0..1000 {
    loads = loads_of(List.filled_by(rng.below(7), _ => F64(rng.below(9))).sorted().reversed())
    var ratings = Currents {}
    for index in phase_indexes { ratings += Currents.on(index, F64(4 + 3 * rng.below(3))) }

    allowance = best_from(Tally<1> {}, loads, ratings).unplaced[0] + F64(rng.below(5))
    gap = least_gap(Tally {}, loads, ratings, allowance) else panic("the best is allowed")
    puzzle = Puzzle { loads, start: Tally {}, ratings, goal: Goal { allowances: [allowance] } }
    outcome = puzzle.solve(Score { unplaced: [allowance], gap: gap + 1.0 }, 1_000_000)
    layout = outcome.better else panic("it found nothing")
    expect layout.tally.unplaced[0] <= allowance and layout.tally.totals.gap() == gap
    expect puzzle.solve(Score { unplaced: [allowance], gap }, 1_000_000).better is none
  }
}

test "with several ranks, a puzzle gets the model's score" {
  var rng = random.new(1)
  for _ in 0..1000 {
    loads = List
      .filled_by(rng.below(7), _ => Load { current: F64(rng.below(7)), rank: rng.below(3) })
      .sorted_by(load => (-load.current, load.rank))
    var start = Tally<3> {}, ratings = Currents {}
    for index in phase_indexes {
      start = start.plus(Load { current: F64(rng.below(3)) }, index)
      ratings += Currents.on(index, F64(2 + 3 * rng.below(3)))
    }

    puzzle = Puzzle { loads, start, ratings }
    best = best_from(start, loads, ratings)
    for rival in [Score { ..best, unplaced: [1e9; 3] }, Score { ..best, gap: best.gap + 1.0 }] {
      expect puzzle.solve(rival, 1_000_000).better?.tally.score() == best
    }

    expect puzzle.solve(best, 1_000_000).better is none
  }
}

test "with tied loads, a puzzle gets the model's score" {
  var rng = random.new(each(0..3))
  for _ in 0..1000 {
    ranks = rng.between(1, 3)
    loads = List
      .filled_by(rng.below(8), _ => Load {
        current: F64(rng.below(6)),
        rank: rng.below(ranks),
        tie: PhaseIndex.of(rng.below(6)),
      })
      .sorted_by(load => (-load.current, load.tie else 3, load.rank))
    var start = Tally<3> {}, ratings = Currents {}
    for index in phase_indexes {
      start = start.plus(Load { current: F64(rng.below(2)) }, index)
      ratings += Currents.on(index, F64(3 + 4 * rng.below(3)))
    }

    puzzle = Puzzle { loads, start, ratings }
    best = best_from(start, loads, ratings)
    for rival in [Score { ..best, unplaced: [1e9; 3] }, Score { ..best, gap: best.gap + 1.0 }] {
      expect puzzle.solve(rival, 1_000_000).better?.tally.score() == best
    }

    expect puzzle.solve(best, 1_000_000).better is none
  }
}
