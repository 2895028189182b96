const anything = Score { unplaced: 1e9, spread: 0.0 }

fn puzzle_of(loads: [F64], start: Tally = Tally {}) -> Puzzle {
  Puzzle { loads, start, ratings: Currents {} + 16 }
}

test "loads are fitted around the ones that are already there" {
  start = Tally { totals: Currents { phases: [9.0, 4.0, 7.0] } }
  outcome = puzzle_of([5.0, 2.0], start).solve(anything, 1000)
  expect outcome.is_finished and outcome.better?.choices == [1, 2]
}

test "a layout that only ties isn't reported" {
  outcome = puzzle_of([5.0, 5.0, 4.0]).solve(Score { unplaced: 0.0, spread: 1.0 }, 1000)
  expect outcome.is_finished and outcome.better is none
}

test "a search that runs out of steps says so" {
  expect not puzzle_of([5.0, 4.0, 3.0, 2.0]).solve(anything, 7).is_finished
}
