// Finds the best layout of some loads by branch and bound.
import ./currents { Currents }
import ./layouts { Goal, Layout, Load, Score, Tally, passes_over }
import ./plans { PhaseIndex }

// The loads are in order, largest first. They're added to `start`, which counts any others.
pub data Puzzle<n> {
  loads: [Load],
  start: Tally<n>,
  ratings: Currents,
  goal: Goal<n> = Goal {},
  reserved: F64 = 0.0,  // The phases have to keep this much room between them, for other ranks.

  // An allowance can be enough for a whole load, if that's tiny. This rules out spending it on one
  // that a less important load could make way for. It's only for a puzzle that has every load
  // that can be moved.
  is_strict: Bool = false,
}

// This is only for speed. One rank has nothing reserved, so its innermost loop can skip those
// tests.
const may_reserve<n>: Bool = n > 1

// If the search finished, no layout is better than `better`, or than the score to beat if it's
// none.
pub data Outcome<n> { better: Layout<n>?, is_finished: Bool, steps: Int }

// The first `depth` loads have been decided, and `choice` is for the last of them.
data Branch<n> { depth: Size, choice: PhaseIndex?, tally: Tally<n> }

// Looks for the best layout that beats a score, and gives up after about `max_steps` steps.
pub fn Puzzle.solve(self, to_beat: Score<n>, max_steps: Int) -> Outcome<n> {
  claim result.steps > 0

  var remaining = List.filled(@loads.size + 1, [0.0; n])
  for at, load in reverse @loads {
    remaining[at] = remaining[at + 1]
    remaining[at][load.rank] += load.current
  }

  last_tied = @loads.find_last_where(load => load.tie is not none) else -1
  var better: Layout<n>? = none, best = to_beat, steps = @loads.size + 1
  var choices = List<PhaseIndex?>.filled(@loads.size, none)
  var pending: List<Branch<n>> = [Branch { depth: 0, choice: none, tally: @start }]
  while steps < max_steps and pending.pop() is some(branch) {
    steps += 1
    if branch.depth > 0 { choices[branch.depth - 1] = branch.choice }

    if branch.depth < @loads.size {
      if @might_beat(best, branch.tally, remaining[branch.depth]) {
        @extend(branch, has_ties_left: branch.depth <= last_tied, edit pending)
      }
    } else if branch.tally.score(@goal) < best {
      steps += choices.size
      if @is_strict and passes_over(@loads, choices, @ratings - @start.totals) { continue }

      best = branch.tally.score(@goal)
      better = Layout { choices, tally: branch.tally }
    }
  }

  Outcome { better, is_finished: pending.is_empty(), steps }
}

// Returns false only if no way to decide the remaining current could beat `best`.
fn Puzzle.might_beat(self, best: Score<n>, tally: Tally<n>, remaining: [F64; n]) -> Bool {
  smallest = @loads[@loads.size - 1].current
  var room = 0.0
  for spare in (@ratings - tally.totals).phases {
    if spare >= smallest { room += spare }
  }

  if may_reserve<n> { room = min(room, @unreserved(tally)) }

  // `needed` is what it has to place to leave out no more than `best` does, of the ranks so far.
  var needed = 0.0
  for rank in 0..n {
    shortfall = remaining[rank] - min(remaining[rank], room - needed)
    unplaced = max(tally.unplaced[rank] + shortfall, @goal.allowances[rank])
    if unplaced != best.unplaced[rank] { return unplaced < best.unplaced[rank] }

    needed += max(remaining[rank] - (unplaced - tally.unplaced[rank]), 0.0)
  }

  // Even if the current could be poured in like water, the lightest phase would rise no higher.
  placeable = min(remaining.sum(), room)
  totals = tally.totals
  mean = (totals.sum() + placeable) / 3.0
  lighter_pair = (totals.sum() - totals.highest() + placeable) / 2.0
  lightest = min(min(totals.lowest() + placeable, lighter_pair), min(mean, @ratings.lowest()))
  heaviest = max(totals.highest(), (totals.sum() + needed) / 3.0)
  max(heaviest - lightest, 0.0) < best.gap
}

// Adds a branch for each choice for the next load, so that the lightest phase is tried first.
//
// Layouts that differ only by swapping two equal loads, or two phases that are alike, have the same
// score. So it skips any choice that such a swap would turn into an earlier one, where unplaced
// counts as the last. No two phases are alike while there are tied loads to come.
fn Puzzle.extend(self, branch: Branch<n>, has_ties_left: Bool, edit pending: List<Branch<n>>) {
  load = @loads[branch.depth]
  depth = branch.depth + 1
  pending.push(Branch { depth, choice: none, tally: branch.tally.plus(load, none) })

  if may_reserve<n> and load.current > @unreserved(branch.tally) { return }

  is_repeat = branch.depth > 0 and load == @loads[branch.depth - 1]
  earliest = if is_repeat { branch.choice else return } else { 0 }
  for index in reverse branch.tally.totals.lightest_first() {
    if index < earliest { continue }
    if not has_ties_left and @has_earlier_twin(branch.tally.totals, index) { continue }

    if load.fits(index, branch.tally.totals, @ratings) {
      pending.push(Branch { depth, choice: index, tally: branch.tally.plus(load, index) })
    }
  }
}

fn Puzzle.unreserved(self, tally: Tally<n>) -> F64 { (@ratings - tally.totals).sum() - @reserved }

fn Puzzle.has_earlier_twin(self, totals: Currents, index: PhaseIndex) -> Bool {
  for other in 0..index {
    is_level = totals.phases[other] == totals.phases[index]
    if is_level and @ratings.phases[other] == @ratings.phases[index] { return true }
  }

  false
}
