// Looks for the best phase for each device. It only proposes, and plans.assemble decides.
import random
import ./currents { Currents, exact_limit, nanoamperes }
import ./exhaustive { Puzzle }
import ./layouts { Layout, Load, Score, Tally }
import ./plans { Device, PhaseIndex, Ratings }

// How many steps a search may take, since trying every layout of a large inventory would never end.
pub const default_effort = 4_000_000

// A group has to be small enough to search in full many times over.
const group_size = 10

// This is a milliampere, which covers the rounding of a million ratings.
const max_margin = 1_000_000.0

// A choice for each device, in the same order. `is_best` says that no better one exists.
pub data Proposal { choices: List<PhaseIndex?>, is_best: Bool }

// The loads are in order, largest first, since small ones can fill the gaps that are left.
type Search<n> { loads: List<Load>, ratings: Currents, best: Layout<n>, is_best: Bool = false }

pub fn propose(devices: [Device], ratings: Ratings, effort: Size = default_effort) -> Proposal {
  var order = List.filled_by(devices.size, at => at)
  order.retain(at => ratings.any(rating => devices[at].current <= rating))
  order.sort_by_int(at => -devices[at].current.units)

  loads = order.map(at => Load { current: nanoamperes(devices[at].current) })
  var search = Search<1>.new(loads, Currents.of(ratings))
  search.settle_largest(effort / 2)
  if search.is_best {
    even_out_ties(edit search, effort / 2)
  } else {
    search.rework_groups(effort / 2)
  }

  var choices = List<PhaseIndex?>.filled(devices.size, none)
  for position, at in order { choices[at] = search.best.choices[position] }
  Proposal {
    choices,
    is_best: search.is_best and search.loads.sum(load => load.current) < exact_limit,
  }
}

fn Search.new(take loads: List<Load>, ratings: Currents) -> Search<n> {
  best = Layout<n> {}.filled(loads, ratings)
  Search { loads, ratings, best }
}

fn Search.consider(edit self, take layout: Layout<n>) {
  if layout.tally.score() < @best.tally.score() { @best = layout }
}

// Finds the best layout of the few largest loads and fills in the rest, and then does the same with
// more and more of them. A search of all the loads at once would spend its steps on the smallest,
// and never go back to a large one that was badly placed.
fn Search.settle_largest(edit self, max_steps: Int) {
  var count = 0, steps = 0
  while not @is_best and steps < max_steps {
    decreases max_steps - steps

    count = min(count + 1 + count / 2, @loads.size)
    puzzle = Puzzle { loads: @loads[..count], start: Tally<n> {}, ratings: @ratings }
    is_whole = count == @loads.size
    rival = if is_whole { @best } else { Layout<n> {}.filled(puzzle.loads, @ratings) }

    outcome = puzzle.solve(rival.tally.score(), max_steps - steps)
    if outcome.better is some(layout) { @consider(layout.filled(@loads, @ratings)) }
    @is_best = is_whole and outcome.is_finished
    steps += outcome.steps + @loads.size
  }
}

// Each rating's current was rounded, so two layouts that leave out the same load can differ by some
// nanoamperes, and that mustn't count for more than evenness. Once the least that can be left out
// is known, this finds the most even layout that's within a millionth of it.
fn even_out_ties(edit search: Search<1>, max_steps: Int) {
  [least] = search.best.tally.unplaced
  margin = min(least / 1_000_000.0, max_margin).floor()
  if margin == 0.0 { return }

  // A gap that's within the margin is a tie too, and ruling those out could take every step.
  allowances = [least + margin]
  to_beat = Score { unplaced: allowances, spread: search.best.tally.totals.spread() - margin }
  puzzle = Puzzle { loads: search.loads, start: Tally<1> {}, ratings: search.ratings, allowances }
  outcome = puzzle.solve(to_beat, max_steps)
  if outcome.better is some(layout) { search.best = layout }
  search.is_best = outcome.is_finished
}

// Lifts out a random group of loads and puts them back in the best way, again and again. The seed
// is fixed, so that the same inventory always gets the same plan.
fn Search.rework_groups(edit self, max_steps: Int) {
  var rng = random.new(0), steps = 0
  while not @is_best and steps < max_steps {
    decreases max_steps - steps

    var group = List.filled_by(min(group_size, @loads.size), _ => rng.below(@loads.size))
    group.sort()
    group.dedup()

    var start = @best.tally
    for at in group { start = start.minus(@loads[at], @best.choices[at]) }

    loads = group.map(at => @loads[at])
    puzzle = Puzzle { loads, start, ratings: @ratings }
    outcome = puzzle.solve(@best.tally.score(), max_steps - steps)
    if outcome.better is some(layout) {
      for member, at in group { @best.choices[at] = layout.choices[member] }
      @best.tally = layout.tally
    }

    @is_best = @best.tally.score() == Tally<n> {}.score()
    steps += outcome.steps
  }
}
