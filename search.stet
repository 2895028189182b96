// Looks for the best phase for each device. It only proposes, and plans.assemble decides.
part ties, triage

import random
import ./currents { Currents, exact_limit }
import ./exhaustive { Puzzle }
import ./layouts { Goal, Layout, Load, Score, Tally, passes_over }
import ./lineups { Lineup }
import ./margins { float_margin_for }
import ./plans { Device, PhaseIndex, Ratings }
import ./priorities { Rank, rank_count }

// How many steps a search may take, since trying every layout of a large inventory would never end.
pub const default_effort = 4_000_000

// A group has to be small enough to search in full many times over.
const group_size = 10

// A choice for each device, in the same order. `is_best` says that no better one exists.
pub data Proposal { choices: List<PhaseIndex?>, is_best: Bool }

// The loads are in order, largest first, since small ones can fill the room that's left. They're
// added to `start`, which counts any others that can't be moved.
type Search<n> {
  loads: List<Load>,
  start: Tally<n> = Tally {},
  ratings: Currents,
  best: Layout<n>,
  goal: Goal<n> = Goal {},
  is_best: Bool = false,
}

// A search of several ranks has to keep less important loads from taking the room of more important
// ones. What it does about that changes its answers, so a search of one rank mustn't do it too.
const guards_ranks<n>: Bool = n > 1

pub fn propose(devices: [Device], ratings: Ratings, effort: Size = default_effort) -> Proposal {
  Lineup { loads, positions, is_mixed } = Lineup.of(devices, ratings)
  is_exact = loads.sum(load => load.current) < exact_limit
  found = if is_mixed {
    by_priority(loads, Currents.of(ratings), effort)
  } else {
    as_equals(loads, Currents.of(ratings), effort)
  }

  var choices = List<PhaseIndex?>.filled(devices.size, none)
  for member, at in positions { choices[at] = found.choices[member] }
  Proposal { choices, is_best: found.is_best and is_exact }
}

// The loads all have rank 0.
fn as_equals(take loads: List<Load>, ratings: Currents, effort: Size) -> Proposal {
  var search = Search<1>.new(loads, ratings)
  _ = search.improve(effort)

  // A search that has found the best has no use for the half of its effort that was for mending.
  if search.is_best { even_out_within_margin(edit search, effort / 2) }
  Proposal { choices: take search.best.choices, is_best: search.is_best }
}

fn Search.new(take loads: List<Load>, ratings: Currents, start: Tally<n> = Tally {}) -> Search<n> {
  best = Layout { tally: start }.filled(loads, ratings)
  Search { loads, start, ratings, best }
}

fn Search.score(self) -> Score<n> { @best.tally.score(@goal) }

fn Search.consider(edit self, take layout: Layout<n>) {
  if layout.tally.score(@goal) >= @score() { return }
  if guards_ranks<n> and passes_over(@loads, layout.choices, @ratings - @start.totals) { return }

  @best = layout
}

// Returns the steps that it took, as each way of searching does.
//
// Settling gets half of the effort, since only that can rule out every better layout. The ways of
// mending a layout share the other half equally, as there's no telling which an inventory needs.
// The shares aren't tuned, but changing one changes plans.
fn Search.improve(edit self, effort: Int) -> Int {
  (half, quarter) = (effort / 2, effort / 4)
  steps = @settle_largest(half)
  if @is_best or @loads.all(load => load.tie is none) { return steps + @rework_groups(half) }

  steps + @spread_around_ties(quarter) + @rework_groups(quarter)
}

// Finds the best layout of the few largest loads and fills in the rest, and then does the same with
// more and more of them. A search of all the loads at once would spend its steps on the smallest,
// and never go back to a large one that was badly placed.
fn Search.settle_largest(edit self, max_steps: Int) -> Int {
  var count = 0, steps = 0
  while not @is_best and steps < max_steps {
    decreases max_steps - steps

    count = min(count + 1 + count / 2, @loads.size)
    (puzzle, rival) = (@puzzle_of_largest(count), @rival_for(count))
    outcome = puzzle.solve(rival.score(@goal), max_steps - steps)
    if outcome.better is some(layout) { @consider(layout.filled(@loads, @ratings)) }
    @is_best = count == @loads.size and outcome.is_finished
    steps += outcome.steps + @loads.size
  }

  steps
}

fn Search.puzzle_of_largest(self, count: Size) -> Puzzle<n> {
  puzzle = Puzzle { loads: @loads[..count], start: @start, ratings: @ratings, goal: @goal }
  if not guards_ranks<n> { return puzzle }

  Puzzle { ..puzzle, reserved: @owed_after(count), is_strict: count == @loads.size }
}

// What a layout of the largest loads has to beat. Largest first won't do for several ranks, since
// it may take the room that's reserved.
fn Search.rival_for(self, count: Size) -> Tally<n> {
  if count == @loads.size { return @best.tally }
  if not guards_ranks<n> {
    return Layout { tally: @start }.filled(@loads[..count], @ratings).tally
  }

  var tally = @start
  for at in 0..count { tally = tally.plus(@loads[at], @best.choices[at]) }
  tally
}

// The room that the largest loads have to leave for small ones that are more important. That
// room may be split three ways, so it's only enough if the last of them would still fit in one.
fn Search.owed_after(self, count: Size) -> F64 {
  var last_rank = 0, owed = 0.0, smallest = 0.0
  for load in @loads { last_rank = max(last_rank, load.rank) }
  for at in count..@loads.size {
    if @loads[at].rank == last_rank or @best.choices[at] is none { continue }

    smallest = @loads[at].current
    owed += smallest
  }

  owed + 2.0 * smallest
}

// Once the least that can be left out is known, this finds the most even layout that's within the
// margin of it.
fn even_out_within_margin(edit search: Search<1>, max_steps: Int) {
  [least] = search.best.tally.unplaced
  margin = float_margin_for(least)
  if margin == 0.0 { return }

  // A gap that's within the margin is as good, and ruling those out could take every step.
  allowances = [least + margin]
  to_beat = Score { unplaced: allowances, gap: search.best.tally.totals.gap() - margin }
  puzzle = Puzzle {
    loads: search.loads,
    start: Tally<1> {},
    ratings: search.ratings,
    goal: Goal { allowances },
  }

  outcome = puzzle.solve(to_beat, max_steps)
  if outcome.better is some(layout) { search.best = layout }
  search.is_best = outcome.is_finished
}

// Lifts out a random group of loads and puts them back in the best way, again and again. The seed
// is fixed, so that the same inventory always gets the same plan.
fn Search.rework_groups(edit self, max_steps: Int) -> Int {
  var rng = random.new(0), steps = 0
  while not @is_best and steps < max_steps {
    decreases max_steps - steps

    var group = List.filled_by(min(group_size, @loads.size), _ => rng.below(@loads.size))
    group.sort()
    group.dedup()

    var start = @best.tally
    for at in group { start = start.minus(@loads[at], @best.choices[at]) }

    loads = group.map(at => @loads[at])
    puzzle = Puzzle { loads, start, ratings: @ratings, goal: @goal }
    outcome = puzzle.solve(@score(), max_steps - steps)
    if outcome.better is some(layout) {
      for member, at in group { @best.choices[at] = layout.choices[member] }
      @best.tally = layout.tally
    }

    @is_best = @score() == Tally<n> {}.score(@goal)
    steps += outcome.steps
  }

  steps
}
