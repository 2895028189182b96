// A candidate answer in the search, and how two of them compare.
//
// `n` is how many ranks are told apart. It's 1 if the loads are equally important, so that such a
// search doesn't pay for ten.
import ./currents { Currents }
import ./plans { PhaseIndex, can_go_on, phase_indexes }
import ./priorities { Rank, rank_count }

// A device as the search sees it. Its rank is below the search's `n`.
pub data Load { current: F64, rank: Rank = 0, tie: PhaseIndex? = none }

pub fn Load.fits(self, index: PhaseIndex, totals: Currents, ratings: Currents) -> Bool {
  can_go_on(@tie, index) and totals.has_room(index, @current, ratings)
}

// Lower is better. Leaving out less current of each rank in turn comes first, and then the gap
// between the heaviest phase and the lightest.
pub data Score<n> { unplaced: [F64; n], gap: F64 }
pub Score is Ordered

// Where the current has gone so far.
pub data Tally<n> { totals: Currents = Currents {}, unplaced: [F64; n] = [0.0; n] }

// Counts a load on a phase, or as unplaced if the choice is none.
pub fn Tally.plus(self, load: Load, choice: PhaseIndex?) -> Tally<n> {
  if choice is some(index) {
    return Tally { totals: @totals + Currents.on(index, load.current), unplaced: @unplaced }
  }

  var unplaced = @unplaced

  // The test is only for speed. The rank is 0 anyway, and this way that's known at build time.
  unplaced[if n == 1 { 0 } else { load.rank }] += load.current
  Tally { totals: @totals, unplaced }
}

pub fn Tally.minus(self, load: Load, choice: PhaseIndex?) -> Tally<n> {
  @plus(Load { ..load, current: -load.current }, choice)
}

// Leaving out less of a rank than its allowance scores no better than leaving out that much.
pub data Goal<n> { allowances: [F64; n] = [0.0; n], minds_evenness: Bool = true }

pub fn Tally.score(self, goal: Goal<n> = Goal {}) -> Score<n> {
  var unplaced = @unplaced
  for rank in 0..n { unplaced[rank] = max(unplaced[rank], goal.allowances[rank]) }
  Score { unplaced, gap: if goal.minds_evenness { @totals.gap() } else { 0.0 } }
}

// A choice for each of a list's first loads, and what those add up to.
pub data Layout<n> { choices: List<PhaseIndex?> = [], tally: Tally<n> = Tally {} }

// Places each load that has no choice yet, starting with the most important.
pub fn Layout.filled(take self, loads: [Load], ratings: Currents) -> Layout<n> {
  var layout = self
  first = layout.choices.size
  layout.choices.grow_to(loads.size, none)
  layout.place_from(first, loads, ratings)
  layout
}

// The same for each load from `first` on whose choice is none. The tally mustn't count those yet.
pub fn Layout.place_from(edit self, first: Size, loads: [Load], ratings: Currents) {
  for rank in 0..n {
    for at in first..loads.size {
      if loads[at].rank == rank and @choices[at] is none { @place(at, loads[at], ratings) }
    }
  }
}

// Counts a new load, on the lightest phase that it fits if there is one.
pub fn Layout.place(edit self, at: Size, load: Load, ratings: Currents) {
  totals = @tally.totals
  choice: PhaseIndex? =
    totals.lightest_first().first_where(index => load.fits(index, totals, ratings))

  @choices[at] = choice
  @tally = @tally.plus(load, choice)
}

// Says whether an unplaced load would fit on a phase if the less important ones were taken off it.
pub fn passes_over(loads: [Load], choices: [PhaseIndex?], ratings: Currents) -> Bool {
  var staying = [Currents {}; rank_count]
  for at, load in loads {
    if choices[at] is some(index) { staying[load.rank] += Currents.on(index, load.current) }
  }

  for rank in 1..rank_count { staying[rank] += staying[rank - 1] }
  for at, load in loads {
    if choices[at] is not none { continue }
    if phase_indexes.any(index => load.fits(index, staying[load.rank], ratings)) { return true }
  }

  false
}
