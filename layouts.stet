// A candidate answer in the search, and how two of them compare.
import ./currents { Currents }
import ./plans { PhaseIndex }

// Lower is better. Leaving out less current comes first, and then the gap between the heaviest
// phase and the lightest.
pub data Score { unplaced: F64, spread: F64 }
pub Score is Ordered

// Where the current has gone so far.
pub data Tally { totals: Currents = Currents {}, unplaced: F64 = 0.0 }

// Counts a load on a phase, or as unplaced if the choice is none.
pub fn Tally.plus(self, load: F64, choice: PhaseIndex?) -> Tally {
  match choice {
    some(index) => Tally { ..self, totals: @totals + Currents.on(index, load) }
    none => Tally { ..self, unplaced: @unplaced + load }
  }
}

// Leaving out less than `allowance` scores no better than leaving out that much.
pub fn Tally.score(self, allowance: F64 = 0.0) -> Score {
  Score { unplaced: max(@unplaced, allowance), spread: @totals.spread() }
}

// A choice for each of a list's first loads, and what those add up to.
pub data Layout { choices: List<PhaseIndex?> = [], tally: Tally = Tally {} }

// Puts each load that has no choice yet on the lightest phase that has room for it.
pub fn Layout.filled(take self, loads: [F64], ratings: Currents) -> Layout {
  var layout = self
  for load in loads[layout.choices.size..] {
    totals = layout.tally.totals
    choice: PhaseIndex? = totals.lightest_first()
      .first_where(index => { (totals + Currents.on(index, load)).is_within(ratings) })

    layout.choices.push(choice)
    layout.tally = layout.tally.plus(load, choice)
  }

  layout
}
