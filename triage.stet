// Searches among loads of several priorities, by settling one rank at a time.
part of search

// `layout` has a choice for every load, but its tally only counts the `members`, which are the
// positions of the loads that have been taken in.
type Triage {
  loads: [Load],
  ratings: Currents,
  layout: Layout<rank_count>,
  members: List<Size> = [],
  goal: Goal<rank_count> = Goal { minds_evenness: false },
  room: F64,  // No layout that's within the allowances has more than this to spare.
  steps_left: Int,
  is_best: Bool = true,
}

fn by_priority(loads: [Load], ratings: Currents, effort: Size) -> Proposal {
  // Priorities make no difference if everything fits, and the search is quicker without them.
  if loads.sum(load => load.current) <= ratings.sum() {
    plain = as_equals(loads.map(load => Load { ..load, rank: 0 }), ratings, effort)
    if not plain.choices.has(none) { return plain }
  }

  layout = Layout<rank_count> { choices: List<PhaseIndex?>.filled(loads.size, none) }
  var triage = Triage { loads, ratings, layout, room: ratings.sum(), steps_left: effort }
  for rank in 0..rank_count { triage.settle(rank) }

  triage.goal.minds_evenness = true
  triage.improve(triage.steps_left)

  // plans.assemble would overrule a layout that passes a load over.
  is_best = triage.is_best and not passes_over(loads, triage.layout.choices, ratings)
  Proposal { choices: triage.layout.choices, is_best }
}

// Takes in the loads of the next rank, and looks for the least of them that can be left out. That
// sets the rank's allowance, within which its loads can still be moved or exchanged for the sake of
// later ranks, or of evenness.
fn Triage.settle(edit self, rank: Rank) {
  var newcomers = List<Size>(), too_large = 0.0
  for at, load in @loads {
    if load.rank != rank { continue }
    if load.current <= @room { newcomers.push(at) } else { too_large += load.current }
  }

  for at in newcomers { @layout.place(at, @loads[at], @ratings) }
  @members.extend(newcomers)

  // Each rank gets half of what's left. So the most important get the most, and there's always some
  // for the later ranks and for evenness.
  if @layout.tally.unplaced[rank] > 0.0 { @improve(@steps_left / 2) }

  // A search that's cut short can free room without using it.
  for at in newcomers {
    if @layout.choices[at] is not none { continue }

    @layout.tally = @layout.tally.minus(@loads[at], none)
    @layout.place(at, @loads[at], @ratings)
  }

  least = @layout.tally.unplaced[rank]
  @goal.allowances[rank] = least + float_margin_for(least + too_large)
  @room -= max(newcomers.sum(at => @loads[at].current) - @goal.allowances[rank], 0.0)
}

fn Triage.improve(edit self, effort: Int) {
  @members.sort_by_int(at => at)
  best = Layout { choices: @members.map(at => @layout.choices[at]), tally: @layout.tally }
  var search = Search {
    loads: @members.map(at => @loads[at]),
    ratings: @ratings,
    best,
    goal: @goal,
  }

  @steps_left -= search.improve(effort)

  for member, at in @members { @layout.choices[at] = search.best.choices[member] }
  @layout.tally = search.best.tally
  if not search.is_best { @is_best = false }
}
