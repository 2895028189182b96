// Makes room for tied loads. Going largest first spreads the large loads evenly, with no thought
// for smaller or less important ones that can only use one phase, and in a long list there are too
// many of those to mend a few at a time.
part of search

// Counts the tied loads first, and searches for the best layout of the others around them. Returns
// the steps that it took.
fn Search.spread_around_ties(edit self, max_steps: Int) -> Int {
  untied = List.filled_by(@loads.size, at => at).filter(at => @loads[at].tie is none)
  var around = Search.new(untied.map(at => @loads[at]), @ratings, start: @hoped_for())
  around.goal = @goal

  // These loads have no ties, so they share the steps as `improve` does for such loads.
  steps = around.settle_largest(max_steps / 2) + around.rework_groups(max_steps / 2)

  // The room that was only hoped for is shared out last, so an untied load that didn't fit around
  // it can't lose its place to a less important one.
  var layout = Layout<n> { choices: @best.choices }
  for member, at in untied { layout.choices[at] = around.best.choices[member] }
  for at, load in @loads {
    if layout.choices[at] is some(index) { layout.tally = layout.tally.plus(load, index) }
  }

  layout.place_from(0, @loads, @ratings)
  @consider(layout)
  steps
}

// A tally of just the tied loads. It places those that the best layout does, and as many more as
// could use its spare room if the untied loads moved out of their way.
fn Search.hoped_for(self) -> Tally<n> {
  var tally = Tally<n> {}
  for at, load in @loads {
    if load.tie is not none { tally = tally.plus(load, @best.choices[at]) }
  }

  var spare = (@ratings - @best.tally.totals).sum()
  for at, load in @loads {
    index = load.tie else continue
    if @best.choices[at] is not none or load.current > spare { continue }

    if load.fits(index, tally.totals, @ratings) {
      tally = tally.minus(load, none).plus(load, index)
      spare -= load.current
    }
  }

  tally
}
