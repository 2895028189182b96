// Two slow ways to find the best score of an inventory that's too large to try every arrangement
// of. They share no code with the search. Loads and ratings are whole numbers, in any one unit.

// The load that's left out, and the gap between the heaviest phase and the lightest.
pub type Score = (Int, Int)

pub fn score_of(totals: [Int; 3], whole_load: Int) -> Score {
  [a, b, c] = totals
  (whole_load - a - b - c, max(a, max(b, c)) - min(a, min(b, c)))
}

// Lists every set of three totals that the loads can reach, so the ratings have to be small.
pub fn best_by_totals(loads: [Int], ratings: [Int; 3]) -> Score {
  (unplaced, gap) = best_by_priority([copy loads], ratings)
  (unplaced[0], gap)
}

// The load that's left out of each priority, and then the gap.
pub type RankedScore = (List<Int>, Int)

// The phase, from 1 to 3, of each load that's tied. Loads are numbered from 0, through all the
// lists.
pub type Ties = Map<Int, Int>

// The same, given a list of loads for each priority, most important first. After each list, it
// forgets the totals that aren't the most that can be placed.
pub fn best_by_priority(lists: [List<Int>], ratings: [Int; 3], ties: Ties = Map()) -> RankedScore {
  require lists.all(loads => loads.all(load => 0 <= load < 64))
  require ratings.all(rating => 0 <= rating < 64)

  var fullest: List<[Int; 3]> = [[0, 0, 0]], unplaced = List<Int>(), first = 0
  for loads in lists {
    phases = List.filled_by(loads.size, at => ties.get(first + at) else 0)
    first += loads.size
    reached = totals_reached(fullest, loads, phases, ratings)
    most = reached.map(totals => totals.sum()).max() else never
    unplaced.push(fullest[0].sum() + loads.sum() - most)
    fullest = reached.filter(totals => totals.sum() == most)
  }

  (unplaced, fullest.map(totals => score_of(totals, 0).1).min() else never)
}

// `phases` has 0 for a load that isn't tied.
fn totals_reached(
  starts: [[Int; 3]],
  loads: [Int],
  phases: [Int],
  ratings: [Int; 3],
) -> List<[Int; 3]> {
  // Bit c of `reached[a][b]` says that the phases can carry a, b and c.
  var reached = List.filled(ratings[0] + 1, List.filled(ratings[1] + 1, u64(0)))
  for start in starts { reached[start[0]][start[1]] |= u64(1) << start[2] }
  for at, load in loads {
    phase = phases[at]

    // Going downward, each entry is made from ones that don't have this load yet.
    for a in reverse 0..reached.size {
      for b in reverse 0..reached[a].size {
        var bits = reached[a][b]
        if phase is 0 | 1 and a >= load { bits |= reached[a - load][b] }
        if phase is 0 | 2 and b >= load { bits |= reached[a][b - load] }
        if phase is 0 | 3 { bits |= reached[a][b] <<% u64(load) }
        reached[a][b] = bits
      }
    }
  }

  var found = List<[Int; 3]>()
  for a, row in reached {
    for b, bits in row {
      for c in 0..=ratings[2] {
        if ((bits >> c) & 1) == 1 { found.push([a, b, c]) }
      }
    }
  }

  found
}

// Some number of equal devices.
pub data Batch { load: Int, count: Size }

pub fn loads_of(batches: [Batch]) -> List<Int> {
  batches.flat_map(batch => List.filled(batch.count, batch.load))
}

// Tries every way to share out each batch, so there have to be few batches.
pub fn best_by_batches(batches: [Batch], ratings: [Int; 3]) -> Score {
  best_from([0, 0, 0], batches, ratings, loads_of(batches).sum())
}

fn best_from(totals: [Int; 3], batches: [Batch], ratings: [Int; 3], whole_load: Int) -> Score {
  var best = score_of(totals, whole_load)
  Batch { load, count } = batches.first() else return best
  if batches.size == 1 {
    return score_of(dealt_out(totals, batches[0], ratings), whole_load)
  }

  for a in 0..=count {
    for b in 0..=count - a {
      for c in 0..=count - a - b {
        next = [totals[0] + a * load, totals[1] + b * load, totals[2] + c * load]
        if next[0] > ratings[0] or next[1] > ratings[1] or next[2] > ratings[2] { break }

        // allow(may-not-terminate): each call has one batch fewer, and there are only a few.
        best = min(best, best_from(next, batches[1..], ratings, whole_load))
      }
    }
  }

  best
}

// Once only equal devices are left, it's best to put each on the lightest phase that has room.
fn dealt_out(start: [Int; 3], batch: Batch, ratings: [Int; 3]) -> [Int; 3] {
  var totals = start
  for _ in 0..batch.count {
    var lightest: Int? = none
    for at in 0..3 {
      if totals[at] + batch.load > ratings[at] { continue }
      if totals[at] <= totals[lightest else at] { lightest = at }
    }

    totals[lightest else break] += batch.load
  }

  totals
}
