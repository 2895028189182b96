// Two slow ways to find the best score of an inventory that's too large to try every arrangement
// of. They share no code with the search, and count in whole watts, so they never see a rounded
// current.
import phases { PhaseNumber, Priority }

pub data Appliance { watts: Int, priority: Priority? = none, phase: PhaseNumber? = none }

pub Appliance is phases.Rated {
  watts as :watts_at(1), priority as :priority, phase as :phase
}

// Each priority has a rank from 0 to 8, and having none comes last.
const rank_count = 10

pub fn Appliance.rank(self) -> Size { (@priority else rank_count) - 1 }

// The watts that are left out of each rank, and then the gap between the heaviest phase and the
// lightest. Lower is better.
pub data Score { unplaced: [Int; rank_count] = [0; rank_count], gap: Int = 0 }
pub Score is Ordered

pub fn gap_of(totals: [Int; 3]) -> Int {
  [a, b, c] = totals
  max(a, max(b, c)) - min(a, min(b, c))
}

// The score of a plan in which no device has a priority.
pub fn Score.of_equals(unplaced: Int, gap: Int) -> Score {
  var score = Score { gap }
  score.unplaced[rank_count - 1] = unplaced
  score
}

// Lists every set of three totals that the appliances can reach, so the numbers have to be small.
// After each rank, it forgets the totals that aren't the most that can be placed.
pub fn best_by_totals(appliances: [Appliance], ratings: [Int; 3]) -> Score {
  require appliances.all(each => 0 <= each.watts < 64)
  require ratings.all(rating => 0 <= rating < 64)

  var fullest: List<[Int; 3]> = [[0, 0, 0]], best = Score {}
  for rank in 0..rank_count {
    peers = appliances.filter(each => each.rank() == rank)
    if peers.is_empty() { continue }

    reached = totals_reached(fullest, peers, ratings)
    most = reached.map(totals => totals.sum()).max() else never
    best.unplaced[rank] = fullest[0].sum() + peers.sum(each => each.watts) - most
    fullest = reached.filter(totals => totals.sum() == most)
  }

  Score { ..best, gap: fullest.map(gap_of).min() else never }
}

fn totals_reached(
  starts: [[Int; 3]],
  appliances: [Appliance],
  ratings: [Int; 3],
) -> List<[Int; 3]> {
  // Bit c of `reached[a][b]` says that the phases can carry a, b and c.
  var reached = List.filled(ratings[0] + 1, List.filled(ratings[1] + 1, u64(0)))
  for start in starts { reached[start[0]][start[1]] |= u64(1) << start[2] }
  for appliance in appliances {
    (load, phase) = (appliance.watts, appliance.phase)

    // Going downward, each entry is made from ones that don't have this load yet.
    for a in reverse 0..reached.size {
      for b in reverse 0..reached[a].size {
        var bits = reached[a][b]
        if phase is none | some(1) and a >= load { bits |= reached[a - load][b] }
        if phase is none | some(2) and b >= load { bits |= reached[a][b - load] }
        if phase is none | some(3) { bits |= reached[a][b] <<% u64(load) }
        reached[a][b] = bits
      }
    }
  }

  var found = List<[Int; 3]>()
  for a, row in reached {
    for b, bits in row {
      for c in 0..=ratings[2] {
        if ((bits >> c) & 1) == 1 { found.push([a, b, c]) }
      }
    }
  }

  found
}

// Some number of equal appliances.
pub data Batch { count: Size, watts: Int, priority: Priority? = none, phase: PhaseNumber? = none }

pub fn appliances_of(batches: [Batch]) -> List<Appliance> {
  batches.flat_map(batch => {
    Batch { count, watts, priority, phase } = batch
    List.filled(count, Appliance { watts, priority, phase })
  })
}

// Tries every way to share out each batch, so there have to be few batches.
pub fn best_by_batches(batches: [Batch], ratings: [Int; 3]) -> Score {
  require batches.all(batch => batch.priority is none and batch.phase is none)

  whole_load = batches.sum(batch => batch.count * batch.watts)
  (unplaced, gap) = best_from([0, 0, 0], batches, ratings, whole_load)
  Score.of_equals(unplaced, gap)
}

// Returns the watts that are left out, and the gap.
fn best_from(totals: [Int; 3], batches: [Batch], ratings: [Int; 3], whole_load: Int) -> (Int, Int) {
  var best = (whole_load - totals.sum(), gap_of(totals))
  Batch { count, watts: load, .. } = batches.first() else return best
  if batches.size == 1 {
    dealt = dealt_out(totals, batches[0], ratings)
    return (whole_load - dealt.sum(), gap_of(dealt))
  }

  for a in 0..=count {
    for b in 0..=count - a {
      for c in 0..=count - a - b {
        next = [totals[0] + a * load, totals[1] + b * load, totals[2] + c * load]
        if next[0] > ratings[0] or next[1] > ratings[1] or next[2] > ratings[2] { break }

        // allow(may-not-terminate): each call has one batch fewer, and there are only a few.
        best = min(best, best_from(next, batches[1..], ratings, whole_load))
      }
    }
  }

  best
}

// Once only equal devices are left, it's best to put each on the lightest phase that has room.
fn dealt_out(start: [Int; 3], batch: Batch, ratings: [Int; 3]) -> [Int; 3] {
  var totals = start
  for _ in 0..batch.count {
    var lightest: Int? = none
    for at in 0..3 {
      if totals[at] + batch.watts > ratings[at] { continue }
      if totals[at] <= totals[lightest else at] { lightest = at }
    }

    totals[lightest else break] += batch.watts
  }

  totals
}
