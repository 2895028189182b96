import random
import ./currents { as_float }
import ./helpers { devices_of, is_within, loads_of }
import ./plans { Plan, assemble }
import ./units { Amperes, Current }

fn plan_for(currents: [Current], ratings: Ratings, effort: Size = default_effort) -> Plan {
  devices = devices_of(currents)
  assemble(devices, ratings, propose(devices, ratings, effort).choices)
}

// The current that's left out, and the gap between the heaviest phase and the lightest.
fn score_of(plan: Plan) -> (Amperes, Amperes) {
  totals = plan.phases.map(phase => Amperes(phase.current)).sorted()
  (plan.unplaced.sum(device => Amperes(device.current)), totals[2] - totals[0])
}

// The model. It tries all four places for every device.
fn best_score(currents: [Current], ratings: Ratings) -> (Amperes, Amperes) {
  var best = (currents.sum(current => Amperes(current)), Amperes(0))
  for code in 0..4.pow(currents.size) {
    var totals: [Amperes; 4] = [0, 0, 0, 0]
    for at, current in currents { totals[(code >> (2 * at)) & 3] += current }
    [a, b, c, unplaced] = totals
    if a <= ratings[0] and b <= ratings[1] and c <= ratings[2] {
      best = min(best, (unplaced, max(a, max(b, c)) - min(a, min(b, c))))
    }
  }

  best
}

test "equal devices are dealt out in turn" {
  expect propose(devices_of([2, 2, 2, 2]), [16, 16, 16]).choices == [0, 1, 2, 0]
}

test "small devices even out the large ones, whatever their order" {
  expect propose(devices_of([1, 3, 4, 2, 2]), [16, 16, 16]).choices == [1, 1, 0, 2, 2]
}

test "a device goes only where its phase's own rating allows" {
  expect propose(devices_of([9, 9, 21, 4]), [5, 20, 5]).choices == [1, 1, none, 0]
}

test "everything is placed where largest first would leave one out" {
  currents: List<Current> = [5, 5, 4, 4, 3, 3, 3]
  expect score_of(plan_for(currents, [9, 9, 9], effort: 0)) == (3, 0)
  expect score_of(plan_for(currents, [9, 9, 9])) == (0, 0)
}

test "placing more comes before evenness" {
  expect score_of(plan_for([12, 1, 1, 1], [16, 16, 16])) == (0, 11)
  expect score_of(plan_for([6, 5, 5], [10, 0, 0])) == (6, 10)
}

// The choice is between a gap of 10 A, and a gap of 5 A with `extra` more left out.
test "evenness only comes first within a millionth of what's left out, and a milliampere at most" {
  (too_many, margin) = each((0, Amperes(0.000_035)), (100, Amperes(0.001)))
  extra = each(Amperes.units(1), margin, margin + 0.000_000_001)
  large = Current(35 + extra)
  currents = List.filled(too_many + 2, large) + [25, 20, 20, 15]
  gap = score_of(plan_for(currents, [46, 46, 46])).1
  expect gap == if extra <= margin { 5 - extra } else { 10 - extra }
}

test "a search with no effort doesn't call its answer the best" {
  expect not propose(devices_of([5, 5, 4, 4, 3, 3, 3]), [9, 9, 9], effort: 0).is_best
}

test "nor does one whose sums were too large to be exact" {
  expect propose(devices_of([4e6, 4e6]), [5e6, 5e6, 5e6]).is_best
  expect not propose(devices_of([4e6, 4e6, 4e6]), [5e6, 5e6, 5e6]).is_best
}

// The numbers are few, so that equal scores and exact fits are common. A step of one nanoampere
// finds any bound that rounds the wrong way.
test "small inventories get the model's score" {
  var rng = random.new(1)
  for _ in 0..1500 {
    step = rng.choice([1, 434_782_608]) else never
    largest = rng.between(1, 20)
    currents = List.filled_by(rng.below(8), _ => Current(Amperes.units(step * rng.below(largest))))
    var ratings: Ratings = [Amperes.units(step * rng.below(3 * largest)); 3]
    for edit rating in ratings {
      if rng.chance(0.3) { rating = Amperes.units(step * rng.below(3 * largest)) }
    }

    expect score_of(plan_for(currents, ratings)) == best_score(currents, ratings)
    expect propose(devices_of(currents), ratings).is_best
  }
}

test "badly placed large devices are mended, however many small ones there are" {
  small = List.filled_by(200, at => Current(Amperes.units(1_000_000 + 7919 * at)))
  large: List<Current> = [50, 50, 40, 40, 30, 30, 30]
  expect not plan_for(small + large, [91, 91, 91], effort: 0).unplaced.is_empty()
  expect plan_for(small + large, [91, 91, 91]).unplaced.is_empty()
}

// Cuts each of three full phases into pieces, so that a plan with nothing left out is known to
// exist.
fn pieces_of_full_phases(seed: Int, pieces_each: Int) -> List<Current> {
  var rng = random.new(seed), currents = List<Current>()
  for _ in 0..3 {
    var cuts = List.filled_by(pieces_each - 1, _ => rng.below(6300)) + [0, 6300]
    cuts.sort()
    for at in 1..cuts.size {
      currents.push(Amperes.units((cuts[at] - cuts[at - 1]) * 10_000_000))
    }
  }

  currents
}

test "devices that exactly fill the supply are all placed" {
  currents = pieces_of_full_phases(each(0..3), each(4, 8, 20, 50))
  expect score_of(plan_for(currents, [63, 63, 63])) == (0, 0)
}

test "reworking groups evens out what largest first leaves, and keeps its tally true" {
  var rng = random.new(each(0..3))
  loads = loads_of(List.filled_by(100, _ => F64(rng.between(50_000, 100_000))).sorted().reversed())
  var search = Search<1>.new(loads, Currents {} + 1e9)
  expect search.best.tally.totals.gap() > 10_000.0

  _ = search.rework_groups(500_000)
  expect search.best.tally.totals.gap() < 100.0

  var recounted = Tally<1> {}
  for at, load in loads { recounted = recounted.plus(load, search.best.choices[at]) }
  expect recounted == search.best.tally
}

test "reworking groups on a supply that's too small keeps its tally true" (seed: u64) {
  var rng = random.new(seed)
  sizes = List.filled_by(5, _ => F64(rng.between(1, 100)))
  loads = loads_of(List.filled_by(60, _ => sizes[rng.below(5)]).sorted().reversed())
  ratings = Currents { phases: [500.0, 500.0, 333.0] }
  var search = Search<1>.new(loads, ratings)
  first = search.best.tally.score()

  _ = search.rework_groups(10_000)
  expect search.best.tally.score() <= first and is_within(search.best.tally.totals, ratings)

  var recounted = Tally<1> {}
  for at, load in loads { recounted = recounted.plus(load, search.best.choices[at]) }
  expect recounted == search.best.tally
}

test "no search is worse than largest first, and its choices are all followed" (
  currents: List<Current>,
  ratings: Ratings,
  effort: u16,
) {
  devices = devices_of(currents)
  proposal = propose(devices, ratings, effort)
  plan = assemble(devices, ratings, proposal.choices)
  if currents.sum(as_float) < exact_limit {
    expect score_of(plan_for(currents, ratings, effort: 0)) >= score_of(plan)
    for device in devices {
      if proposal.choices[device.id] is some(index) {
        expect plan.phases[index].devices.has(device)
      }
    }
  }
}

test "the default effort finds the best plan for 15 devices, roomy or tight" {
  var rng = random.new(each(0..20))
  currents = List.filled_by(15, _ => Current(Amperes.units(rng.between(1, 13_000_000_000))))
  rating: Current = each(16, 32, 63)
  expect propose(devices_of(currents), [rating; 3]).is_best
}
