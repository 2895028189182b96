// Plans for inventories whose devices have priorities.
import phases { Amperes, Current, Device, Inventory, PhaseNumber, Plan, Priority, Subtotal }
import random
import ./inventories { Load, ids, ranked, rows, totals }

test "exit lights and a desk are kept in place of a heater" {
  plan = ranked([(10, 3), (10, 3), (10, 3), (1, 1), (2, 2)]).plan([10, 10, 10])
  expect totals(plan).sorted() == [3, 10, 10] and plan.unplaced.size == 1 and plan.is_best
  expect rows(plan) == [(1, 1, 1, 0, 0), (2, 1, 2, 0, 0), (3, 2, 20, 1, 10)]
}

test "with no priorities, the heaters are kept" {
  plan = ranked([(10, none), (10, none), (10, none), (1, none), (2, none)]).plan([10, 10, 10])
  expect ids(plan.unplaced) == [3, 4]
  expect rows(plan) == [(none, 3, 30, 2, 3)]
}

test "a device that fits nowhere doesn't hold back less important ones" {
  plan = ranked([(20, 1), (6, 9), (4, none)]).plan([16, 16, 16])
  expect ids(plan.unplaced) == [0] and totals(plan).sorted() == [0, 4, 6]
  expect rows(plan) == [(1, 0, 0, 1, 20), (9, 1, 6, 0, 0), (none, 1, 4, 0, 0)]
}

test "the summary has no entries for no devices, and counts one that draws nothing" {
  expect Inventory(230).plan([16, 16, 16]).summary().is_empty()
  expect rows(ranked([(0, 5)]).plan([0, 0, 0])) == [(5, 1, 0, 0, 0)]
}

test "the summary is exact even if its totals are too large for a Current" {
  most: Current = 9_223_372_036.854_775_807
  [entry] = ranked(List.filled(5, (most, 1))).plan([most; 3]).summary() else never
  expect entry.placed == Subtotal { count: 3, nanoamperes: 3 * i128(most.units) }
  expect entry.unplaced == Subtotal { count: 2, nanoamperes: 2 * i128(most.units) }
  expect entry.placed.current() is none
}

fn subtotal_of(devices: [Device]) -> Subtotal {
  Subtotal { count: devices.size, nanoamperes: devices.sum(device => i128(device.current.units)) }
}

fn can_use(device: Device, index: Int) -> Bool { (device.phase else index + 1) == index + 1 }

fn expect_the_rules(inventory: Inventory, plan: Plan) {
  placed = plan.phases.flat_map(phase => phase.devices)
  expect (placed + plan.unplaced).sorted_by(device => device.id) == inventory.devices
  expect ids(plan.unplaced).is_sorted() and plan.phases.all(phase => ids(phase.devices).is_sorted())

  for index, phase in plan.phases {
    expect phase.devices.all(device => can_use(device, index))
    for device in plan.unplaced.filter(each => can_use(each, index)) {
      staying = phase.devices.filter(other => (other.priority else 10) <= (device.priority else 10))
      expect subtotal_of(staying).nanoamperes + device.current.units > phase.rating.units
    }
  }

  var levels = inventory.devices.map(device => device.priority).sorted_by(level => level else 10)
  levels.dedup()
  summary = plan.summary()
  expect summary.map(entry => entry.priority) == levels
  for entry in summary {
    expect entry.placed == subtotal_of(placed.filter(device => device.priority == entry.priority))
    expect entry.unplaced
      == subtotal_of(plan.unplaced.filter(device => device.priority == entry.priority))
  }

  expect summary.sum(entry => entry.placed.nanoamperes)
    == plan.phases.sum(phase => i128(phase.current.units))
}

test "any plan keeps the rules" (
  loads: List<(Current, Priority?)>,
  ratings: phases.Ratings,
  effort: u16,
) {
  inventory = ranked(loads)
  expect_the_rules(inventory, inventory.plan(ratings, effort))
}

test "so does one for everyday loads" (
  loads: List<(u8, Priority?)>,
  amperes: [u8; 3],
  effort: u16,
) {
  inventory = ranked(loads.map(((tenths, level)) => (Current(Amperes(0.1) * tenths), level)))
  [l1, l2, l3] = amperes
  expect_the_rules(inventory, inventory.plan([Amperes(l1), Amperes(l2), Amperes(l3)], effort))
}

test "so does one with ties" (
  loads: List<(u8, Priority?, PhaseNumber?)>,
  amperes: [u8; 3],
  effort: u16,
) {
  var inventory = Inventory(230)
  inventory.add(loads.map(((tenths, level, leg)) => Load {
    amps: Amperes(0.1) * tenths,
    level,
    leg,
  }))

  [l1, l2, l3] = amperes
  expect_the_rules(inventory, inventory.plan([Amperes(l1), Amperes(l2), Amperes(l3)], effort))
}

test "thirty exit lights are kept among three hundred heaters, at any effort" {
  var inventory = Inventory(230)
  inventory.add(List.filled(300, Load { amps: 10 }))
  inventory.add(List.filled(30, Load { amps: 0.5 }), priority: 1)
  plan = inventory.plan([100, 100, 100], each(0, phases.default_effort))
  expect rows(plan)[0] == (1, 30, 15, 0, 0)
}

test "important devices move between phases to make room for others" {
  plan = ranked([(5, 1), (5, 1), (5, 1), (16, 2), (16, 2)]).plan([16, 16, 16])
  expect plan.unplaced.is_empty() and totals(plan).sorted() == [15, 16, 16]
}

test "no amount of less important load is worth more than a little that's important" {
  plan = ranked([(6, 1), (5, 1), (4, 1), (1, 2)]).plan([10, 0, 0])
  expect ids(plan.phases[0].devices) == [0, 2] and ids(plan.unplaced) == [1, 3]
}

data Heater { power: Int }
Heater is phases.Rated { power as :watts_at(1) }

test "a nanoampere of rounding isn't worth a less important lamp" {
  powers = [3500, 3500, 2500, 2000, 2000, 1500, 500]
  var inventory = Inventory(230)
  inventory.add(powers[..6].map(power => Heater { power }), priority: 1)
  inventory.add([Heater { power: 500 }], priority: 2)

  plan = inventory.plan([20, 20, 20])
  expect plan.unplaced.map(device => powers[device.id]) == [3500] and plan.is_best
  expect plan.phases.all(phase => phase.devices.sum(device => powers[device.id]) == 4000)
}

// The first phase could take the 10 A device if the tiny one were left out, which the margin on the
// 2,000 A that's left out would cover.
test "the margin never lets a tiny device be left out for a less important one" {
  loads: List<(Current, Priority?)> = [(2000, 1), (2000, 1), (0.000_5, 1), (10, 2), (6, 2), (3, 2)]
  plan = ranked(loads).plan([10, 2000, 0])
  expect ids(plan.phases[0].devices) == [2, 4, 5] and plan.is_best
}

// One way to place the devices. `carried` is what each priority puts on each phase or leaves out,
// in nanoamperes, with none as priority 10.
data Arrangement { carried: [[Int; 4]; 11] = [[0; 4]; 11] }

fn Arrangement.up_to(self, level: Int, phase: Int) -> Int {
  @carried[..level + 1].sum(row => row[phase])
}

fn Arrangement.left_out(self) -> Int { @up_to(10, 3) }

fn Arrangement.gap(self) -> Int {
  [a, b, c] = [@up_to(10, 0), @up_to(10, 1), @up_to(10, 2)]
  max(a, max(b, c)) - min(a, min(b, c))
}

// Every arrangement that trips no breaker, respects the ties, and leaves no device out for less
// important ones.
fn arrangements_of(devices: [Device], limits: [Int]) -> List<Arrangement> {
  var found = List<Arrangement>()
  for code in 0..4.pow(devices.size) {
    var way = Arrangement {}
    for at, device in devices {
      way.carried[device.priority else 10][(code >> (2 * at)) & 3] += device.current.units
    }

    if [0, 1, 2].any(phase => way.up_to(10, phase) > limits[phase]) { continue }

    is_fair = devices.all(device => {
      place = (code >> (2 * device.id)) & 3
      if place < 3 { return can_use(device, place) }

      [0, 1, 2].all(phase => {
        not can_use(device, phase)
          or way.up_to(device.priority else 10, phase) + device.current.units > limits[phase]
      })
    })

    if is_fair { found.push(way) }
  }

  found
}

fn is_oversized(device: Device, limits: [Int]) -> Bool {
  [0, 1, 2].all(phase => not can_use(device, phase) or device.current.units > limits[phase])
}

// The model. It narrows them down by each priority in turn, and then by evenness.
fn best_arrangements(devices: [Device], limits: [Int]) -> List<Arrangement> {
  var ways = arrangements_of(devices, limits)
  for level in 1..=10 {
    least = ways.map(way => way.carried[level][3]).min() else never
    oversized = devices.filter(device => {
      (device.priority else 10) == level and is_oversized(device, limits)
    })

    margin = min((least - oversized.sum(device => device.current.units)) / 1_000_000, 1_000_000)
    ways.retain(way => way.carried[level][3] <= least + margin)
  }

  smallest = ways.map(way => way.gap()).min() else never
  ways.filter(way => way.gap() == smallest)
}

// A few amperes and a few microamperes, so that ties, near ties and tiny devices are all common.
fn some_current(edit rng: random.Rng, below: Int) -> Current {
  Amperes.units(1_000_000_000 * rng.below(below) + 1000 * rng.below(2) * rng.below(6))
}

fn some_ratings(edit rng: random.Rng, below: Int) -> phases.Ratings {
  var ratings = [some_current(edit rng, below); 3]
  for edit rating in ratings {
    if rng.chance(0.5) { rating = some_current(edit rng, below) }
  }

  ratings
}

fn expect_a_best_plan(inventory: Inventory, ratings: phases.Ratings) {
  plan = inventory.plan(ratings)
  expect_the_rules(inventory, plan)
  expect plan.is_best

  var way = Arrangement {}
  for place, devices in plan.phases.map(phase => phase.devices) + [plan.unplaced] {
    for device in devices {
      way.carried[device.priority else 10][place] += device.current.units
    }
  }

  limits = ratings.map(rating => rating.units)
  best = best_arrangements(inventory.devices, limits)
  contenders = inventory.devices.filter(device => not is_oversized(device, limits))
  if contenders.any(device => device.priority != contenders[0].priority) {
    expect best.has(way)
  } else {
    // With one priority, the gap may be over the smallest by the margin.
    least = arrangements_of(inventory.devices, limits).map(each => each.left_out()).min() else never
    too_large = inventory.devices.sum(device => device.current.units)
      - contenders.sum(device => device.current.units)
    margin = min((least - too_large) / 1_000_000, 1_000_000)
    expect way.left_out() <= least + margin and way.gap() <= best[0].gap() + margin
  }
}

test "small inventories of mixed priorities get one of the model's plans" {
  var rng = random.new(each(0..4))
  for _ in 0..200 {
    levels = List.filled_by(rng.between(2, 4), _ => Priority.of(rng.between(1, 10)))
    largest = rng.between(2, 8)
    inventory = ranked(List.filled_by(rng.between(2, 6), _ => {
      (some_current(edit rng, largest), levels[rng.below(levels.size)])
    }))

    expect_a_best_plan(inventory, some_ratings(edit rng, largest + 1))
  }
}

test "so do ones with ties, whether their priorities are mixed or not" {
  var rng = random.new(each(0..6))
  for _ in 0..200 {
    levels = List.filled_by(rng.between(1, 3), _ => Priority.of(rng.between(1, 10)))
    largest = rng.between(2, 8)
    var inventory = Inventory(230)
    inventory.add(List.filled_by(rng.between(2, 6), _ => Load {
      amps: some_current(edit rng, largest),
      level: levels[rng.below(levels.size)],
      leg: PhaseNumber.of(rng.between(1, 6)),
    }))

    expect_a_best_plan(inventory, some_ratings(edit rng, largest + rng.between(1, 5)))
  }
}

test "an inventory with one priority gets the same plan as with none" (
  amps: List<u8>,
  amperes: [u8; 3],
  priority: Priority,
  effort: u16,
) {
  [l1, l2, l3] = amperes
  ratings: phases.Ratings = [Amperes(l1), Amperes(l2), Amperes(l3)]
  plain = ranked(amps.map(each => (Current(Amperes(each)), none))).plan(ratings, effort)
  plan = ranked(amps.map(each => (Current(Amperes(each)), priority))).plan(ratings, effort)
  expect plan.phases.map(phase => ids(phase.devices))
    == plain.phases.map(phase => ids(phase.devices))
  expect plan.is_best == plain.is_best
}

// The lights need 14.8 A, which leaves 81.2 A. The first eight heaters come to 81.1 A, and fit if
// nearly all the lights are on one phase.
test "many small important devices are moved out of the way of large ones" {
  lights = List.filled_by(2000, at => Load { amps: Amperes.units(7_000_000 + 400 * at) })
  heaters: List<Current> = [10.6, 10.5, 10.4, 10.3, 10.2, 10.1, 9.6, 9.4, 10.7, 9.9, 9.8, 8.8, 7.1]
  var inventory = Inventory(230)
  inventory.add(lights, priority: 1)
  inventory.add(heaters.map(amps => Load { amps }), priority: 2)

  [first, second] = inventory.plan([32, 32, 32], effort: 400_000).summary() else never
  expect first.unplaced.count == 0 and (second.placed.current() else never) >= 81.1
}
