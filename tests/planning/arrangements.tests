// Compares plans for a few devices, with priorities and ties, with trying every arrangement.
import phases { Amperes, Current, Device, Inventory, PhaseNumber, Priority }
import random
import /tests/support/inventories { Load, ranked }
import ./rules { can_use, expect_the_rules }

// One way to place the devices. `carried` is what each priority puts on each phase or leaves out,
// in nanoamperes, with none as priority 10.
data Arrangement { carried: [[Int; 4]; 11] = [[0; 4]; 11] }

fn Arrangement.up_to(self, level: Int, phase: Int) -> Int {
  @carried[..level + 1].sum(row => row[phase])
}

fn Arrangement.left_out(self) -> Int { @up_to(10, 3) }

fn Arrangement.gap(self) -> Int {
  [a, b, c] = [@up_to(10, 0), @up_to(10, 1), @up_to(10, 2)]
  max(a, max(b, c)) - min(a, min(b, c))
}

// Every arrangement that trips no breaker, respects the ties, and leaves no device out for less
// important ones.
fn arrangements_of(devices: [Device], limits: [Int]) -> List<Arrangement> {
  var found = List<Arrangement>()
  for code in 0..4.pow(devices.size) {
    var way = Arrangement {}
    for at, device in devices {
      way.carried[device.priority else 10][(code >> (2 * at)) & 3] += device.current.units
    }

    if [0, 1, 2].any(phase => way.up_to(10, phase) > limits[phase]) { continue }

    is_fair = devices.all(device => {
      place = (code >> (2 * device.id)) & 3
      if place < 3 { return can_use(device, place) }

      [0, 1, 2].all(phase => {
        not can_use(device, phase)
          or way.up_to(device.priority else 10, phase) + device.current.units > limits[phase]
      })
    })

    if is_fair { found.push(way) }
  }

  found
}

fn is_oversized(device: Device, limits: [Int]) -> Bool {
  [0, 1, 2].all(phase => not can_use(device, phase) or device.current.units > limits[phase])
}

// The model. It narrows them down by each priority in turn, and then by evenness.
fn best_arrangements(devices: [Device], limits: [Int]) -> List<Arrangement> {
  var ways = arrangements_of(devices, limits)
  for level in 1..=10 {
    least = ways.map(way => way.carried[level][3]).min() else never
    oversized = devices.filter(device => {
      (device.priority else 10) == level and is_oversized(device, limits)
    })

    margin = min((least - oversized.sum(device => device.current.units)) / 1_000_000, 1_000_000)
    ways.retain(way => way.carried[level][3] <= least + margin)
  }

  smallest = ways.map(way => way.gap()).min() else never
  ways.filter(way => way.gap() == smallest)
}

// A few amperes and a few microamperes, so that equal or nearly equal scores and tiny devices are
// all common.
fn some_current(edit rng: random.Rng, below: Int) -> Current {
  Amperes.units(1_000_000_000 * rng.below(below) + 1000 * rng.below(2) * rng.below(6))
}

fn some_ratings(edit rng: random.Rng, below: Int) -> phases.Ratings {
  var ratings = [some_current(edit rng, below); 3]
  for edit rating in ratings {
    if rng.chance(0.5) { rating = some_current(edit rng, below) }
  }

  ratings
}

fn expect_a_best_plan(inventory: Inventory, ratings: phases.Ratings) {
  plan = inventory.plan(ratings)
  expect_the_rules(inventory, plan)
  expect plan.is_best

  var way = Arrangement {}
  for place, devices in plan.phases.map(phase => phase.devices) + [plan.unplaced] {
    for device in devices {
      way.carried[device.priority else 10][place] += device.current.units
    }
  }

  limits = ratings.map(rating => rating.units)
  best = best_arrangements(inventory.devices, limits)
  contenders = inventory.devices.filter(device => not is_oversized(device, limits))
  if contenders.any(device => device.priority != contenders[0].priority) {
    expect best.has(way)
  } else {
    // With one priority, the gap may be over the smallest by the margin.
    least = arrangements_of(inventory.devices, limits).map(each => each.left_out()).min() else never
    too_large = inventory.devices.sum(device => device.current.units)
      - contenders.sum(device => device.current.units)
    margin = min((least - too_large) / 1_000_000, 1_000_000)
    expect way.left_out() <= least + margin and way.gap() <= best[0].gap() + margin
  }
}

test "small inventories of mixed priorities get one of the model's plans" {
  var rng = random.new(each(0..4))
  for _ in 0..200 {
    levels = List.filled_by(rng.between(2, 4), _ => Priority.of(rng.between(1, 10)))
    largest = rng.between(2, 8)
    inventory = ranked(List.filled_by(rng.between(2, 6), _ => {
      (some_current(edit rng, largest), levels[rng.below(levels.size)])
    }))

    expect_a_best_plan(inventory, some_ratings(edit rng, largest + 1))
  }
}

test "so do ones with ties, whether their priorities are mixed or not" {
  var rng = random.new(each(0..6))
  for _ in 0..200 {
    levels = List.filled_by(rng.between(1, 3), _ => Priority.of(rng.between(1, 10)))
    largest = rng.between(2, 8)
    var inventory = Inventory(230)
    inventory.add(List.filled_by(rng.between(2, 6), _ => Load {
      amps: some_current(edit rng, largest),
      level: levels[rng.below(levels.size)],
      leg: PhaseNumber.of(rng.between(1, 6)),
    }))

    expect_a_best_plan(inventory, some_ratings(edit rng, largest + rng.between(1, 5)))
  }
}
