// Compares plans for up to 200,000 devices, some of them tied, with the best that could be done if
// their current could be poured in like water, and times them.
import phases { Amperes, Current, Inventory, PhaseNumber, Plan, Priority }
import random
import /tests/support/inventories { Load }

// No device draws more than this many nanoamperes.
const largest = 2_000_000_000

// Lists of devices that are alike in their priority and tie, and roughly in size.
fn some_inventory(edit rng: random.Rng, count: Size) -> Inventory {
  var inventory = Inventory(230)
  levels = rng.between(1, 10)
  for _ in 0..10 {
    (leg, most) = (PhaseNumber.of(rng.below(6)), rng.between(largest / 10, largest))
    loads = List.filled_by(count / 10, _ => Load {
      amps: Amperes.units(rng.between(most / 2, most)),
      leg,
    })

    inventory.add(loads, Priority.of(rng.below(levels)))
  }

  inventory
}

data Poured { unplaced: List<Int>, totals: List<Int> }

// The model. Each priority in turn takes all the room that it can use, and then the untied current
// finds its own level.
fn poured(inventory: Inventory, limits: [Int]) -> Poured {
  var wanted = [[0; 4]; 11]  // By priority and then by phase, where 0 is for no tie.
  for device in inventory.devices {
    wanted[device.priority else 10][device.phase else 0] += device.current.units
  }

  var unplaced = List<Int>(), tied = [0, 0, 0], placed = 0
  for row in wanted.filter(each => each.sum() > 0) {
    before = placed
    for index in 0..3 {
      share = min(row[index + 1], min(limits[index] - tied[index], limits.sum() - placed))
      tied[index] += share
      placed += share
    }

    placed += min(row[0], limits.sum() - placed)
    unplaced.push(row.sum() - (placed - before))
  }

  var level = 0, totals: List<Int> = copy tied[..]
  while totals.sum() < placed {
    level += largest / 10
    totals = [0, 1, 2].map(index => level.clamp(tied[index], limits[index]))
  }

  Poured { unplaced, totals }
}

// How far the plan is from the model, at the priority or the phase where it's furthest.
fn distance(plan: Plan, best: Poured) -> Int {
  var furthest = 0
  for at, entry in plan.summary() {
    furthest = max(furthest, (Int(entry.unplaced.nanoamperes) - best.unplaced[at]).abs())
  }

  for index, phase in plan.phases {
    furthest = max(furthest, (phase.current.units - best.totals[index]).abs())
  }

  furthest
}

fn check(edit rng: random.Rng, count: Size) {
  inventory = some_inventory(edit rng, count)
  percent = inventory.devices.sum(device => device.current.units) / 300
  var ratings = [Current(Amperes.units(percent * rng.between(30, 170))); 3]
  if rng.chance(0.3) {
    ratings[rng.below(3)] = Amperes.units(percent * rng.below(170))
  }

  best = poured(inventory, ratings.map(rating => rating.units))

  // The plan has to be within one device of the model, or two if the search is given no effort.
  for (effort, devices) in [(phases.default_effort, 1), (0, 2)] {
    start = Clock.monotonic()
    plan = inventory.plan(ratings, effort)
    took = Clock.monotonic() - start
    if count == 200_000 and took >= 2s { panic("planning {count} devices took {took}") }

    off_by = distance(plan, best)
    if off_by > devices * largest { panic("a plan for {count} devices is off by {off_by} nA") }

    for index, phase in plan.phases {
      if phase.devices.any(device => (device.phase else index + 1) != index + 1) {
        panic("a tied device is on the wrong phase")
      }
    }
  }
}

fn main() {
  var rng = random.new(1)
  for count in [300, 3000, 200_000] {
    for _ in 0..12 { check(edit rng, count) }
  }
}
