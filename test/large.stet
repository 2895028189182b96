// Plans a million devices, on a supply with room for all of them and on one with room for half.
// Then it plans 200,000 of mixed priorities against the clock.
import phases { Amperes, Current, Inventory, Priority }
import random

data Machine { power: Int, pf: F64 }
Machine is phases.Rated { power as :watts, pf as :power_factor }

const count = 1_000_000

fn check_priorities() {
  var rng = random.new(1), inventory = Inventory(230)
  for level in 1..=10 {
    machines = List.filled_by(20_000, _ => Machine { power: rng.between(50, 2000), pf: 0.9 })
    inventory.add(machines, Priority.of(level))
  }

  // These have room for all, for all only just, for about half, and for part of the first priority.
  third = Current(Amperes.units(inventory.devices.sum(device => device.current.units) / 3 + 1))
  for rating in [Current(1_000_000), third, 150_000, 20_000] {
    start = Clock.monotonic()
    plan = inventory.plan([rating; 3])
    summary = plan.summary()
    took = Clock.monotonic() - start
    Console.print("200,000 devices on {rating} A breakers took {took}")
    if took >= 2s { panic("planning was too slow") }

    if not summary.all(entry => entry.placed.count + entry.unplaced.count == 20_000) {
      panic("a device was lost")
    }

    short = summary.find_where(entry => entry.unplaced.count > 0) else continue
    if summary[short + 1..].any(entry => entry.placed.count > 0) { panic("priority was ignored") }
  }
}

fn main() {
  var rng = random.new(1), inventory = Inventory(230)
  inventory.add(List.filled_by(count, _ => Machine {
    power: rng.between(50, 2000),
    pf: F64(rng.between(60, 100)) / 100.0,
  }))

  roomy = inventory.plan([2_000_000; 3])
  if roomy.phases.sum(phase => phase.devices.size) != count { panic("a device was left out") }
  totals = roomy.phases.map(phase => phase.current).sorted()
  if totals[2] - totals[0] > 0.01 { panic("the phases are uneven") }

  tight = inventory.plan([1_000_000; 3])
  if tight.phases.sum(phase => phase.devices.size) + tight.unplaced.size != count {
    panic("a device was lost")
  }

  if not tight.phases.all(phase => 999_999.99 <= phase.current <= 1_000_000) {
    panic("a phase isn't full")
  }

  check_priorities()
}
