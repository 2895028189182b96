// Plans a million devices, on a supply with room for all of them and on one with room for half.
import phases { Inventory }
import random

data Machine { power: Int, pf: F64 }
Machine is phases.Rated { power as :watts, pf as :power_factor }

const count = 1_000_000

fn main() {
  var rng = random.new(1), inventory = Inventory(230)
  inventory.add(List.filled_by(count, _ => Machine {
    power: rng.between(50, 2000),
    pf: F64(rng.between(60, 100)) / 100.0,
  }))

  roomy = inventory.plan([2_000_000; 3])
  if roomy.phases.sum(phase => phase.devices.size) != count { panic("a device was left out") }
  totals = roomy.phases.map(phase => phase.current).sorted()
  if totals[2] - totals[0] > 0.01 { panic("the phases are uneven") }

  tight = inventory.plan([1_000_000; 3])
  if tight.phases.sum(phase => phase.devices.size) + tight.unplaced.size != count {
    panic("a device was lost")
  }

  if not tight.phases.all(phase => 999_999.99 <= phase.current <= 1_000_000) {
    panic("a phase isn't full")
  }
}
