// How a load is written down changes how its current rounds. That mustn't change how much a plan
// supplies, or how evenly.
import phases { Amperes, Current, Inventory, Volts }
import random
import /tests/support/models
import /tests/support/samples
import /tests/support/trials

data Plate {
  watts: Int? = none,
  pf: F64? = none,
  va: Int? = none,
  amps: F64? = none,
  parts: List<Plate> = [],
}

Plate is phases.Rated {
  watts as :watts, pf as :power_factor, va as :volt_amperes, amps as :amperes, parts as :parts
}

// Any one of the ways to write down a load of so many hundred volt-amperes.
fn plate_for(hundreds: Int, volts: Int, edit rng: random.Rng) -> Plate {
  percent = rng.between(60, 100)
  match rng.below(4) {
    0 => Plate { watts: hundreds * percent, pf: F64(percent) / 100.0 }
    1 => Plate { va: 100 * hundreds }
    2 => Plate { amps: F64(100 * hundreds) / F64(volts) }
    else => Plate { parts: List.filled(hundreds, Plate { va: 100 }) }
  }
}

// The extra half keeps a current that was rounded up from deciding what fits.
fn breaker_for(hundreds: Int, volts: Int) -> Current {
  Amperes.from_ratio(100 * hundreds + 50, volts, :down) else never
}

test "a plan is the best for the true loads, however they're written and at any voltage" {
  volts = each(120, 208, 230, 277)
  var rng = random.new(volts)
  for _ in 0..150 {
    // The supply is a little too small, and there are often several ways to fill it.
    loads = List.filled_by(rng.between(6, 8), _ => rng.between(4, 10))
    var limits = [rng.between(10, 14); 3]
    if rng.chance(0.5) { limits[rng.below(3)] = rng.between(3, 24) }

    var inventory = Inventory(Volts(volts))
    inventory.add(loads.map(load => plate_for(load, volts, edit rng)))
    [l1, l2, l3] = limits
    plan = inventory.plan([breaker_for(l1, volts), breaker_for(l2, volts), breaker_for(l3, volts)])

    appliances = samples.equals(loads)
    expect trials.score_of(plan, appliances) == models.best_by_totals(appliances, limits)
    expect plan.is_best
  }
}
