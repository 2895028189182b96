// Types that have a power factor field, and leave no doubt about what it's for. test/refusals.sh
// has those that do.
import phases { Current }
import /tests/support/inventories { inventory_of }

fn current_of(device: any phases.Rated + Copy + Owned) -> Current {
  inventory_of([device]).devices[0].current
}

data Heater { power: Int, pf: F64 }

Heater is phases.Rated {
  power as :watts_at(1)
  skip pf
}

data Fogger { pump: Int, pf: F64, heater: Int }
Fogger is phases.Rated { pump as :watts, pf as :power_factor, heater as :watts_at(1) }

data Dryer { fan: Int, pf: F64, heater: Heater }
Dryer is phases.Rated { fan as :watts, pf as :power_factor, heater as :parts }

data Urn { amps: Int, pf: F64 }
Urn is phases.Rated { amps as :amperes, pf as :power_factor }

data Amplifier { va: Int, pf: F64 }
Amplifier is phases.Rated { va as :volt_amperes, pf as :power_factor }

test "a power factor that the type's own watts use can stand beside a fixed one, or parts" {
  expect current_of(Fogger { pump: 1150, pf: 0.5, heater: 2300 }) == 20
  expect current_of(Dryer { fan: 1150, pf: 0.5, heater: Heater { power: 2300, pf: 0.5 } }) == 20
}

test "a power factor makes no difference to amperes or volt-amperes" {
  expect current_of(Urn { amps: 10, pf: 0.5 }) == 10
  expect current_of(Amplifier { va: 2300, pf: 0.5 }) == 10
}

test "a power factor that's skipped leaves watts at their fixed one" {
  expect current_of(Heater { power: 2300, pf: 0.5 }) == 10
}
