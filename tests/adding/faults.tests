// Which fault is refused when a record has several, and what's added once they're mended.
import phases { Device, Refusal }
import /tests/support/inventories { inventory_of, refusal_of }

data Unit {
  label: Text = "",
  leg: Int? = none,
  level: Int? = none,
  amps: Int = 1,
  parts: List<Unit> = [],
}

Unit is phases.Rated {
  label as :name, leg as :phase, level as :priority, amps as :amperes, parts as :parts
}

fn rack(leg: Int, level: Int, amps: Int) -> Unit {
  Unit {
    label: "Rack",
    leg,
    parts: [Unit { level }, Unit { label: "Fan", parts: [Unit { amps }] }],
  }
}

test "a record is refused for its ratings, then its priorities, and then its phases" {
  expect refusal_of(rack(leg: 4, level: 0, amps: -2))
    == "Unit[0].parts[1].parts[0].amps (Rack): a rating is a finite number that's 0 or more, not -2"
  expect refusal_of(rack(leg: 4, level: 0, amps: 2))
    == "Unit[0].parts[0].level (Rack): a priority is a whole number from 1 to 9, not 0"
  expect refusal_of(rack(leg: 4, level: 3, amps: 2))
    == "Unit[0].leg (Rack): a phase is 1, 2 or 3, not 4"
  expect inventory_of([rack(leg: 2, level: 3, amps: 2)]).devices
    == [Device { id: 0, name: "Rack", current: 5, priority: 3, phase: 2 }]
}

test "of a list, the first record at fault is refused, whatever the others' faults are" {
  expect inventory_of([Unit { leg: 4 }, Unit { amps: -1 }]) fails Refusal(refusal)
    and "{refusal}" == "Unit[0].leg: a phase is 1, 2 or 3, not 4"
}

test "a part gives its device a current and a phase, but no name, nor a lesser priority" {
  unit = Unit { parts: [Unit { label: "Fan", amps: 2, level: 6, leg: 3 }] }
  expect inventory_of([unit], priority: 4).devices
    == [Device { id: 0, name: "Unit[0]", current: 3, priority: 4, phase: 3 }]
}

data Fogger { pump: Int?, heater: Int = 2300, pf: Int = 80 }
Fogger is phases.Rated { pump as :watts, heater as :watts_at(1), pf as :power_factor }

test "a power factor is only at fault if watts use it, even 0 W" {
  expect inventory_of([Fogger { pump: none }]).devices[0].current == 10
  expect refusal_of(Fogger { pump: 0 })
    == "Fogger[0].pf: a power factor is above 0 and at most 1, not 80"
}
