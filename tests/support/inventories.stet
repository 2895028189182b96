// What the tests share for adding records at 230 V, and for reading a plan.
import phases { Current, Device, Inventory, PhaseNumber, Plan, Priority }

pub fn inventory_of<R: phases.Rated>(records: [R], priority: Priority? = none) -> Inventory {
  var inventory = Inventory(230)
  inventory.add(records, priority)
  inventory
}

pub fn refusal_of(record: any phases.Rated + Copy + Owned) -> Text {
  _ = inventory_of([record]) catch refusal { return "{refusal}" }
  "accepted"
}

pub data Load { amps: Current, level: Priority? = none, leg: PhaseNumber? = none }
pub Load is phases.Rated { amps as :amperes, level as :priority, leg as :phase }

pub fn ranked(loads: [(Current, Priority?)]) -> Inventory {
  inventory_of(loads.map(((amps, level)) => Load { amps, level }))
}

pub fn tied(loads: [(Current, PhaseNumber?)]) -> Inventory {
  inventory_of(loads.map(((amps, leg)) => Load { amps, leg }))
}

pub fn ids(devices: [Device]) -> List<Int> { devices.map(device => Int(device.id)) }

// The currents of L1, L2 and L3, in that order.
pub fn totals(plan: Plan) -> List<Current> { plan.phases.map(phase => phase.current) }

// Each row has the priority, the count and current that are placed, and the same for the rest.
pub fn rows(plan: Plan) -> List<(Priority?, Size, Current?, Size, Current?)> {
  plan.summary().map(entry => {
    (placed, out) = (entry.placed, entry.unplaced)
    (entry.priority, placed.count, placed.current(), out.count, out.current())
  })
}
