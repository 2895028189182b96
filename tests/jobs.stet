// Inventories in whole watts, for comparing their plans at different efforts.
import phases { Current, Inventory, PhaseNumber, Plan, Priority, default_effort }

// So many equal devices, at 230 V and a power factor of 1.
pub data Batch { count: Size, watts: Int, level: Priority, leg: PhaseNumber? = none }

pub Batch is phases.Rated {
  watts as :watts_at(1), level as :priority, leg as :phase
  skip count
}

pub data Job { records: List<Batch>, ratings: [Current; 3] }

pub fn Job.new(batches: [Batch], ratings: [Current; 3]) -> Job {
  Job { records: batches.flat_map(batch => List.filled(batch.count, batch)), ratings }
}

pub fn Job.plan(self, effort: Size = default_effort) -> Plan {
  var inventory = Inventory(230)
  inventory.add(@records)
  inventory.plan(@ratings, effort)
}

// The watts that are left out of each priority from 1 to 9.
pub fn Job.left_out(self, plan: Plan) -> [Int; 9] {
  var watts = [0; 9]
  for device in plan.unplaced {
    watts[@records[device.id].level - 1] += @records[device.id].watts
  }

  watts
}

// Lower is better. It goes by the true watts, so rounding doesn't come into it.
pub fn Job.score(self, plan: Plan) -> (List<Int>, Int) {
  totals = plan.phases.map(phase => phase.devices.sum(device => @records[device.id].watts)).sorted()
  (@left_out(plan).list(), totals[2] - totals[0])
}
