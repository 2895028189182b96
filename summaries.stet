// What a plan does for each priority. It's worked out from the plan's own lists.
import ./plans { Device, Plan }
import ./priorities { Priority, priority_at, rank_count, rank_of, spec_rank }
import ./units { Amperes, Current }

// Some devices, and what they draw together. That can be more than a Current holds.
pub data Subtotal { count: Size = 0, nanoamperes: i128 = 0 }

// This is none only if the total is over about 9.2 billion amperes.
pub fn Subtotal.current(self) -> Current? { Current.of(Amperes.units(try Int.of(@nanoamperes))) }

pub data SummaryEntry { priority: Priority?, placed: Subtotal, unplaced: Subtotal }

// Plan.summary promises this to callers.
pub spec fn is_summary_of(entries: [SummaryEntry], plan: Plan) -> Bool {
  has_each_priority(entries, plan)
    and entries.all(entry => entry.describes(plan))
    and adds_up(entries, plan)
}

// There's one entry for each priority that a device has, in order, and no other.
spec fn has_each_priority(entries: [SummaryEntry], plan: Plan) -> Bool {
  entries.all(entry => is_used(plan, entry.rank()))
    and every rank in 0..rank_count {
      if is_used(plan, rank) { entries.any(entry => entry.rank() == rank) }
    }
    and every at in 1..entries.size { entries[at - 1].rank() < entries[at].rank() }
}

// No device is lost or counted twice, and nor is any current.
spec fn adds_up(entries: [SummaryEntry], plan: Plan) -> Bool {
  [l1, l2, l3] = plan.phases
  devices = l1.devices.size + l2.devices.size + l3.devices.size + plan.unplaced.size
  supplied = l1.current.units + l2.current.units + l3.current.units
  entries.sum(entry => entry.placed.count + entry.unplaced.count) == devices
    and entries.sum(entry => entry.placed.nanoamperes) == supplied
}

pub fn summary_of(plan: Plan) -> List<SummaryEntry> {
  claim is_summary_of(result, plan)

  var placed = [Subtotal {}; rank_count], unplaced = [Subtotal {}; rank_count]
  count_in(edit placed, plan.phases[0].devices)
  count_in(edit placed, plan.phases[1].devices)
  count_in(edit placed, plan.phases[2].devices)
  count_in(edit unplaced, plan.unplaced)

  var entries = List<SummaryEntry>()
  for rank in 0..rank_count {
    invariant every entry in entries {
      entry.describes(plan) and is_used(plan, entry.rank()) and entry.rank() < rank
    }

    invariant every done in 0..rank_count {
      if done < rank and is_used(plan, done) { entries.any(entry => entry.rank() == done) }
    }

    invariant every at in 1..entries.size { entries[at - 1].rank() < entries[at].rank() }
    invariant entries.sum(entry => entry.placed.count + entry.unplaced.count)
      == placed[..rank].sum(each => each.count) + unplaced[..rank].sum(each => each.count)
    invariant entries.sum(entry => entry.placed.nanoamperes)
      == placed[..rank].sum(each => each.nanoamperes)

    if placed[rank].count == 0 and unplaced[rank].count == 0 { continue }

    priority = priority_at(rank)
    entries.push(SummaryEntry { priority, placed: placed[rank], unplaced: unplaced[rank] })
  }

  entries
}

fn count_in(edit subtotals: [Subtotal; rank_count], devices: [Device]) {
  claim every rank in 0..rank_count {
    subtotals[rank].count == (old subtotals)[rank].count + count_at(devices, rank)
      and subtotals[rank].nanoamperes == (old subtotals)[rank].nanoamperes + drawn_at(devices, rank)
  }

  claim every rank in 0..rank_count {
    if subtotals[rank].count == (old subtotals)[rank].count {
      subtotals[rank] == (old subtotals)[rank]
    }
  }

  claim subtotals.sum(each => each.count) == (old subtotals).sum(each => each.count) + devices.size
  claim subtotals.sum(each => each.nanoamperes)
    == (old subtotals).sum(each => each.nanoamperes) + devices.sum(device => device.current.units)

  for device in devices {
    edit subtotal = subtotals[rank_of(device.priority)]
    subtotal.count += 1
    subtotal.nanoamperes += device.current.units
  }
}

spec fn SummaryEntry.rank(self) -> Int { spec_rank(@priority) }

// It counts just the devices that have its priority.
spec fn SummaryEntry.describes(self, plan: Plan) -> Bool {
  [l1, l2, l3] = plan.phases
  rank = @rank()
  @placed.count
      == count_at(l1.devices, rank) + count_at(l2.devices, rank) + count_at(l3.devices, rank)
    and @placed.nanoamperes
      == drawn_at(l1.devices, rank) + drawn_at(l2.devices, rank) + drawn_at(l3.devices, rank)
    and @unplaced.count == count_at(plan.unplaced, rank)
    and @unplaced.nanoamperes == drawn_at(plan.unplaced, rank)
}

spec fn is_used(plan: Plan, rank: Int) -> Bool {
  [l1, l2, l3] = plan.phases
  count_at(l1.devices, rank)
      + count_at(l2.devices, rank)
      + count_at(l3.devices, rank)
      + count_at(plan.unplaced, rank)
    > 0
}

spec fn count_at(devices: [Device], rank: Int) -> Int {
  devices.count(device => spec_rank(device.priority) == rank)
}

spec fn drawn_at(devices: [Device], rank: Int) -> Int {
  devices.sum(device => if spec_rank(device.priority) == rank { device.current.units } else { 0 })
}
