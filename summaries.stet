// What a plan does for each priority. It's worked out from the plan's own lists.
import ./plans { Device, Plan }
import ./priorities { Priority, rank_count, rank_of }
import ./units { Amperes, Current }

// Some devices, and what they draw together. That can be more than a Current holds.
pub data Subtotal { count: Size = 0, nanoamperes: i128 = 0 }

// This is none only if the total is over about 9.2 billion amperes.
pub fn Subtotal.current(self) -> Current? { Current.of(Amperes.units(try Int.of(@nanoamperes))) }

pub data SummaryEntry { priority: Priority?, placed: Subtotal, unplaced: Subtotal }

pub fn summary_of(plan: Plan) -> List<SummaryEntry> {
  var placed = [Subtotal {}; rank_count], unplaced = [Subtotal {}; rank_count]
  for phase in plan.phases { count_in(edit placed, phase.devices) }
  count_in(edit unplaced, plan.unplaced)

  var entries = List<SummaryEntry>()
  for rank in 0..rank_count {
    if placed[rank].count == 0 and unplaced[rank].count == 0 { continue }

    priority = Priority.of(rank + 1)
    entries.push(SummaryEntry { priority, placed: placed[rank], unplaced: unplaced[rank] })
  }

  entries
}

fn count_in(edit subtotals: [Subtotal; rank_count], devices: [Device]) {
  for device in devices {
    edit subtotal = subtotals[rank_of(device.priority)]
    subtotal.count += 1
    subtotal.nanoamperes += device.current.units
  }
}
