// Spreads equipment across a three-phase supply, so that no phase trips.
//
//     data Heater { label: Text, power: Int }
//     Heater is phases.Rated { label as :name, power as :watts_at(1) }
//
//     var inventory = phases.Inventory(230)
//     inventory.add([Heater { label: "Green room", power: 2000 }])
//     plan = inventory.plan([16, 16, 16])

pub module

import ./reading_spec
import ./fields
import ./plans
import ./priorities
import ./reading
import ./refusals
import ./search
import ./standings
import ./summaries
import ./tags
import ./units

pub trait Rated = fields.Rated
pub type Tag = tags.Tag

pub type Amperes = units.Amperes
pub type Current = units.Current
pub type Volts = units.Volts
pub type Voltage = units.Voltage
pub type Ratio = units.Ratio
pub type PowerFactor = units.PowerFactor
pub type Priority = priorities.Priority
pub type PhaseNumber = plans.PhaseNumber

pub type Device = plans.Device
pub type Phase = plans.Phase
pub type Plan = plans.Plan
pub type Ratings = plans.Ratings
pub type Subtotal = summaries.Subtotal
pub type SummaryEntry = summaries.SummaryEntry

pub type Place = refusals.Place
pub type Reason = refusals.Reason
pub type Refusal = refusals.Refusal

pub const default_effort = search.default_effort

// The devices to be supplied, which can come from any number of record types.
pub type Inventory { pub readonly voltage: Voltage, pub readonly devices: List<Device> }
  // No two devices share an id.
  claim every at, device in @devices { device.id == at }

// The voltage is from one phase to neutral, such as 230 on a 400 V supply.
pub fn Inventory.new(voltage: Voltage) -> Inventory {
  claim result.voltage == voltage and result.devices.is_empty()

  Inventory { voltage, devices: [] }
}

// Adds a device for each record. If one is refused, then none is added.
// `priority` stands in for each record that doesn't give its own.
pub fn Inventory.add<R: Rated>(edit self, records: [R], priority: Priority? = none) fails Refusal {
  spec before = old @devices

  claim @voltage == old @voltage

  // The earlier devices are kept, and after them comes one for each record, in order.
  claim if succeeds {
    @devices.size == before.size + records.size and before.is_prefix_of(@devices)
  }

  claim if succeeds {
    every index, each in records {
      stands_for(@devices[before.size + index], fields.record_of(each), @voltage, priority)
    }
  }

  // A refusal adds nothing, and points at the first record that's at fault.
  claim if fails refusal {
    @devices == before
      and refusal.place.index < records.size
      and not is_accepted(fields.record_of(records[refusal.place.index]), @voltage)
      and every index in 0..refusal.place.index {
        is_accepted(fields.record_of(records[index]), @voltage)
      }
  }

  var added = List<Device>()
  for index, each in records {
    invariant added.size == index
    invariant every done in 0..index {
      added[done].id == @devices.size + done
        and stands_for(added[done], fields.record_of(records[done]), @voltage, priority)
    }

    record = fields.record_of(each)
    place = reading.place_of(record, index)
    (current, its_priority, phase) = (
      reading.current_of(record, @voltage),
      reading.priority_of(record, stand_in: priority),
      reading.phase_of(record),
    ) catch fault {
      fail fault.refusal(place)
    }

    name = place.name else "{place}"
    added.push(Device { id: @devices.size + index, name, current, priority: its_priority, phase })
  }

  @devices.append(added)
}

spec fn is_accepted(record: fields.Record, voltage: Voltage) -> Bool {
  reading_spec.is_acceptable(record, voltage)
    and reading_spec.has_sound_priorities(:record(record))
    and reading_spec.has_sound_phases(:record(record), earlier: none)
}

spec fn stands_for(
  device: Device,
  record: fields.Record,
  voltage: Voltage,
  stand_in: Priority?,
) -> Bool {
  is_accepted(record, voltage)
    and device.current.units == reading_spec.drawn_by(record, voltage)
    and reading_spec.has_priority(record, stand_in, device.priority)
    and reading_spec.has_phase(record, device.phase)
    and if record.tagged(:name)?.value is some(:text(name)) and not name.is_blank() {
      device.name == name
    }
}

// Places as much of the load as it can under the ratings of L1, L2 and L3, as evenly as it can.
// `effort` is roughly how many steps it may spend on looking for a better plan. More than the
// default also costs a search at the default, whose plan it never does worse than.
pub fn Inventory.plan(self, ratings: Ratings, effort: Size = default_effort) -> Plan {
  claim result.keeps_the_rules(@devices, ratings)
  claim terminates

  // Whoever wired a device in finds it on that phase, or is told that it's left out.
  claim every device in @devices {
    if device.phase is some(number) {
      result.phases[number - 1].devices.has(device) or result.unplaced.has(device)
    }
  }

  first = @searched(ratings, min(effort, default_effort))
  if effort <= default_effort or first.is_best { return first }

  // A longer search doesn't retrace a shorter one's steps, so it can end somewhere worse.
  longer = @searched(ratings, effort)
  if standings.loses_to(longer, first, ratings) { first } else { longer }
}

fn Inventory.searched(self, ratings: Ratings, effort: Size) -> Plan {
  proposal = search.propose(@devices, ratings, effort)
  Plan { ..plans.assemble(@devices, ratings, proposal.choices), is_best: proposal.is_best }
}

// Whoever waits for a longer search is never handed a worse plan than the usual one.
internal proof fn more_effort_is_never_worse(inventory: Inventory, ratings: Ratings, effort: Size) {
  require effort > default_effort

  claim if inventory.plan(ratings) returns usual {
    if inventory.plan(ratings, effort) returns longer {
      not standings.is_worse(longer, usual, ratings)
    }
  }
}
