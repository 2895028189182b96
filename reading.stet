// Works out a record's current, priority and phase from its tagged fields, or says which field it
// can't use and why.
import ./amounts { Amount }
import ./draws
import ./fields { Field, Record, Value }
import ./plans { PhaseNumber }
import ./priorities { Priority, most_important }
import ./refusals { Fault, Place }
import ./units { Amperes, Current, Demand, Power, PowerFactor, Ratio, Voltage }

pub fn place_of(record: Record, index: Size) -> Place {
  // A name that can't be seen wouldn't help anyone to find the device.
  claim if result.name is some(text) { not text.is_blank() }

  name: Text? = match record.tagged(:name)?.value {
    some(:text(text)) if not text.is_blank() => text
    else => none
  }

  Place { record: record.type_name, index, name }
}

// Adds up all of the record's ratings, and those of its parts.
pub fn current_of(record: Record, voltage: Voltage) -> Current fails Fault {
  claim succeeds == draws.is_acceptable(record, voltage)
  claim if succeeds { result.units == draws.drawn_by(record, voltage) }

  // No power factor is ever guessed, and no device looks lighter than one of its own ratings.
  claim if draws.has_bare_watts(:record(record)) { fails }
  claim if succeeds {
    every field in record.fields { draws.can_supply(result.units, field, voltage) }
  }

  spec stated = draws.stated_power_factor(record)

  var currents = List<Current>()
  for done, field in record.fields {
    invariant nanoamperes(currents)
      == record.fields[..done].sum(each => draws.drawn_by_field(each, stated, voltage))
    invariant every i in 0..done { draws.is_sound(record.fields[i], stated) }
    invariant currents.is_empty()
      == not record.fields[..done].any(each => draws.gives_a_rating(each))

    // No field draws less than nothing, so one that's too large makes the whole record so.
    prove draws.drawn_by_field(field, stated, voltage) <= draws.drawn_by(record, voltage)

    :number(amount) = field.value else {
      currents.append(currents_of_parts(field.value, voltage) catch fault {
        fail fault.in_field(field)
      })

      continue
    }

    converted: Current? = match field.tag {
      :amperes => Current(rating<Amperes>(field, amount))
      :volt_amperes => units.current_of_volt_amperes(rating<Power>(field, amount), voltage)
      :watts => units.current_of_watts(
        rating<Power>(field, amount),
        voltage,
        power_factor_for(field, record),
      )
      :watts_at(factor) => units.current_of_watts(rating<Power>(field, amount), voltage, factor)
      :power_factor | :name | :priority | :phase | :parts => continue
    }

    currents.push(converted else fail Fault.at(field, :too_large))
  }

  // Taking it for 0 A would hide a load that somebody forgot to fill in.
  if currents.is_empty() { fail Fault { reason: :no_rating } }

  var total: Amperes = 0
  for done, current in currents {
    invariant total.units == nanoamperes(currents[..done])

    total = total.checked_add(current) else fail Fault { reason: :too_large }
  }

  total
}

fn currents_of_parts(value: Value, voltage: Voltage) -> List<Current> fails Fault {
  claim if succeeds {
    draws.parts_need_no_guess(value)
      and nanoamperes(result) == draws.drawn_by_parts(value, voltage)
      and result.is_empty() == not draws.has_a_part(value)
  }

  claim if fails {
    not draws.parts_need_no_guess(value) or draws.drawn_by_parts(value, voltage) > Int.max_value()
  }

  var currents = List<Current>()
  match value {
    :record(inner) => currents.push(current_of(inner, voltage))
    :list(items) => for index, item in items {
      currents.append(currents_of_parts(item, voltage) catch fault { fail fault.in_item(index) })
    }
    :absent | :number(_) | :text(_) => {}
  }

  currents
}

spec fn nanoamperes(currents: [Current]) -> Int { currents.sum(current => current.units) }

fn rating<D: Decimal>(field: Field, amount: Amount) -> D fails Fault {
  given = amount.given
  if not given.is_finite() or given < 0.0 { fail Fault.at(field, :bad_rating(given)) }

  rounded = amount.rounded else fail Fault.at(field, :too_large)
  D.units(rounded.units)
}

fn power_factor_for(watts: Field, record: Record) -> PowerFactor fails Fault {
  if record.tagged(:power_factor) is some(field) and field.value is :number(stated) {
    if stated.rounded is some(ratio) and 0 < ratio <= 1 { return Ratio.units(ratio.units) }
    fail Fault.at(field, :bad_power_factor(stated.given))
  }

  fail Fault.at(watts, :no_power_factor)
}

// The most important of the record's own priority, or else the stand-in, and those of its parts at
// any depth.
pub fn priority_of(record: Record, stand_in: Priority?) -> Priority? fails Fault {
  claim succeeds == draws.has_sound_priorities(record)
  claim if succeeds {
    every level in 1..=9 {
      ((result else 10) <= level) == draws.reaches(record, level, stand_in else 10)
    }
  }

  var own: Priority? = none, of_parts: Priority? = none
  for done, field in record.fields {
    invariant every level in 1..=9 {
      ((own else 10) <= level) == record.fields[..done].any(each => draws.own_reaches(each, level))
    }

    invariant every level in 1..=9 {
      ((of_parts else 10) <= level)
        == record.fields[..done].any(each => draws.a_part_reaches(each.value, level))
    }

    if field.value is :record(_) | :list(_) {
      inner = priority_of_parts(field.value) catch fault { fail fault.in_field(field) }
      of_parts = most_important(of_parts, inner)
    } else if field.tag == :priority and field.value is :number(amount) {
      given = as_priority(amount) else fail Fault.at(field, :bad_priority(amount.given))
      own = most_important(own, given)
    }
  }

  most_important(own else stand_in, of_parts)
}

fn priority_of_parts(value: Value) -> Priority? fails Fault {
  claim succeeds == draws.parts_have_sound_priorities(value)
  claim if succeeds {
    every level in 1..=9 {
      ((result else 10) <= level) == draws.a_part_reaches(value, level)
    }
  }

  var found: Priority? = none
  match value {
    :record(part) => found = priority_of(part, stand_in: none)
    :list(items) => for index, item in items {
      inner = priority_of_parts(item) catch fault { fail fault.in_item(index) }
      found = most_important(found, inner)
    }
    :absent | :number(_) | :text(_) => {}
  }

  found
}

// The check of the type's tags has made sure that the amount is an integer.
fn as_priority(amount: Amount) -> Priority? { Priority.of((try amount.rounded).to_int(:down)) }

// The phase that the record or any of its parts names. `earlier` is the one that the device's
// earlier fields named, which these have to agree with.
pub fn phase_of(record: Record, earlier: PhaseNumber?) -> PhaseNumber? fails Fault {
  claim succeeds == draws.has_sound_phases(:record(record), earlier)
  claim if succeeds {
    every number in 1..=3 {
      (result == number) == (earlier == number or draws.names(:record(record), number))
    }
  }

  var phase = earlier
  for done, field in record.fields {
    invariant not record.fields[..done].any(each => draws.field_names(each, draws.bad_phase))
    invariant every number in 1..=3 {
      (phase == number)
        == (earlier == number or record.fields[..done].any(each => draws.field_names(each, number)))
    }

    if field.value is :record(_) | :list(_) {
      phase = phase_of_parts(field.value, phase) catch fault { fail fault.in_field(field) }
    } else if field.tag == :phase and field.value is :number(amount) {
      given = as_phase(amount) else fail Fault.at(field, :bad_phase(amount.given))
      if phase is some(other) and other != given { fail Fault.at(field, :two_phases(other, given)) }

      phase = given
    }
  }

  phase
}

fn phase_of_parts(value: Value, earlier: PhaseNumber?) -> PhaseNumber? fails Fault {
  claim succeeds == draws.has_sound_phases(value, earlier)
  claim if succeeds {
    every number in 1..=3 {
      (result == number) == (earlier == number or draws.names(value, number))
    }
  }

  var phase = earlier
  match value {
    :record(part) => phase = phase_of(part, earlier)
    :list(items) => for index, item in items {
      invariant not items[..index].any(each => draws.names(each, draws.bad_phase))
      invariant every number in 1..=3 {
        (phase == number)
          == (earlier == number or items[..index].any(each => draws.names(each, number)))
      }

      phase = phase_of_parts(item, phase) catch fault { fail fault.in_item(index) }
    }
    :absent | :number(_) | :text(_) => {}
  }

  phase
}

fn as_phase(amount: Amount) -> PhaseNumber? { PhaseNumber.of((try amount.rounded).to_int(:down)) }
