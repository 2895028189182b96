// Works out a record's current, priority and phase from its tagged fields, or says which field it
// can't use and why.
import ./amounts { Amount }
import ./reading_spec
import ./fields { Field, Record, Value }
import ./plans { PhaseNumber }
import ./priorities { Priority }
import ./refusals { Fault, Place }
import ./tags { Tag }
import ./units { Amperes, Current, Power, PowerFactor, Ratio, Voltage }

pub fn place_of(record: Record, index: Size) -> Place {
  // A name that can't be seen wouldn't help anyone to find the device.
  claim if result.name is some(text) { not text.is_blank() }

  name: Text? = match record.tagged(:name)?.value {
    some(:text(text)) if not text.is_blank() => text
    else => none
  }

  Place { record: record.type_name, index, name }
}

// Adds up all of the record's ratings, and those of its parts.
pub fn current_of(record: Record, voltage: Voltage) -> Current fails Fault {
  claim succeeds == reading_spec.is_acceptable(record, voltage)
  claim if succeeds { result.units == reading_spec.drawn_by(record, voltage) }

  // No power factor is ever guessed, and no device looks lighter than one of its own ratings.
  claim if reading_spec.has_bare_watts(:record(record)) { fails }
  claim if succeeds {
    every field in record.fields { reading_spec.can_supply(result.units, field, voltage) }
  }

  spec stated = reading_spec.stated_power_factor(record)

  var currents = List<Current>()
  for done, field in record.fields {
    invariant total_of(currents)
      == record.fields[..done].sum(each => reading_spec.drawn_by_field(each, stated, voltage))
    invariant every i in 0..done { reading_spec.is_sound(record.fields[i], stated) }
    invariant currents.is_empty()
      == not record.fields[..done].any(each => reading_spec.gives_a_rating(each))

    // No field draws less than nothing, so one that's too large makes the whole record so.
    prove reading_spec.drawn_by_field(field, stated, voltage)
      <= reading_spec.drawn_by(record, voltage)

    :number(amount) = field.value else {
      currents.append(currents_of_parts(field.value, voltage) catch fault {
        fail fault.in_field(field)
      })

      continue
    }

    converted: Current? = match field.tag {
      :amperes => Current(rating<Amperes>(field, amount))
      :volt_amperes => units.current_of_volt_amperes(rating<Power>(field, amount), voltage)
      :watts => units.current_of_watts(
        rating<Power>(field, amount),
        voltage,
        power_factor_for(field, record),
      )
      :watts_at(factor) => units.current_of_watts(rating<Power>(field, amount), voltage, factor)
      :power_factor | :name | :priority | :phase | :parts => continue
    }

    currents.push(converted else fail Fault.at(field, :too_large))
  }

  // Taking it for 0 A would hide a load that somebody forgot to fill in.
  if currents.is_empty() { fail Fault { reason: :no_rating } }

  var total: Amperes = 0
  for done, current in currents {
    invariant total.units == total_of(currents[..done])

    total = total.checked_add(current) else fail Fault { reason: :too_large }
  }

  total
}

fn currents_of_parts(value: Value, voltage: Voltage) -> List<Current> fails Fault {
  claim if succeeds {
    reading_spec.parts_need_no_guess(value)
      and total_of(result) == reading_spec.drawn_by_parts(value, voltage)
      and result.is_empty() == not reading_spec.has_a_part(value)
  }

  claim if fails {
    not reading_spec.parts_need_no_guess(value)
      or reading_spec.drawn_by_parts(value, voltage) > Int.max_value()
  }

  var currents = List<Current>()
  match value {
    :record(inner) => currents.push(current_of(inner, voltage))
    :list(items) => for index, item in items {
      currents.append(currents_of_parts(item, voltage) catch fault { fail fault.in_item(index) })
    }
    :absent | :number(_) | :text(_) => {}
  }

  currents
}

spec fn total_of(currents: [Current]) -> Int { currents.sum(current => current.units) }

fn rating<D: Decimal>(field: Field, amount: Amount) -> D fails Fault {
  given = amount.given
  if not given.is_finite() or given < 0.0 { fail Fault.at(field, :bad_rating(given)) }

  rounded = amount.rounded else fail Fault.at(field, :too_large)
  D.units(rounded.units)
}

fn power_factor_for(watts: Field, record: Record) -> PowerFactor fails Fault {
  if record.tagged(:power_factor) is some(field) and field.value is :number(stated) {
    if stated.rounded is some(ratio) and 0 < ratio <= 1 { return Ratio.units(ratio.units) }
    fail Fault.at(field, :bad_power_factor(stated.given))
  }

  fail Fault.at(watts, :no_power_factor)
}

// The most important of the record's own priority, or else the stand-in, and those of its parts at
// any depth.
pub fn priority_of(record: Record, stand_in: Priority?) -> Priority? fails Fault {
  claim succeeds == reading_spec.has_sound_priorities(:record(record))
  claim if succeeds { reading_spec.has_priority(record, stand_in, result) }

  has_its_own = record.fields.any(field => field.tag == :priority and field.value is :number(_))
  lowest_of(record, :priority, earlier: if has_its_own { none } else { stand_in })
    .map(number => Priority(number))
}

// The phase that the record or any of its parts names.
pub fn phase_of(record: Record) -> PhaseNumber? fails Fault {
  claim succeeds == reading_spec.has_sound_phases(:record(record), earlier: none)
  claim if succeeds { reading_spec.has_phase(record, result) }

  lowest_of(record, :phase, earlier: none).map(number => PhaseNumber(number))
}

// An integer that a record or any of its parts can give for the whole device. The lowest is the one
// that counts, since that's the most important of its priorities, and its phases all agree.
table Setting | tag: Tag {
  priority    | :priority
  phase       | :phase
}

// `earlier` is the lowest that the device had before this record.
fn lowest_of(record: Record, setting: Setting, earlier: Int?) -> Int? fails Fault {
  proved require setting == :priority or earlier is none | some(1..=3)
  claim succeeds == setting.is_sound_in(:record(record), earlier)
  claim if succeeds { setting.is_lowest_in(:record(record), earlier, result) }

  var lowest = earlier
  for done, field in record.fields {
    spec seen = Record { ..record, fields: record.fields[..done] }

    invariant setting.is_sound_in(:record(seen), earlier)
    invariant setting.is_lowest_in(:record(seen), earlier, lowest)

    if field.value is :record(_) | :list(_) {
      lowest = lowest_of_parts(field.value, setting, lowest) catch fault {
        fail fault.in_field(field)
      }
    } else if field.tag == setting.tag and field.value is :number(amount) {
      prove reading_spec.gives(:record(record), setting.tag, reading_spec.integer(amount))

      given = setting.read(field, amount, lowest)
      lowest = min(given, lowest else given)
    }
  }

  lowest
}

fn lowest_of_parts(value: Value, setting: Setting, earlier: Int?) -> Int? fails Fault {
  proved require setting == :priority or earlier is none | some(1..=3)
  claim succeeds == setting.is_sound_in(value, earlier)
  claim if succeeds { setting.is_lowest_in(value, earlier, result) }

  var lowest = earlier
  match value {
    :record(part) => lowest = lowest_of(part, setting, earlier)
    :list(items) => for index, item in items {
      invariant setting.is_sound_in(:list(items[..index]), earlier)
      invariant setting.is_lowest_in(:list(items[..index]), earlier, lowest)

      lowest = lowest_of_parts(item, setting, lowest) catch fault { fail fault.in_item(index) }
    }
    :absent | :number(_) | :text(_) => {}
  }

  lowest
}

fn Setting.read(self, field: Field, amount: Amount, earlier: Int?) -> Int fails Fault {
  match self {
    :priority => as_priority(amount) else fail Fault.at(field, :bad_priority(amount.given))
    :phase => {
      given = as_phase(amount) else fail Fault.at(field, :bad_phase(amount.given))
      if earlier is some(other) and other != given {
        fail Fault.at(field, :two_phases(other, given))
      }

      given
    }
  }
}

// The check of the type's tags has made sure that these amounts are integers.
fn as_priority(amount: Amount) -> Priority? { Priority.of((try amount.rounded).to_int(:down)) }

fn as_phase(amount: Amount) -> PhaseNumber? { PhaseNumber.of((try amount.rounded).to_int(:down)) }

spec fn Setting.is_sound_in(self, value: Value, earlier: Int?) -> Bool {
  match self {
    :priority => reading_spec.has_sound_priorities(value)
    :phase => reading_spec.has_sound_phases(value, earlier)
  }
}

spec fn Setting.is_lowest_in(self, value: Value, earlier: Int?, lowest: Int?) -> Bool {
  (if lowest is some(own) { earlier == own or reading_spec.gives(value, @tag, own) })
    and every number: Int {
      if earlier == number or reading_spec.gives(value, @tag, number) {
        lowest is some(own) and own <= number
      }
    }
}
