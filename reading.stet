// Works out a record's current, priority and phase from its tagged fields, or says which field it
// can't use and why.
import ./amounts { Amount }
import ./draws
import ./fields { Field, Record, Value }
import ./plans { PhaseNumber }
import ./priorities { Priority, most_important }
import ./units { Amperes, Current, Demand, Power, PowerFactor, Ratio, Voltage }

pub type Reason =
  | no_power_factor
  | bad_power_factor(F64)
  | bad_rating(F64)
  | no_rating
  | too_large
  | bad_priority(F64)
  | bad_phase(F64)
  | two_phases(PhaseNumber, PhaseNumber)  // The earlier field's, and then this one's.

// `index` is the record's position in the list that was being added, and `name` is its name if it
// has one. `field` is a path, such as `motors[1].power`, and is empty if the fault is in the record
// as a whole.
pub data Place { record: Text, index: Size, name: Text?, field: Text = "" }

pub data Refusal { place: Place, reason: Reason }

Place is Shown {
  fn text(self) -> Text {
    path = if @field.is_empty() { "{@record}[{@index}]" } else { "{@record}[{@index}].{@field}" }
    if @name is some(name) { "{path} ({name})" } else { path }
  }
}

Refusal is Shown {
  fn text(self) -> Text {
    why = match @reason {
      :no_power_factor => "a rating in watts needs a power factor"
      :bad_power_factor(found) => "a power factor is above 0 and at most 1{quoted(found)}"
      :bad_rating(found) => "a rating is a finite number that's 0 or more{quoted(found)}"
      :no_rating => "none of its ratings is given"
      :too_large => "the load is too large to count"
      :bad_priority(found) => "a priority is a whole number from 1 to 9{quoted(found)}"
      :bad_phase(found) => "a phase is 1, 2 or 3{quoted(found)}"
      :two_phases(earlier, found) => "the device is already tied to phase {earlier}, not {found}"
    }

    "{@place}: {why}"
  }
}

// An integer that's 2^53 or further from zero may have lost digits in becoming a float, so it's
// left out. Beyond the widest integer, the number can only have been given as a float.
fn quoted(found: F64) -> Text {
  may_be_rounded = 9_007_199_254_740_992.0 <= found.abs() <= F64(i128.max_value())
  if may_be_rounded { "" } else { ", not {found}" }
}

pub fn place_of(record: Record, index: Size) -> Place {
  // A name that can't be seen wouldn't help anyone to find the device.
  claim if result.name is some(text) { not text.is_blank() }

  name: Text? = match record.tagged(:name)?.value {
    some(:text(text)) if not text.is_blank() => text
    else => none
  }

  Place { record: record.type_name, index, name }
}

// Adds up all of the record's ratings, and those of its parts.
pub fn current_of(record: Record, place: Place, voltage: Voltage) -> Current fails Refusal {
  claim succeeds == draws.is_acceptable(record, voltage)
  claim if succeeds { result.units == draws.drawn_by(record, voltage) }
  claim if fails refusal { refusal.place.is_in_same_record(place) }

  // No power factor is ever guessed, and no device looks lighter than one of its own ratings.
  claim if draws.has_bare_watts(:record(record)) { fails }
  claim if succeeds {
    every field in record.fields { draws.can_supply(result.units, field, voltage) }
  }

  spec stated = draws.stated_power_factor(record)

  var currents = List<Current>()
  for done, field in record.fields {
    invariant nanoamperes(currents)
      == record.fields[..done].sum(each => draws.drawn_by_field(each, stated, voltage))
    invariant every i in 0..done { draws.is_sound(record.fields[i], stated) }
    invariant currents.is_empty()
      == not record.fields[..done].any(each => draws.gives_a_rating(each))

    // No field draws less than nothing, so one that's too large makes the whole record so.
    prove draws.drawn_by_field(field, stated, voltage) <= draws.drawn_by(record, voltage)

    at = place.inside(field)
    :number(amount) = field.value else {
      currents.append(currents_of_parts(field.value, at, voltage))
      continue
    }

    converted: Current? = match field.tag {
      :amperes => Current(rating<Amperes>(amount, at))
      :volt_amperes => units.current_of_volt_amperes(rating<Power>(amount, at), voltage)
      :watts => units.current_of_watts(
        rating<Power>(amount, at),
        voltage,
        power_factor_for(field, record, place),
      )
      :watts_at(factor) => units.current_of_watts(rating<Power>(amount, at), voltage, factor)
      :power_factor | :name | :priority | :phase | :parts => continue
    }

    currents.push(converted else fail at.refusal(:too_large))
  }

  // Taking it for 0 A would hide a load that somebody forgot to fill in.
  if currents.is_empty() { fail place.refusal(:no_rating) }

  var total: Amperes = 0
  for done, current in currents {
    invariant total.units == nanoamperes(currents[..done])

    total = total.checked_add(current) else fail place.refusal(:too_large)
  }

  total
}

fn currents_of_parts(value: Value, place: Place, voltage: Voltage) -> List<Current> fails Refusal {
  claim if succeeds {
    draws.parts_need_no_guess(value)
      and nanoamperes(result) == draws.drawn_by_parts(value, voltage)
      and result.is_empty() == not draws.has_a_part(value)
  }

  claim if fails {
    not draws.parts_need_no_guess(value) or draws.drawn_by_parts(value, voltage) > Int.max_value()
  }

  claim if fails refusal { refusal.place.is_in_same_record(place) }

  var currents = List<Current>()
  match value {
    :record(inner) => currents.push(current_of(inner, place, voltage))
    :list(items) => for index, item in items {
      currents.append(currents_of_parts(item, place.item(index), voltage))
    }
    :absent | :number(_) | :text(_) => {}
  }

  currents
}

spec fn nanoamperes(currents: [Current]) -> Int { currents.sum(current => current.units) }

fn rating<D: Decimal>(amount: Amount, place: Place) -> D fails Refusal {
  given = amount.given
  if not given.is_finite() or given < 0.0 { fail place.refusal(:bad_rating(given)) }

  rounded = amount.rounded else fail place.refusal(:too_large)
  D.units(rounded.units)
}

fn power_factor_for(watts: Field, record: Record, place: Place) -> PowerFactor fails Refusal {
  if record.tagged(:power_factor) is some(field) and field.value is :number(stated) {
    if stated.rounded is some(ratio) and 0 < ratio <= 1 { return Ratio.units(ratio.units) }
    fail place.inside(field).refusal(:bad_power_factor(stated.given))
  }

  fail place.inside(watts).refusal(:no_power_factor)
}

// The most important of the record's own priority, or else the stand-in, and those of its parts at
// any depth.
//
// A refusal's path is put together on the way back up, so that sound parts cost no text.
pub fn priority_of(record: Record, place: Place, stand_in: Priority?) -> Priority? fails Refusal {
  claim succeeds == draws.has_sound_priorities(record)
  claim if fails refusal { refusal.place.is_in_same_record(place) }
  claim if succeeds {
    every level in 1..=9 {
      ((result else 10) <= level) == draws.reaches(record, level, stand_in else 10)
    }
  }

  var own: Priority? = none, of_parts: Priority? = none
  for done, field in record.fields {
    invariant every level in 1..=9 {
      ((own else 10) <= level) == record.fields[..done].any(each => draws.own_reaches(each, level))
    }

    invariant every level in 1..=9 {
      ((of_parts else 10) <= level)
        == record.fields[..done].any(each => draws.a_part_reaches(each.value, level))
    }

    if field.value is :record(_) | :list(_) {
      inner = priority_of_parts(field.value, place) catch refusal { fail refusal.under(field.name) }
      of_parts = most_important(of_parts, inner)
    } else if field.tag == :priority and field.value is :number(amount) {
      given = as_priority(amount) else fail place.inside(field).refusal(:bad_priority(amount.given))
      own = most_important(own, given)
    }
  }

  most_important(own else stand_in, of_parts)
}

fn priority_of_parts(value: Value, place: Place) -> Priority? fails Refusal {
  claim succeeds == draws.parts_have_sound_priorities(value)
  claim if fails refusal { refusal.place.is_in_same_record(place) }
  claim if succeeds {
    every level in 1..=9 {
      ((result else 10) <= level) == draws.a_part_reaches(value, level)
    }
  }

  var found: Priority? = none
  match value {
    :record(part) => found = priority_of(part, place, stand_in: none)
    :list(items) => for index, item in items {
      inner = priority_of_parts(item, place) catch refusal { fail refusal.under("[{index}]") }
      found = most_important(found, inner)
    }
    :absent | :number(_) | :text(_) => {}
  }

  found
}

// The check of the type's tags has made sure that the amount is an integer.
fn as_priority(amount: Amount) -> Priority? { Priority.of((try amount.rounded).to_int(:down)) }

// The phase that the record or any of its parts names. `earlier` is the one that the device's
// earlier fields named, which these have to agree with.
pub fn phase_of(record: Record, place: Place, earlier: PhaseNumber?) -> PhaseNumber? fails Refusal {
  claim succeeds == draws.has_sound_phases(:record(record), earlier)
  claim if fails refusal { refusal.place.is_in_same_record(place) }
  claim if succeeds {
    every number in 1..=3 {
      (result == number) == (earlier == number or draws.names(:record(record), number))
    }
  }

  var phase = earlier
  for done, field in record.fields {
    invariant not record.fields[..done].any(each => draws.field_names(each, draws.bad_phase))
    invariant every number in 1..=3 {
      (phase == number)
        == (earlier == number or record.fields[..done].any(each => draws.field_names(each, number)))
    }

    if field.value is :record(_) | :list(_) {
      phase = phase_of_parts(field.value, place, phase) catch refusal {
        fail refusal.under(field.name)
      }
    } else if field.tag == :phase and field.value is :number(amount) {
      given = as_phase(amount) else fail place.inside(field).refusal(:bad_phase(amount.given))
      if phase is some(other) and other != given {
        fail place.inside(field).refusal(:two_phases(other, given))
      }

      phase = given
    }
  }

  phase
}

fn phase_of_parts(value: Value, place: Place, earlier: PhaseNumber?) -> PhaseNumber? fails Refusal {
  claim succeeds == draws.has_sound_phases(value, earlier)
  claim if fails refusal { refusal.place.is_in_same_record(place) }
  claim if succeeds {
    every number in 1..=3 {
      (result == number) == (earlier == number or draws.names(value, number))
    }
  }

  var phase = earlier
  match value {
    :record(part) => phase = phase_of(part, place, earlier)
    :list(items) => for index, item in items {
      invariant not items[..index].any(each => draws.names(each, draws.bad_phase))
      invariant every number in 1..=3 {
        (phase == number)
          == (earlier == number or items[..index].any(each => draws.names(each, number)))
      }

      phase = phase_of_parts(item, place, phase) catch refusal { fail refusal.under("[{index}]") }
    }
    :absent | :number(_) | :text(_) => {}
  }

  phase
}

fn as_phase(amount: Amount) -> PhaseNumber? { PhaseNumber.of((try amount.rounded).to_int(:down)) }

pub spec fn Place.is_in_same_record(self, other: Place) -> Bool {
  @record == other.record and @index == other.index and @name == other.name
}

fn Place.inside(self, field: Field) -> Place {
  Place { ..self, field: if @field.is_empty() { field.name } else { "{@field}.{field.name}" } }
}

fn Place.item(self, index: Size) -> Place { Place { ..self, field: "{@field}[{index}]" } }

fn Place.refusal(self, reason: Reason) -> Refusal { Refusal { place: self, reason } }

// Puts a field's name or an index in front of the path.
fn Refusal.under(self, step: Str) -> Refusal {
  dot = if @place.field.starts_with("[") { "" } else { "." }
  Place { ..@place, field: "{step}{dot}{@place.field}" }.refusal(@reason)
}
