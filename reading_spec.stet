// The specification of reading.stet: a record's current, priority and phase, and when it should be
// refused, in the terms of README.md's table of tags. The code is proved against these, so they
// mustn't call any of it.
//
// Every quantity here is a whole number of billionths, and the arithmetic is exact.
import ./amounts { Amount }
import ./fields { Field, Record, Value }
import ./tags { Tag }
import ./units { Voltage }

const billion = 1_000_000_000

// The sum of every rating in the record and its parts, each rounded down to the nanoampere.
pub spec fn drawn_by(record: Record, voltage: Voltage) -> Int {
  claim result >= 0

  record.fields.sum(field => drawn_by_field(field, stated_power_factor(record), voltage))
}

pub spec fn drawn_by_field(field: Field, stated: Int, voltage: Voltage) -> Int {
  claim result >= 0

  :number(amount) = field.value else return drawn_by_parts(field.value, voltage)
  rating = billionths(amount)
  match field.tag {
    :amperes => rating
    :volt_amperes => rating * billion / voltage.units
    :watts => if stated > 0 { rating * billion * billion / (voltage.units * stated) } else { 0 }
    :watts_at(fixed) => rating * billion * billion / (voltage.units * fixed.units)
    :power_factor | :name | :priority | :phase | :parts => 0
  }
}

pub spec fn drawn_by_parts(value: Value, voltage: Voltage) -> Int {
  claim result >= 0

  match value {
    :record(part) => drawn_by(part, voltage)
    :list(items) => items.sum(item => drawn_by_parts(item, voltage))
    :absent | :number(_) | :text(_) => 0
  }
}

// The record's own power factor, or 0 if it doesn't give one.
pub spec fn stated_power_factor(record: Record) -> Int {
  at = record.fields.find_where(field => field.tag == :power_factor) else return 0
  if record.fields[at].value is :number(amount) { billionths(amount) } else { 0 }
}

spec fn billionths(amount: Amount) -> Int {
  if amount.rounded is some(rounded) and rounded > 0 { rounded.units } else { 0 }
}

// The record and each of its parts has a rating, every rating is a possible one, and any in watts
// has a power factor above 0 and at most 1.
pub spec fn needs_no_guess(record: Record) -> Bool {
  record.fields.any(field => gives_a_rating(field))
    and record.fields.all(field => is_sound(field, stated_power_factor(record)))
}

pub spec fn is_sound(field: Field, stated: Int) -> Bool {
  :number(amount) = field.value else return parts_need_no_guess(field.value)
  match field.tag {
    :amperes | :volt_amperes | :watts_at(_) => is_possible(amount)
    :watts => is_possible(amount) and 0 < stated <= billion
    :power_factor | :name | :priority | :phase | :parts => true
  }
}

pub spec fn parts_need_no_guess(value: Value) -> Bool {
  match value {
    :record(part) => needs_no_guess(part)
    :list(items) => items.all(item => parts_need_no_guess(item))
    :absent | :number(_) | :text(_) => true
  }
}

pub spec fn is_possible(amount: Amount) -> Bool {
  amount.given.is_finite()
    and amount.given >= 0.0
    and amount.rounded is some(rounded)
    and rounded >= 0
}

pub spec fn gives_a_rating(field: Field) -> Bool {
  if field.value is not :number(_) { return has_a_part(field.value) }
  field.tag is :amperes | :volt_amperes | :watts | :watts_at(_)
}

pub spec fn has_a_part(value: Value) -> Bool {
  match value {
    :record(_) => true
    :list(items) => items.any(item => has_a_part(item))
    :absent | :number(_) | :text(_) => false
  }
}

pub spec fn is_acceptable(record: Record, voltage: Voltage) -> Bool {
  needs_no_guess(record) and drawn_by(record, voltage) <= Int.max_value()
}

// Somewhere in the value is a rating in watts whose own record has no power factor filled in.
pub spec fn has_bare_watts(value: Value) -> Bool {
  claim if result { not parts_need_no_guess(value) }

  match value {
    :record(record) => {
      is_bare = fills_in(record, :watts) and not fills_in(record, :power_factor)
      is_bare or record.fields.any(field => has_bare_watts(field.value))
    }
    :list(items) => items.any(item => has_bare_watts(item))
    :absent | :number(_) | :text(_) => false
  }
}

spec fn fills_in(record: Record, tag: Tag) -> Bool {
  record.fields.any(field => field.tag == tag and field.value is :number(_))
}

// The current, give or take its last digit, is enough for this rating at the best power factor.
pub spec fn can_supply(nanoamperes: Int, field: Field, voltage: Voltage) -> Bool {
  :number(amount) = field.value else return true
  match field.tag {
    :amperes => nanoamperes >= billionths(amount)
    :volt_amperes | :watts | :watts_at(_) =>
      (nanoamperes + 1) * voltage.units > billionths(amount) * billion
    :power_factor | :name | :priority | :phase | :parts => true
  }
}

// Some field with this tag, at any depth, holds this integer.
pub spec fn gives(value: Value, tag: Tag, number: Int) -> Bool {
  match value {
    :record(record) => record.fields.any(field => field_gives(field, tag, number))
    :list(items) => items.any(item => gives(item, tag, number))
    :absent | :number(_) | :text(_) => false
  }
}

pub spec fn field_gives(field: Field, tag: Tag, number: Int) -> Bool {
  :number(amount) = field.value else return gives(field.value, tag, number)
  field.tag == tag and integer(amount) == number
}

pub spec fn integer(amount: Amount) -> Int { billionths(amount) / billion }

// Every priority that's filled in, at any depth, is from 1 to 9.
pub spec fn has_sound_priorities(value: Value) -> Bool {
  every number: Int {
    if gives(value, :priority, number) { 1 <= number <= 9 }
  }
}

// Every phase that's filled in, at any depth, is from 1 to 3. They're all the same, and so is any
// that the device's earlier fields named.
pub spec fn has_sound_phases(value: Value, earlier: Int?) -> Bool {
  every number: Int {
    if gives(value, :phase, number) {
      1 <= number <= 3 and every other in 1..=3 {
        if earlier == other or gives(value, :phase, other) { other == number }
      }
    }
  }
}

// The record, one of its parts, or the list's priority in place of the record's own, gives this.
pub spec fn offers_priority(record: Record, stand_in: Int?, number: Int) -> Bool {
  gives(:record(record), :priority, number)
    or (stand_in == number and not fills_in(record, :priority))
}

// It's the most important priority that's offered, and is none only if none is.
pub spec fn has_priority(record: Record, stand_in: Int?, priority: Int?) -> Bool {
  (if priority is some(own) { offers_priority(record, stand_in, own) }) and every number in 1..=9 {
    if offers_priority(record, stand_in, number) { priority is some(own) and own <= number }
  }
}

// It's the phase that the record or any of its parts names, and is none if they name none.
pub spec fn has_phase(record: Record, phase: Int?) -> Bool {
  every number in 1..=3 { (phase == number) == gives(:record(record), :phase, number) }
}
