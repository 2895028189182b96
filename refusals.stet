// What a caller is told when a record can't be added: where the fault is, and why it's one.
import ./fields { Field }
import ./plans { PhaseNumber }

pub type Reason =
  | no_power_factor
  | bad_power_factor(F64)
  | bad_rating(F64)
  | no_rating
  | too_large
  | bad_priority(F64)
  | bad_phase(F64)
  | two_phases(PhaseNumber, PhaseNumber)  // The earlier field's, and then this one's.

// `index` is the record's position in the list that was being added, and `name` is its name if it
// has one. `field` is a path, such as `motors[1].power`, and is empty if the fault is in the record
// as a whole.
pub data Place { record: Text, index: Size, name: Text?, field: Text = "" }

pub data Refusal { place: Place, reason: Reason }

Place is Shown {
  fn text(self) -> Text {
    path = if @field.is_empty() { "{@record}[{@index}]" } else { "{@record}[{@index}].{@field}" }
    if @name is some(name) { "{path} ({name})" } else { path }
  }
}

Refusal is Shown {
  fn text(self) -> Text {
    why = match @reason {
      :no_power_factor => "a rating in watts needs a power factor"
      :bad_power_factor(found) => "a power factor is above 0 and at most 1{quoted(found)}"
      :bad_rating(found) => "a rating is a finite number that's 0 or more{quoted(found)}"
      :no_rating => "none of its ratings is given"
      :too_large => "the load is too large to count"
      :bad_priority(found) => "a priority is a whole number from 1 to 9{quoted(found)}"
      :bad_phase(found) => "a phase is 1, 2 or 3{quoted(found)}"
      :two_phases(earlier, found) => "the device is already tied to phase {earlier}, not {found}"
    }

    "{@place}: {why}"
  }
}

// An integer that's 2^53 or further from zero may have lost digits in becoming a float, so it's
// left out. Beyond the widest integer, the number can only have been given as a float.
fn quoted(found: F64) -> Text {
  may_be_rounded = 9_007_199_254_740_992.0 <= found.abs() <= F64(i128.max_value())
  if may_be_rounded { "" } else { ", not {found}" }
}

// A refusal on its way up from the field that's at fault. Each field and list that it passes adds
// a step to the front of its path, so a sound record costs no text.
pub data Fault { reason: Reason, path: Text = "" }

pub fn Fault.at(field: Field, reason: Reason) -> Fault { Fault { reason }.in_field(field) }

pub fn Fault.in_field(self, field: Field) -> Fault {
  Fault { reason: @reason, path: ".{field.name}{@path}" }
}

pub fn Fault.in_item(self, index: Size) -> Fault {
  Fault { reason: @reason, path: "[{index}]{@path}" }
}

// `place` is that of the whole record.
pub fn Fault.refusal(self, place: Place) -> Refusal {
  claim result.place.is_in_same_record(place)

  Refusal { place: Place { ..place, field: @path.trim_prefix(".") }, reason: @reason }
}

pub spec fn Place.is_in_same_record(self, other: Place) -> Bool {
  @record == other.record and @index == other.index and @name == other.name
}
