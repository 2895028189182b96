// The tags that a caller puts on a record's fields, and the rules for which go together.
import type_parts { Place, Refused }
import ./units { PowerFactor }

pub type Tag =
  | amperes
  | volt_amperes
  | watts  // These are at the power factor in the same record's :power_factor field.
  | watts_at(PowerFactor)
  | parts  // A record, or a list of them, with tags and a power factor of its own.
  | power_factor
  | name
  | priority
  | phase  // The one that the device is wired to.

// What a field's type holds, if it holds anything.
pub table Kind | description: Str {
  integer      | "a number"
  number       | "a number"  // This is a float or a Decimal.
  text         | "text"
  record       | "a record"
  records      | "a list or an optional of records"
  list         | "a list of values that aren't records"
  tuple        | "a tuple"  // Or a list or an optional of them.
}

// Rated's `else` in fields.stet has to be plain text, so it repeats this. test/refusals.sh checks
// that they agree.
pub const no_tuples = "A tuple can't be tagged, so a record type is needed in its place"

// A field as its type declares it.
pub data Column { name: Text, tag: Tag?, kind: Kind, place: Place? = none }

// Everything that can be wrong with a field.
type Flaw =
  | tuple
  | no_tag
  | wrong_kind
  | priority_not_integer
  | phase_not_integer
  | no_power_factor
  | shared_tag
  | unused_power_factor

// These words follow the field's name.
fn Flaw.wording(self, kind: Kind) -> Text {
  match self {
    :tuple => "holds a tuple. {no_tuples}, unless the field is skipped"
    :no_tag => "has no unit tag. Tag it, or skip it if it isn't a load"
    :wrong_kind => "holds {kind.description}, which doesn't suit its tag"
    :priority_not_integer => "is tagged as a priority, but doesn't hold an integer"
    :phase_not_integer => "is tagged as a phase, but doesn't hold an integer"
    :no_power_factor =>
      "is in watts but has no power factor. Tag a field :power_factor, or use :watts_at"
    :shared_tag => "shares a tag that only one field can have"
    :unused_power_factor => "is an unused power factor, since :watts_at and parts have their own. "
      + "Put it in the same record as its watts and tag those :watts, or skip it"
  }
}

table is_load(tag: Tag) -> Bool {
  :amperes or :volt_amperes or :watts or :watts_at(_) or :parts => true
  :power_factor or :name or :priority or :phase                 => false
}

// Returns each column's tag. It fails, at the first field that's at fault, unless records of this
// type can be read without a guess.
pub fn checked_tags(record: Str, columns: [Column]) -> List<Tag> fails Refused {
  claim if succeeds {
    result.size == columns.size and every at, column in columns { column.tag == result[at] }
  }

  claim if succeeds and columns.any(column => column.tag == :watts) {
    columns.any(column => column.tag == :power_factor)
  }

  // A power factor that's stated is either used, or couldn't matter to anything that's counted.
  claim if succeeds and columns.any(column => column.tag == :power_factor) {
    columns.any(column => column.tag == :watts) or columns.all(column => column.holds_no_watts())
  }

  // A load that's tagged on text, say, would never be counted.
  claim if succeeds {
    every column in columns { column.holds_what_its_tag_needs() }
  }

  claim if succeeds { columns.count(column => column.tag == :power_factor) <= 1 }
  claim if succeeds { columns.count(column => column.tag == :priority) <= 1 }
  claim if succeeds { columns.count(column => column.tag == :phase) <= 1 }

  // It refuses nothing else.
  claim if fails {
    columns.any(column => not column.holds_what_its_tag_needs())
      or columns.all(column => column.tag is some(:name | :power_factor | :priority | :phase))
      or (columns.any(column => column.tag == :watts)
        and not columns.any(column => column.tag == :power_factor))
      or (columns.any(column => column.tag == :power_factor)
        and not columns.any(column => column.tag == :watts)
        and columns.any(column => column.tag is some(:watts_at(_) | :parts)))
      or columns.count(column => column.tag == :power_factor) > 1
      or columns.count(column => column.tag == :name) > 1
      or columns.count(column => column.tag == :priority) > 1
      or columns.count(column => column.tag == :phase) > 1
  }

  // An unused power factor waits for a second pass, since a field with no tag may be its watts.
  for is_second_pass in [false, true] {
    for column in columns {
      flaw = flaw_alone(column.tag, column.kind) else flaw_among(column, columns) else continue
      if flaw == :unused_power_factor and not is_second_pass { continue }

      fail Refused {
        message: "{record}.{column.name} {flaw.wording(column.kind)}.",
        at: column.place,
      }
    }
  }

  tags = columns.filter_map(column => column.tag)
  if not tags.any(is_load) {
    fail Refused { message: "{record} has no field that's tagged as a load." }
  }

  tags
}

spec fn Column.holds_what_its_tag_needs(self) -> Bool {
  match @tag {
    none => false
    some(:name) => @kind == :text
    some(:parts) => @kind == :record or @kind == :records
    some(:priority | :phase) => @kind == :integer
    some(_) => @kind == :integer or @kind == :number
  }
}

spec fn Column.holds_no_watts(self) -> Bool {
  @tag is some(:amperes | :volt_amperes | :power_factor | :name | :priority | :phase)
}

// Says whether a field's tag suits what it holds.
table flaw_alone(tag: Tag?, kind: Kind) -> Flaw? {
  _                        | :tuple              => :tuple
  none                     | _                   => :no_tag
  some(:amperes | :volt_amperes | :watts | :watts_at(_) | :power_factor) | :integer or :number => none
  some(:priority | :phase) | :integer            => none
  some(:name)              | :text               => none
  some(:parts)             | :record or :records => none
  some(:priority)          | _                   => :priority_not_integer
  some(:phase)             | _                   => :phase_not_integer
  _                        | _                   => :wrong_kind
}

// Says whether a field's tag goes with those of the type's other fields.
fn flaw_among(column: Column, columns: [Column]) -> Flaw? {
  claim if result is none {
    match column.tag {
      some(:power_factor) => columns.count(other => other.tag == :power_factor) <= 1
      some(:priority) => columns.count(other => other.tag == :priority) <= 1
      some(:phase) => columns.count(other => other.tag == :phase) <= 1
      else => true
    }
  }

  tag = try column.tag
  if not is_load(tag) and columns.count(other => other.tag == tag) > 1 { return :shared_tag }
  if tag == :watts and not has_tag(columns, :power_factor) { return :no_power_factor }

  // If the type may count watts at another power factor, nobody could tell which was meant.
  if tag == :power_factor and not has_tag(columns, :watts) {
    if columns.any(other => other.tag is some(:watts_at(_) | :parts)) {
      return :unused_power_factor
    }
  }

  none
}

fn has_tag(columns: [Column], tag: Tag) -> Bool { columns.any(column => column.tag == tag) }
