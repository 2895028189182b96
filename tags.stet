// The tags that a caller puts on a record's fields, and the rules for which go together.
import type_parts { Place, Refused }
import ./units { PowerFactor }

pub type Tag =
  | amperes
  | volt_amperes
  | watts  // These are at the power factor in the same record's :power_factor field.
  | watts_at(PowerFactor)
  | parts  // A record, or a list of them, with tags and a power factor of its own.
  | power_factor
  | name
  | priority
  | phase  // The one that the device is wired to.

// What a field's type holds, if it holds anything.
pub table Kind | description: Str {
  integer      | "a number"
  number       | "a number"  // This is a float or a Decimal.
  text         | "text"
  record       | "a record"
  records      | "a list or an optional of records"
  list         | "a list of values that aren't records"
  tuple        | "a tuple"  // Or a list or an optional of them.
}

pub const no_tuples = "A tuple can't be tagged, so a record type is needed in its place"

// A field as its type declares it.
pub data Column { name: Text, tag: Tag?, kind: Kind, place: Place? = none }

table suits(tag: Tag, kind: Kind) -> Bool {
  :amperes or :volt_amperes or :watts or :watts_at(_) or :power_factor | :integer or :number => true
  :priority or :phase | :integer            => true
  :name               | :text               => true
  :parts              | :record or :records => true
  _                   | _                   => false
}

table is_load(tag: Tag) -> Bool {
  :amperes or :volt_amperes or :watts or :watts_at(_) or :parts => true
  :power_factor or :name or :priority or :phase                 => false
}

// Returns each column's tag. It fails, at the first field that's at fault, unless records of this
// type can be read without a guess.
pub fn checked_tags(record: Str, columns: [Column]) -> List<Tag> fails Refused {
  claim if succeeds {
    result.size == columns.size and every at, column in columns { column.tag == result[at] }
  }

  claim if succeeds and columns.any(column => column.tag == :watts) {
    columns.any(column => column.tag == :power_factor)
  }

  // A power factor that's stated is either used, or couldn't matter to anything that's counted.
  claim if succeeds and columns.any(column => column.tag == :power_factor) {
    columns.any(column => column.tag == :watts) or columns.all(column => column.holds_no_watts())
  }

  // A load that's tagged on text, say, would never be counted.
  claim if succeeds {
    every column in columns { column.holds_what_its_tag_needs() }
  }

  claim if succeeds { columns.count(column => column.tag == :power_factor) <= 1 }
  claim if succeeds { columns.count(column => column.tag == :priority) <= 1 }
  claim if succeeds { columns.count(column => column.tag == :phase) <= 1 }

  // It refuses nothing else.
  claim if fails {
    columns.any(column => not column.holds_what_its_tag_needs())
      or columns.all(column => column.tag is some(:name | :power_factor | :priority | :phase))
      or (columns.any(column => column.tag == :watts)
        and not columns.any(column => column.tag == :power_factor))
      or (columns.any(column => column.tag == :power_factor)
        and not columns.any(column => column.tag == :watts)
        and columns.any(column => column.tag is some(:watts_at(_) | :parts)))
      or columns.count(column => column.tag == :power_factor) > 1
      or columns.count(column => column.tag == :name) > 1
      or columns.count(column => column.tag == :priority) > 1
      or columns.count(column => column.tag == :phase) > 1
  }

  for column in columns {
    if fault(column, columns) is some(why) {
      fail Refused { message: "{record}.{column.name} {why}.", at: column.place }
    }
  }

  // This comes after the fields' own faults, since one with no tag may be the watts that it's for.
  if unused_power_factor(columns) is some(column) {
    fail Refused {
      message: "{record}.{column.name} is an unused power factor, since :watts_at and parts have "
        + "their own. Put it in the same record as its watts and tag those :watts, or skip it.",
      at: column.place,
    }
  }

  tags = columns.filter_map(column => column.tag)
  if not tags.any(is_load) {
    fail Refused { message: "{record} has no field that's tagged as a load." }
  }

  tags
}

spec fn Column.holds_what_its_tag_needs(self) -> Bool {
  match @tag {
    none => false
    some(:name) => @kind == :text
    some(:parts) => @kind == :record or @kind == :records
    some(:priority | :phase) => @kind == :integer
    some(_) => @kind == :integer or @kind == :number
  }
}

spec fn Column.holds_no_watts(self) -> Bool {
  @tag is some(:amperes | :volt_amperes | :power_factor | :name | :priority | :phase)
}

fn fault(column: Column, columns: [Column]) -> Text? {
  claim if result is none {
    match column.tag {
      some(:power_factor) => columns.count(other => other.tag == :power_factor) <= 1
      some(:priority) => columns.count(other => other.tag == :priority) <= 1
      some(:phase) => columns.count(other => other.tag == :phase) <= 1
      else => true
    }
  }

  if column.kind == :tuple {
    return "holds a tuple. {no_tuples}, unless the field is skipped"
  }

  tag = column.tag else return "has no unit tag. Tag it, or skip it if it isn't a load"

  if not suits(tag, column.kind) {
    if tag == :priority {
      return "is tagged as a priority, but doesn't hold an integer"
    }

    if tag == :phase { return "is tagged as a phase, but doesn't hold an integer" }

    return "holds {column.kind.description}, which doesn't suit its tag"
  }

  if tag == :watts and not columns.any(other => other.tag == :power_factor) {
    return "is in watts but has no power factor. Tag a field :power_factor, or use :watts_at"
  }

  if not is_load(tag) and columns.count(other => other.tag == tag) > 1 {
    return "shares a tag that only one field can have"
  }

  none
}

// A power factor that no watts use, in a type that may count watts at another one. Nobody could
// tell which of the two was meant.
fn unused_power_factor(columns: [Column]) -> read Column? {
  if columns.any(column => column.tag == :watts) { return none }
  if not columns.any(column => column.tag is some(:watts_at(_) | :parts)) { return none }
  columns.first_where(column => column.tag == :power_factor)
}
