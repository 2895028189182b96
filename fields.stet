// Takes any caller's record apart into plain values, each with the tag that its field was given.
import type_parts { Optional, Refused }
import ./amounts { Amount }
import ./tags { Column, Kind, Tag, checked_tags, no_tuples }

pub type Value = absent | number(Amount) | text(Text) | record(Record) | list(List<Value>)
pub data Record { type_name: Text, fields: List<Field> }
pub data Field { name: Text, tag: Tag, value: Value }

// Returns the first field that has this tag.
pub fn Record.tagged(self, tag: Tag) -> read Field? {
  @fields.first_where(field => field.tag == tag)
}

// A record type that describes a device. Its line gives each field a tag, or skips it.
pub trait Rated reads {
  note Tag

  // This can't name a constant, so its last sentence is a copy of `no_tuples`.
  else "A tagged field holds a number, text, a record or a List of records. Skip any other field. A tuple can't be tagged, so a record type is needed in its place."

  internal const kind: Kind
  internal value(self) -> Value uses nothing
}

// Numbers and text meet Rated too, but only so that they can be fields.
const kind_of_device<R: Rated>: Kind = only_a_record(R.kind)

fn only_a_record(kind: Kind) -> Kind fails Refused {
  if kind == :tuple { fail Refused { message: "{no_tuples}." } }
  if kind != :record {
    fail Refused { message: "A device has to be a record, not {kind.description}." }
  }

  kind
}

pub fn record_of<R: Rated>(device: R) -> Record {
  _ = kind_of_device<R>
  :record(record) = device.value() else panic("its kind says that it's a record")
  record
}

// A tuple meets Rated only so that it can be refused at the field that holds it.
every tuple type is Rated {
  kind = :tuple
  fn value(self) -> Value { panic("a tuple stops the build") }
}

every record of Rated is Rated {
  kind = :record

  // This is worked out when the caller's program is built, so a refusal stops the build.
  const tags: List<Tag> = tags_of<Self>()

  fn value(self) -> Value {
    var fields = List<Field>()
    for part in Self {
      fields.push(Field { name: part.name, tag: tags[part.index], value: self[part].value() })
    }

    :record(Record { type_name: Self.facts.name, fields })
  }
}

fn tags_of<R: record of Rated>() -> List<Tag> fails Refused {
  var columns = List<Column>()
  for part<F> in R {
    columns.push(Column { name: part.name, tag: part.note, kind: F.kind, place: part.place })
  }

  checked_tags(R.facts.name, columns)
}

// A refined or distinct type is read as the one beneath it.
every wrapper of Rated is Rated {
  kind = kind_beneath<Self>()

  fn value(self) -> Value {
    for part in Self { return self[part].value() }
    never
  }
}

fn kind_beneath<W: wrapper of Rated>() -> Kind {
  for _<F> in W { return F.kind }
  never
}

trait PlainInteger: Number {}

u8 is PlainInteger
u16 is PlainInteger
u32 is PlainInteger
u64 is PlainInteger
i8 is PlainInteger
i16 is PlainInteger
i32 is PlainInteger
Int is PlainInteger
i128 is PlainInteger

// A float holds every integer that's small enough to be a rating.
every PlainInteger is Rated {
  kind = :integer
  fn value(self) -> Value { :number(Amount.of_float(F64(self))) }
}

F64 is Rated {
  kind = :number
  fn value(self) -> Value { :number(Amount.of_float(self)) }
}

every Decimal is Rated {
  kind = :number
  fn value(self) -> Value { :number(Amount.of_decimal(self)) }
}

// It goes by its printed digits, since widening would turn 1.6 into 1.600000024. An infinity or a
// NaN has no digits.
F32 is Rated {
  kind = :number
  fn value(self) -> Value { :number(Amount.of_float("{self}".to_float() else F64(self))) }
}

Text is Rated {
  kind = :text
  fn value(self) -> Value { :text(self) }
}

Str is Rated {
  kind = :text
  fn value(self) -> Value { :text(self) }
}

Optional<T: Rated> is Rated {
  kind = if T.kind == :record { :records } else { T.kind }
  fn value(self) -> Value {
    if self is some(inner) { inner.value() } else { :absent }
  }
}

List<T: Rated> is Rated {
  kind = match T.kind {
    :record => :records
    :tuple => :tuple
    else => :list
  }

  fn value(self) -> Value { :list(@map(item => item.value())) }
}
