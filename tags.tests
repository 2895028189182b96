fn number(name: Str, tag: Tag?) -> Column { Column { name, tag, kind: :number } }

fn refusal(columns: [Column]) -> Text? {
  _ = checked_tags("Fan", columns) catch refused { return refused.message }
  none
}

test "fields that are all tagged give their tags in order" {
  label = Column { name: "label", tag: :name, kind: :text }
  tags = checked_tags("Fan", [label, number("power", :watts), number("pf", :power_factor)])
  expect tags == [:name, :watts, :power_factor]
}

test "the first field without a tag is refused by name" {
  expect refusal([number("lamp", :amperes), number("heat", none)])
    == "Fan.heat has no unit tag. Tag it, or skip it if it isn't a load."
  expect refusal([number("motor", none), number("lamp", :amperes), number("heat", none)])
    == "Fan.motor has no unit tag. Tag it, or skip it if it isn't a load."
}

test "watts need a power factor, which another field's fixed one doesn't give them" {
  expect refusal([number("heat", :watts_at(1))]) is none
  expect refusal([number("heat", :watts_at(1)), number("motor", :watts)])
    == "Fan.motor is in watts but has no power factor. Tag a field :power_factor, or use :watts_at."
}

test "an unused power factor is refused with a remedy, unless its watts may only lack their tag" {
  columns = [number("pf", :power_factor), number("heat", :watts_at(each(1, 0.9)))]
  expect refusal(columns)
    == "Fan.pf is an unused power factor, since :watts_at and parts have their own. "
      + "Put it in the same record as its watts and tag those :watts, or skip it."
  expect refusal(columns + [number("motor", none)])
    == "Fan.motor has no unit tag. Tag it, or skip it if it isn't a load."
}

test "a record can't have two power factors" {
  columns = [number("motor", :watts), number("low", :power_factor), number("high", :power_factor)]
  expect refusal(columns) == "Fan.low shares a tag that only one field can have."
}

test "a tag has to suit its field's type" {
  expect refusal([Column { name: "motor", tag: :amperes, kind: :text }])
    == "Fan.motor holds text, which doesn't suit its tag."
  expect refusal([number("serial", :name)])
    == "Fan.serial holds a number, which doesn't suit its tag."
}

test "a type with no load is refused" {
  expect refusal([number("pf", :power_factor)]) == "Fan has no field that's tagged as a load."
  expect refusal([]) == "Fan has no field that's tagged as a load."
}

test "only records can be parts, and parts count as a load" {
  expect refusal([Column { name: "motors", tag: :parts, kind: each(:record, :records) }]) is none
  expect refusal([Column { name: "motors", tag: each(:parts, :amperes), kind: :list }])
    == "Fan.motors holds a list of values that aren't records, which doesn't suit its tag."
}

test "a priority is one integer field, and isn't a load" {
  lamp = Column { name: "lamp", tag: :amperes, kind: :integer }
  rank = Column { name: "rank", tag: :priority, kind: :integer }
  expect refusal([lamp, rank]) is none
  expect refusal([rank]) == "Fan has no field that's tagged as a load."
  expect refusal([lamp, rank, Column { ..rank, name: "level" }])
    == "Fan.rank shares a tag that only one field can have."
  expect refusal([lamp, Column { ..rank, kind: each(:number, :text, :record, :records, :list) }])
    == "Fan.rank is tagged as a priority, but doesn't hold an integer."
}

test "a phase is one integer field, and isn't a load" {
  lamp = Column { name: "lamp", tag: :amperes, kind: :integer }
  leg = Column { name: "leg", tag: :phase, kind: :integer }
  expect refusal([lamp, leg, Column { ..leg, name: "rank", tag: :priority }]) is none
  expect refusal([leg]) == "Fan has no field that's tagged as a load."
  expect refusal([lamp, leg, Column { ..leg, name: "line" }])
    == "Fan.leg shares a tag that only one field can have."
  expect refusal([lamp, Column { ..leg, kind: each(:number, :text, :record, :records, :list) }])
    == "Fan.leg is tagged as a phase, but doesn't hold an integer."
}
