// How a device comes by its priority.
import phases { Device, Inventory, Place, Priority, Refusal }
import /tests/support/inventories { inventory_of }

data Unit { amps: Int? = 1, level: Int? = none, spare: Box<Unit>? = none, parts: List<Unit> = [] }

Unit is phases.Rated {
  amps as :amperes, level as :priority, spare as :parts, parts as :parts
}

fn priorities_of<R: phases.Rated>(records: [R], priority: Priority? = none) -> List<Priority?> {
  inventory_of(records, priority).devices.map(device => device.priority)
}

test "a device takes the most important of its own priority and its parts', at any depth" {
  units = [
    Unit {},
    Unit { level: 7 },
    Unit { level: 5, parts: [Unit { parts: [Unit { level: 2 }] }] },
    Unit { parts: [Unit { level: 6 }] },
  ]
  expect priorities_of(units) == [none, 7, 2, 6]
  expect priorities_of(units, priority: 4) == [4, 7, 2, 4]

  parts = [Unit { level: 9 }, Unit { level: 3 }, Unit {}]
  expect priorities_of([Unit { level: 1, parts }, Unit { level: 4, parts }]) == [1, 3]
  expect priorities_of([Unit { spare: Box.of(Unit { level: 2 }), parts }]) == [2]
}

data Lamp { amps: Int }
Lamp is phases.Rated { amps as :amperes }

test "a list's priority stands in for a record's own, but not for a part's" {
  expect priorities_of([Lamp { amps: 1 }], priority: 4) == [4]
  expect priorities_of([Unit { level: 7, parts: [Unit {}] }], priority: 4) == [7]
  expect priorities_of([Unit { parts: [Unit { level: 2 }] }], priority: 4) == [2]
  expect priorities_of([Unit { level: 0 }], priority: 4) fails Refusal { .. }
}

// test/refusals.sh tries passing one to `add` directly.
test "a list's priority can come from outside, but only from 1 to 9" {
  expect Priority.of(each(0, 10, -1)) is none
  expect priorities_of([Lamp { amps: 1 }], Priority.of(9) else never) == [9]
}

test "a priority isn't a rating" {
  var inventory = Inventory(230)
  inventory.add([Unit { amps: 2, level: 9 }])
  expect inventory.devices == [Device { id: 0, name: "Unit[0]", current: 2, priority: 9 }]
  expect inventory.add([Unit { amps: none, level: each(3, 0) }]) fails Refusal(refusal)
    and "{refusal}" == "Unit[0]: none of its ratings is given"
}

test "a priority outside 1 to 9 is refused by place, and none of the list is added" {
  level = each(0, 10, -1, Int.max_value(), Int.min_value())
  bad = Unit { level }
  (unit, field) = each(
    (bad, "level"),
    (Unit { level: 1, parts: [Unit {}, bad] }, "parts[1].level"),
    (Unit { spare: Box.of(Unit { parts: [bad] }) }, "spare.parts[0].level"),
  )

  var inventory = Inventory(230)
  inventory.add([Unit { level: 2 }])
  before = inventory.devices
  expect inventory.add([Unit { level: 1 }, unit]) fails Refusal(refusal)
    and refusal.place == Place { record: "Unit", index: 1, name: none, field }
    and refusal.reason == :bad_priority(F64(level))
  expect inventory.devices == before
}

test "the refusal says what a priority can be" {
  expect priorities_of([Unit { level: 10 }]) fails Refusal(refusal)
    and "{refusal}" == "Unit[0].level: a priority is a whole number from 1 to 9, not 10"
}

data Ranked<N> { amps: F64 = 1.0, level: N }
Ranked<N: phases.Rated> is phases.Rated { amps as :amperes, level as :priority }

type Level = distinct u16

test "any type of integer can hold a priority" {
  expect priorities_of([Ranked { level: u8(1) }]) == [1]
  expect priorities_of([Ranked { level: i128(2) }]) == [2]
  expect priorities_of([Ranked { level: Level(3) }]) == [3]
  expect priorities_of([Ranked { level: Priority(9) }]) == [9]
  expect priorities_of([Ranked { level: u64.max_value() }]) fails Refusal { .. }
  expect priorities_of([Ranked { level: i128(u64.max_value()) + 2 }]) fails Refusal { .. }
}
