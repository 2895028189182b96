// How a device comes to be tied to a phase.
import phases { Device, Inventory, PhaseNumber, Place, Refusal }
import /tests/support/inventories { inventory_of, refusal_of }

// It has parts both before and after its own phase.
data Unit {
  amps: Int? = 1,
  feed: Box<Unit>? = none,
  leg: Int? = none,
  parts: List<Unit> = [],
  level: Int? = none,
}

Unit is phases.Rated {
  amps as :amperes, feed as :parts, leg as :phase, parts as :parts, level as :priority
}

fn phases_of<R: phases.Rated>(records: [R]) -> List<PhaseNumber?> {
  inventory_of(records).devices.map(device => device.phase)
}

test "a device shows the phase that it names, and a blank one ties nothing" {
  expect phases_of([Unit { leg: 3 }, Unit {}, Unit { leg: 1 }, Unit { leg: 2 }]) == [3, none, 1, 2]
}

test "a part at any depth ties its whole device" {
  expect phases_of([Unit { parts: [Unit { parts: [Unit { leg: 2 }] }] }]) == [2]
  expect phases_of([Unit { leg: 2, parts: [Unit { leg: 2 }] }]) == [2]
  expect phases_of([Unit { feed: Box.of(Unit { leg: 3 }), parts: [Unit {}] }]) == [3]
}

test "a device that names two phases is refused at the first field to disagree" {
  (one, three) = (Unit { leg: 1 }, Unit { leg: 3 })
  (unit, field) = each(
    (Unit { leg: 1, parts: [three] }, "parts[0].leg"),
    (Unit { feed: Box.of(one), leg: 3, parts: [three] }, "leg"),
    (Unit { parts: [one, Unit {}, one, three, Unit { leg: 2 }] }, "parts[3].leg"),
    (Unit { leg: 1, parts: [Unit { feed: Box.of(three), leg: 1 }] }, "parts[0].feed.leg"),
    (Unit { leg: 1, parts: [Unit { leg: 3, parts: [Unit { leg: 2 }] }] }, "parts[0].leg"),
  )

  var inventory = Inventory(230)
  expect inventory.add([three, unit]) fails Refusal(refusal)
    and refusal.place == Place { record: "Unit", index: 1, name: none, field }
    and refusal.reason == :two_phases(1, 3)
  expect inventory.devices.is_empty()
}

test "a phase outside 1 to 3 is refused by place, and none of the list is added" {
  leg = each(0, 4, -1, Int.max_value(), Int.min_value())
  bad = Unit { leg }
  (unit, field) = each(
    (bad, "leg"),
    (Unit { leg: 1, parts: [Unit {}, bad] }, "parts[1].leg"),
    (Unit { feed: Box.of(Unit { parts: [bad] }) }, "feed.parts[0].leg"),
  )

  var inventory = Inventory(230)
  inventory.add([Unit { leg: 2 }])
  before = inventory.devices
  expect inventory.add([Unit { leg: 1 }, unit]) fails Refusal(refusal)
    and refusal.place == Place { record: "Unit", index: 1, name: none, field }
    and refusal.reason == :bad_phase(F64(leg))
  expect inventory.devices == before
}

test "a refusal says what's wrong with the phase, unless a rating or a priority is wrong too" {
  expect refusal_of(Unit { leg: 4 }) == "Unit[0].leg: a phase is 1, 2 or 3, not 4"
  expect refusal_of(Unit { leg: 1, parts: [Unit { leg: 3 }, Unit { leg: 0 }] })
    == "Unit[0].parts[0].leg: the device is already tied to phase 1, not 3"
  expect refusal_of(Unit { leg: 4, level: 0 }).starts_with("Unit[0].level: ")
  expect refusal_of(Unit { leg: 4, parts: [Unit { amps: -1 }] })
    .starts_with("Unit[0].parts[0].amps: ")
}

test "a phase isn't a rating or a priority" {
  var inventory = Inventory(230)
  inventory.add([Unit { amps: 2, leg: 3 }])
  expect inventory.devices == [Device { id: 0, name: "Unit[0]", current: 2, phase: 3 }]
  expect refusal_of(Unit { amps: none, leg: each(3, 0) }) == "Unit[0]: none of its ratings is given"
}

data Wired<N> { amps: F64 = 1.0, leg: N }
Wired<N: phases.Rated> is phases.Rated { amps as :amperes, leg as :phase }

type Leg = distinct u16

test "any type of integer can hold a phase" {
  expect phases_of([Wired { leg: u8(1) }]) == [1]
  expect phases_of([Wired { leg: i128(2) }]) == [2]
  expect phases_of([Wired { leg: Leg(3) }]) == [3]
  expect phases_of([Wired { leg: PhaseNumber(2) }]) == [2]
  expect phases_of([Wired { leg: i128(u64.max_value()) + 2 }]) fails Refusal { .. }
}
