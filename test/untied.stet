// An inventory with no tied device has to get the plan that it got before there were ties. Each
// fingerprint covers every device's place in 300 plans, and was taken from that version.
import phases { Amperes, Current, Inventory, Plan, Priority }
import random

data Load { watts: Int, level: Priority? }
Load is phases.Rated { watts as :watts_at(1), level as :priority }

fn some_plan(edit rng: random.Rng, max_count: Size, levels: Int) -> Plan {
  sizes = List.filled_by(rng.between(1, max_count), _ => rng.between(0, 30) * 100)
  var inventory = Inventory(230)
  inventory.add(List.filled_by(rng.between(1, max_count), _ => Load {
    watts: sizes[rng.below(sizes.size)] + if sizes.size % 2 == 0 { rng.below(100) } else { 0 },
    level: Priority.of(rng.below(levels)),
  }))

  percent = inventory.devices.sum(device => device.current.units) / 300
  var ratings = [Current(Amperes.units(percent * rng.between(50, 150))); 3]
  if rng.chance(0.3) {
    ratings[rng.below(3)] = Amperes.units(percent * rng.between(0, 150))
  }

  inventory.plan(ratings, rng.choice([0, 1000, 30_000, 300_000]) else never)
}

fn check(max_count: Size, levels: Int, expected: Int) {
  var rng = random.new(1), fingerprint = 0
  for _ in 0..300 {
    plan = some_plan(edit rng, max_count, levels)
    var numbers: List<Int> = [if plan.is_best { 1 } else { 0 }]
    for phase in plan.phases {
      numbers.push(phase.devices.size)
      numbers.append(phase.devices.map(device => Int(device.id)))
    }

    for number in numbers { fingerprint = (fingerprint * 1009 + number) % 1_000_000_007 }
  }

  Console.print("Up to {max_count} devices and {levels} priorities: {fingerprint}")
  if fingerprint != expected { panic("a plan with no ties has changed") }
}

fn main() {
  check(max_count: 12, levels: 1, expected: 702_976_021)
  check(max_count: 12, levels: 4, expected: 543_119_453)
  check(max_count: 300, levels: 1, expected: 586_526_145)
  check(max_count: 300, levels: 10, expected: 11_858_150)
}
