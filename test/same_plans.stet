// The same input has to give the same plan from one version to the next, so that nobody's wiring
// changes with an upgrade. The other tests would accept any plan that's as good. Each fingerprint
// covers every device's place in 300 plans. Take new ones only if a change is meant to alter plans.
import phases { Amperes, Current, Inventory, PhaseNumber, Plan, Priority }
import random
import /tests/support/models { Appliance }

fn some_plan(edit rng: random.Rng, max_count: Size, levels: Int, has_ties: Bool) -> Plan {
  sizes = List.filled_by(rng.between(1, max_count), _ => rng.between(0, 30) * 100)
  var inventory = Inventory(230)
  inventory.add(List.filled_by(rng.between(1, max_count), _ => Appliance {
    watts: sizes[rng.below(sizes.size)] + if sizes.size % 2 == 0 { rng.below(100) } else { 0 },
    priority: Priority.of(rng.below(levels)),
    phase: if has_ties { PhaseNumber.of(rng.below(9)) } else { none },
  }))

  percent = inventory.devices.sum(device => device.current.units) / 300
  var ratings = [Current(Amperes.units(percent * rng.between(50, 150))); 3]
  if rng.chance(0.3) {
    ratings[rng.below(3)] = Amperes.units(percent * rng.between(0, 150))
  }

  inventory.plan(ratings, rng.choice([0, 1000, 30_000, 300_000]) else never)
}

fn check(max_count: Size, levels: Int, has_ties: Bool, expected: Int) {
  var rng = random.new(1), fingerprint = 0
  for _ in 0..300 {
    plan = some_plan(edit rng, max_count, levels, has_ties)
    var numbers: List<Int> = [if plan.is_best { 1 } else { 0 }]
    for phase in plan.phases {
      numbers.push(phase.devices.size)
      numbers.append(phase.devices.map(device => Int(device.id)))
    }

    for number in numbers { fingerprint = (fingerprint * 1009 + number) % 1_000_000_007 }
  }

  Console.print("Up to {max_count} devices and {levels} priorities, ties {has_ties}: {fingerprint}")
  if fingerprint != expected { panic("a plan has changed") }
}

fn main() {
  check(max_count: 12, levels: 1, has_ties: false, expected: 702_976_021)
  check(max_count: 12, levels: 4, has_ties: false, expected: 543_119_453)
  check(max_count: 300, levels: 1, has_ties: false, expected: 586_526_145)
  check(max_count: 300, levels: 10, has_ties: false, expected: 11_858_150)
  check(max_count: 12, levels: 1, has_ties: true, expected: 366_949_711)
  check(max_count: 12, levels: 4, has_ties: true, expected: 47_777_889)
  check(max_count: 300, levels: 1, has_ties: true, expected: 219_846_131)
  check(max_count: 300, levels: 10, has_ties: true, expected: 573_460_016)
}
