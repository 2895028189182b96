# phases
This is a Stet package for people who plan power for events and workshops. It spreads their equipment
across a three-phase supply, so that no phase trips. You tag the fields of your own record types with
their units. It converts each load to amperes, puts whole devices on phases as evenly as it can, and lists
any that don't fit. If the supply is short, it keeps what you say matters most, and equipment that can't be
moved stays on the phase that it's wired to.

## Making a plan
Create a project and add the package to it, where DIR is the path of this folder.

    stet new fair tool empty
    cd fair
    stet add DIR power/phases

Save this program as src/main.stet, and then `stet run` prints the plan that follows it.

```stet
import power/phases

data Heater { label: Text, power: Int, weight: F64 }

Heater is phases.Rated {
  label as :name, power as :watts_at(1)
  skip weight
}

data Motor { label: Text, input: F64, pf: F64? }
Motor is phases.Rated { label as :name, input as :watts, pf as :power_factor }

fn main() {
  var inventory = phases.Inventory(230)  // Volts, from one phase to neutral.
  inventory.add([
    Heater { label: "Green room", power: 2300, weight: 4.5 },
    Heater { label: "Marquee", power: 4600, weight: 11.0 },
  ])

  inventory.add([Motor { label: "Hoist", input: 1472.0, pf: 0.8 }])

  plan = inventory.plan([16, 16, 16])  // The breakers of L1, L2 and L3, in amperes.
  for index, phase in plan.phases {
    names = phase.devices.map(device => device.name)
    Console.print("L{index + 1}: {F64(phase.current).to_fixed(1)} A [{names.join(", ")}]")
  }

  for device in plan.unplaced { Console.print("No room for {device.name}") }
}
```
```text
L1: 10.0 A [Green room]
L2: 8.0 A [Hoist]
L3: 0.0 A []
No room for Marquee
```
There's a longer example in this folder, which you can run with `stet run demo/main.stet`.

## Tags
One record is one single-phase device, so list a record for each of twelve equal lamps. Every field
needs a tag or a `skip`. If the type has private fields and is used from another module, make its line
`pub` and add `may read`.

| Tag | The field holds | It draws |
|-|-|-|
| `:amperes` | a number | that current |
| `:volt_amperes` | a number | VA / volts |
| `:watts` | a number | W / (volts × the record's `:power_factor` field) |
| `:watts_at(0.9)` | a number | W / (volts × 0.9) |
| `:parts` | a tagged record, or a List of them | what those draw, each at its own power factor |
| `:power_factor` | a number above 0 and at most 1 | |
| `:name` | text | |
| `:priority` | an integer from 1 to 9 | |
| `:phase` | an integer: 1, 2 or 3 | |

A number can be any integer, float or Decimal, and any field can be optional. **A device's ratings are
added up,** so if a plate gives the same load in both watts and amperes, fill in or tag only one. A device
with no name is called by its place in its list, as in `Heater[1]`. A name that's empty, or only white space,
is no name, and any other is kept exactly.

**An optional rating that's left blank beside a filled one is no load,** and there's no warning. A fogger
whose heater is none counts only its pump. To make a rating compulsory, give its field a type that isn't
optional, such as `heater: Int` in place of `heater: Int?`.

## Priorities
A priority is from 1, the most important, to 9. A device with none is less important than 9.

```stet
import power/phases

data Appliance { label: Text, amps: Int, level: Int? = none }
Appliance is phases.Rated { label as :name, amps as :amperes, level as :priority }

fn describe(subtotal: phases.Subtotal) -> Text {
  current = subtotal.current() else return "{subtotal.count}"
  "{subtotal.count} ({F64(current).to_fixed(1)} A)"
}

fn main() {
  var inventory = phases.Inventory(230)
  inventory.add([
    Appliance { label: "Exit lights", amps: 1, level: 1 },
    Appliance { label: "Desk", amps: 2, level: 2 },
    Appliance { label: "Urn", amps: 9 },
  ])

  inventory.add(List.filled(3, Appliance { label: "Heater", amps: 10 }), priority: 3)

  plan = inventory.plan([10, 10, 10])
  for device in plan.unplaced { Console.print("No room for {device.name}") }
  for entry in plan.summary() {
    title = if entry.priority is some(level) { "Priority {level}" } else { "No priority" }
    Console.print("{title}: {describe(entry.placed)} on, {describe(entry.unplaced)} left out")
  }
}
```
```text
No room for Urn
No room for Heater
Priority 1: 1 (1.0 A) on, 0 (0.0 A) left out
Priority 2: 1 (2.0 A) on, 0 (0.0 A) left out
Priority 3: 2 (20.0 A) on, 1 (10.0 A) left out
No priority: 0 (0.0 A) on, 1 (9.0 A) left out
```
A list's priority stands in for each record whose own is absent or blank. A device then takes the most
important of that and its parts' priorities, at any depth, and shows it as `device.priority`.

A list's priority that's out of range stops your build, or your program if it's only known at run time. So
check one that comes from outside with `phases.Priority.of(number)`, which is none if it's out of range.

`plan.summary()` has an entry for each priority in the inventory, most important first and none last. An
entry's `placed` and `unplaced` each have a `count` and a `current()`. That's none only over 9.2 billion
amperes, and `nanoamperes` is exact even then.

## Ties
A `:phase` field ties a device to L1, L2 or L3, and a blank one ties nothing. The other devices are
spread around the tied ones.

```stet
import power/phases

data Fixture { label: Text, amps: Int, wired_to: Int? = none }
Fixture is phases.Rated { label as :name, amps as :amperes, wired_to as :phase }

fn describe(device: phases.Device) -> Text {
  if device.phase is some(number) { "{device.name} (tied to L{number})" } else { device.name }
}

fn main() {
  var inventory = phases.Inventory(230)
  inventory.add([
    Fixture { label: "Dimmer rack", amps: 10, wired_to: 3 },
    Fixture { label: "Chiller", amps: 7, wired_to: 3 },
    Fixture { label: "Urn", amps: 6 },
    Fixture { label: "Hazer", amps: 5 },
    Fixture { label: "Follow spot", amps: 5 },
    Fixture { label: "Desk", amps: 4 },
  ])

  plan = inventory.plan([16, 16, 16])
  for index, phase in plan.phases {
    names = phase.devices.map(describe)
    Console.print("L{index + 1}: {F64(phase.current).to_fixed(1)} A [{names.join(", ")}]")
  }

  for device in plan.unplaced { Console.print("No room for {describe(device)}") }
}
```
```text
L1: 10.0 A [Urn, Desk]
L2: 10.0 A [Hazer, Follow spot]
L3: 10.0 A [Dimmer rack (tied to L3)]
No room for Chiller (tied to L3)
```
**A tied device is on its own phase or is unplaced,** however much room the other two have. A tie doesn't
make it more important, so give it a priority too if it has to stay on.

A part that names a phase, at any depth, ties its whole device. `device.phase` is the phase that a device
is tied to, or none, whichever phase a plan puts it on.

## Refusals
A fault in a type stops your build, at that field. That covers a field with no tag, `:watts` in a
type that has no `:power_factor`, and `:priority` or `:phase` on two fields or on one that isn't an
integer. It also covers a `:power_factor` in a type that has `:watts_at` or `:parts` but no `:watts` of its
own, since those never use it. Put the field in the same record as its watts and tag those `:watts`, or
skip it. A tuple can't be tagged, so it stops the build too, as a device or in a field that isn't skipped.

    main.stet:3:40: error: refused: Heater.weight has no unit tag. Tag it, or skip it if it isn't a load.

A fault in a value makes `add` fail with a `Refusal`, and none of that list is added. These are the faults,
whether they're in a record or in one of its parts:
- Watts whose power factor is none or out of range.
- A rating that's negative, not finite or too large, or a device whose whole current is too large.
- No rating filled in.
- A priority outside 1 to 9, or a phase outside 1 to 3.
- Two different phases in one device. It's refused at the first field that disagrees with an earlier one.

A Refusal has a `place` and a `reason`, and prints like this.

    Motor[0].input (Hoist): a rating in watts needs a power factor

Where it quotes an integer, that's the one that you gave. It leaves out one that's 9007199254740992 or
further from zero, since the `reason` only holds the nearest float.

## Plans
Each of `plan.phases` has its `devices`, `current` and `rating`, and `plan.unplaced` has the rest. A device
has a `name`, a `current`, a `priority`, a `phase` and an `id`, which counts from 0 in the order of adding.
Currents are exact decimals with nine places. For a breaker's rating that's read at run time, use
`phases.Amperes.read(text)` and then `phases.Current.of(amperes)`. `Volts` and `Voltage` work the same way.

Of the plans that respect the ties, the best leaves out the least current of priority 1, then the least of
priority 2, and so on, with the devices that have none last. Then it has the smallest gap, in amperes,
between its heaviest and lightest phases. At each priority, a difference in what's left out is only
rounding, and doesn't count, if it's at most a millionth of that and at most a milliampere.

No known method finds the best plan quickly for every inventory, so the search stops after a set effort.
That typically takes a tenth of a second, or about half a second with mixed priorities, and can take longer.
`plan.is_best` says whether it ruled out every better plan, as it usually does for up to 18 devices. If
it's false, there may be a more even plan, or one that places more of some priority, or even everything.
`plan(ratings, effort: 10 * phases.default_effort)` looks for longer. Above the usual effort it makes the
usual plan first, which adds that plan's time, and keeps it if the longer search ends with a worse one. The
same input always gives the same plan.

## What's proved
These hold for every plan that's returned, at any effort:
- Each device is on exactly one phase or is unplaced, and a tied device is never on another phase.
- Each phase's current is exactly the sum of its devices' currents, and isn't over its rating.
- No unplaced device would fit on a phase that it can go on, even if that phase's less important devices
  were taken off. It might still fit if other devices changed phases, so when `is_best` is false, an
  important device may be left out needlessly.
- `plan.summary()` has the exact counts and `nanoamperes` of each priority, in order, and they add up.
- A plan at more than the usual effort is never worse than the usual one, apart from the rounding that's
  described under Plans. Ten times the effort may still do worse than twice.
- Planning never loops forever.

These hold once your records' fields have been found, and their numbers rounded to nine places:
- `add` keeps the earlier devices and adds one for each record, in order. If a value has a fault that's
  listed under Refusals, it adds none and gives the index of the first such record. It refuses nothing else.
- A device gets the current, priority and phase that are described above, counting all of its parts. Each
  rating's current is rounded down to the nanoampere, and a lower power factor never gives a lower one.
- A type's tags only pass their check if each field that isn't skipped has a tag that suits it, and no two
  share `:power_factor`, `:priority` or `:phase`. Its `:watts` must have a power factor, and a power factor
  beside `:watts_at` or `:parts` must have `:watts` to use it.

## What's only tested
- **Reading the fields of your own types is only tested,** and the proofs about `add` and tags depend on it.
  That covers finding each field, its tag and its kind, and rounding its number.
- **How even a plan is, how much it places and `is_best` are only tested,** against slow models. Those tests
  nearly always get the best plan, and never one that's wrongly called the best. Inventories of over 100
  devices are only compared with an estimate.
- Tests also cover a device's name, the field and wording of a refusal, a fault in a type stopping your
  build, the order of a plan's lists, a summary's `current()`, and more effort giving better plans.
- Tests plan 200,000 devices in under two seconds, and a million without a panic. It isn't proved that
  nothing panics, and parts that are nested over 100,000 deep can run out of stack.

## Working on the package
Run `stet test --fix` after each edit, and finish with `stet prove --thorough` and
`stet test --thorough --scripts`. NOTES.md has the rules that a change has to keep.

| Where | What it holds |
|-|-|
| phases.stet | It has all that callers can use. |
| fields.stet, tags.stet | They take a caller's record apart, and check its type's tags. |
| reading.stet, refusals.stet | They turn a record into a device or a refusal, as reading_spec.stet specifies. |
| search.stet and its imports | They propose a phase for each device, and aren't trusted. |
| plans.stet, summaries.stet | They make a plan from a proposal, and prove its rules. |
| tests/adding, tests/planning | They test the package as a caller would, with the models in tests/support. |
| test/ | Its scripts need a built program, for large inventories, long searches and build errors. |
