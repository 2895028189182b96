# phases
A Stet package that spreads equipment across a three-phase supply, so that no phase trips. You tag the
fields of your own record types with their units. It converts each load to amperes, puts whole devices
on phases as evenly as it can, and lists any that don't fit.

Add it with `stet add DIR power/phases`, where DIR is this folder.

```stet
import power/phases

data Heater { label: Text, power: Int, weight: F64 }

Heater is phases.Rated {
  label as :name, power as :watts_at(1)
  skip weight
}

data Motor { label: Text, input: F64, pf: F64? }
Motor is phases.Rated { label as :name, input as :watts, pf as :power_factor }

fn main() {
  var inventory = phases.Inventory(230)  // Volts, from one phase to neutral.
  inventory.add([
    Heater { label: "Green room", power: 2300, weight: 4.5 },
    Heater { label: "Marquee", power: 4600, weight: 11.0 },
  ])

  inventory.add([Motor { label: "Hoist", input: 1472.0, pf: 0.8 }])

  plan = inventory.plan([16, 16, 16])  // The breakers of L1, L2 and L3, in amperes.
  for index, phase in plan.phases {
    names = phase.devices.map(device => device.name)
    Console.print("L{index + 1}: {F64(phase.current).to_fixed(1)} A [{names.join(", ")}]")
  }

  for device in plan.unplaced { Console.print("No room for {device.name}") }
}
```
```text
L1: 10.0 A [Green room]
L2: 8.0 A [Hoist]
L3: 0.0 A []
No room for Marquee
```
demo/main.stet is a longer example. Build it with `stet build demo/main.stet -o tmp/demo`.

## Tags
One record is one single-phase device, so list a record for each of twelve equal lamps. Every field
needs a tag or a `skip`. If the type has private fields and is used from another module, make its line
`pub` and add `may read`.

| Tag | The field holds | It draws |
|-|-|-|
| `:amperes` | a number | that current |
| `:volt_amperes` | a number | VA / volts |
| `:watts` | a number | W / (volts × the record's `:power_factor` field) |
| `:watts_at(0.9)` | a number | W / (volts × 0.9) |
| `:parts` | a tagged record, or a List of them | what those draw, each at its own power factor |
| `:power_factor` | a number above 0 and at most 1 | |
| `:name` | text | |

A number can be any integer, float or Decimal, and any field can be optional. **A device's ratings are
added up,** so if a plate gives the same load in both watts and amperes, fill in or tag only one. A device
with no name is called by its place in its list, as in `Heater[1]`.

## Refusals
A fault in a type stops your build, at that field. That covers a field with no tag, and `:watts` in a
type that has no `:power_factor`.

    main.stet:3:40: error: refused: Heater.weight has no unit tag. Tag it, or skip it if it isn't a load.

A fault in a value makes `add` fail with a `Refusal`, and none of that list is added. That covers watts
whose power factor is none or out of range, a rating that's negative, not finite or too large, and a
record with no rating filled in. A Refusal has a `place` and a `reason`, and prints like this.

    Motor[0].input (Hoist): a rating in watts needs a power factor

## Plans
Each of `plan.phases` has its `devices`, `current` and `rating`, and `plan.unplaced` has the rest. A device
has a `name`, a `current` and an `id`, which counts from 0 in the order that devices were added. Currents
are exact decimals with nine places. For a breaker's rating that's read at run time, use
`phases.Amperes.read(text)` and then `phases.Current.of(amperes)`. `Volts` and `Voltage` work the same way.

The best plan leaves out the least current, and then has the smallest gap between its heaviest and
lightest phases. Leaving out a little less only by rounding, a milliampere at most, doesn't count.

No known method finds the best plan quickly for every inventory, so the search stops after a set
effort, which takes about a tenth of a second. `plan.is_best` says whether it ruled out every better
plan, as it usually does for up to 18 devices. If it's false, there may be a more even plan, or one that
places more, or even everything. `plan(ratings, effort: 10 * phases.default_effort)` looks for longer. The
same input always gives the same plan.

## What's proved
For every plan that's returned:
- Each device in the inventory is on exactly one phase or in the unplaced list, whole.
- Each phase's current is exactly the sum of its devices' currents, and isn't over the rating that you gave.
- No unplaced device would fit in the room that any phase has left.

Planning never loops forever.

For every `add`, starting from the fields that were found in your records, rounded to nine places:
- It keeps the earlier devices, and adds one for each record, in order, with an id of its own. If it
  refuses, it adds none, and gives the index of the first record at fault.
- A device's current is the sum of all its ratings and its parts' ratings. Each is converted by its own
  tag's formula and power factor, at the inventory's voltage, and is rounded down to the nanoampere.
- It refuses for the faults in a value that are listed under Refusals, and for nothing else. So watts with
  no power factor are always refused, even in a part.
- A lower power factor never gives a lower current.

The check of a type's tags only passes if every field that isn't skipped has a tag that suits what it
holds, and any `:watts` have just one `:power_factor`.

**The proofs stop at your types.** That every tagged field is found, with its tag and all its digits, is
proved for the one type in proved.stet, whose numbers are Decimals with nine places.

These are only tested:
- Finding the fields of other types, lists of parts included, and rounding other kinds of number. Nested
  records at any voltage are compared with a model that reads each field by hand.
- Picking out a device's name, and which field and reason a refusal gives.
- Telling whether a field holds a number, text or records, and that a fault in a type stops your build.
- How even a plan is, how much it places, and `is_best`. Plans for up to 7 devices are compared with trying
  every arrangement, and 600 plans for 20 to 100 devices of two to eight sizes with two exact models.
  Of those, 595 are the best there is, including all where everything fits, and the rest are within 1% of
  the supply. None is wrongly called the best. Large inventories with more sizes than that have no model.
  Small plans at four voltages are compared with the best for their true, unrounded loads.
- That a plan's lists are in the order that devices were added.
- That reading and planning don't panic, for up to a million devices. Indexes and sums that aren't proved
  safe are checked at run time. Parts nested tens of thousands deep can run out of memory.
