# Notes

## Open questions
- **Which devices are left out when they can't all fit?** SPEC.md doesn't say. The plan leaves out as
  little current as it can, and evenness comes second. So it may drop several small lights to fit one
  heater, and no device has priority over another. It will also give up amperes of evenness to supply
  one more watt.
- **Is a quick plan worth more than one that places everything?** On a supply that's nearly full, the
  search can stop with a device unplaced although all would fit, and only `is_best` says so. At 230 V on
  400 A breakers, 149 devices of 1,100 W and 70 of 1,600 W all fit, but one is left out even at ten times
  the default effort. An exact search for inventories of few sizes would mend that case, at some cost in time.
- **Is a rating that's left blank beside a filled one a mistake?** It's taken as no load, so that a
  type can offer watts or amperes. But a fogger whose heater was left as none then counts only its pump,
  with no warning, and could trip its phase. The alternative is a tag for a rating that has to be given.
  A field that isn't optional does that job today.
- **Is "even" in amperes, or in each phase's share of its breaker?** In amperes. So where one breaker is
  smaller, its phase may be filled right to its rating while the others have room to spare.
- **Which way does a current round?** Down, to the nanoampere, so that six 400 W lamps at 120 V do fit
  a 20 A breaker. A phase's unrounded current can therefore pass its rating by less than a
  nanoampere for each rating on it.
- **Does a field that isn't a load, such as a weight, need a tag?** It needs a tag or a `skip`, whatever
  its type, since nothing else tells it apart from a load that somebody forgot to tag.

## Rules that always hold
1. Each of my devices is on exactly one phase or in the unplaced list, and is never split.
2. A phase's total is the sum of its devices' currents.
3. No phase's total is over its breaker's rating.
4. A device is never left unplaced while a phase has room for it.
5. A device's current counts every rating that I tagged, at the voltage and power factor that I stated.
6. A field with no tag, or watts with no power factor, is refused and I'm told where. Nothing is guessed.

## Other rules
- Ratings and power factors are read to nine decimal places: to the nearest, with a tie going to the
  even digit. A float goes by the digits that it prints as. A power factor that then comes to 0 is refused.
- A rating or a device's current over about 9.2 billion can't be held, and is refused as too large.
- A power factor is only checked where a rating in watts uses it.
- Each list of devices in a plan is in the order that they were added.
- In comparing plans, one that leaves out within a millionth of the least possible, and within a
  milliampere of it, counts as leaving out the least. A gap may be that much over the smallest too.
- `is_best` is false if the devices that could be placed total more than about nine million amperes,
  where the search's own sums stop being exact.
- A part's `:name` is ignored, and a part with no rating filled in is refused as a device would be.
