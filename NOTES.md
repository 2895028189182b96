# Notes

## Open questions
- **Is it enough that programs build unchanged unless they list all of a type's fields or cases?** Stet
  makes a pattern name every field or end in `..`, and a `match` cover every case. Priorities need a field
  in Device and a case in Tag. A bad one has its own Reason too, since any of the old ones would print
  something untrue. So `Device { id, name, current } = device` now needs a `..`, and a `match` that lists
  every Reason or Tag needs one more arm. The compiler points at each.

## Rules that always hold
1. Each of my devices is on exactly one phase or in the unplaced list, and is never split.
2. A phase's total is the sum of its devices' currents.
3. No phase's total is over its breaker's rating.
4. A device is never left unplaced while a phase has room for it.
5. A device's current counts every rating that I tagged, at the voltage and power factor that I stated.
6. A field with no tag, or watts with no power factor, is refused and I'm told where. Nothing is guessed.
7. A device is never left out for less important ones. However little effort the search is given, no
   unplaced device would fit on any phase if that phase's less important devices were taken off.
8. The summary counts every device once, under its own priority, and its placed currents add up to the
   three phases' totals.

## Other rules
- Ratings and power factors are read to nine decimal places: to the nearest, with a tie going to the
  even digit. A float goes by the digits that it prints as. A power factor that then comes to 0 is refused.
- A current rounds down, to the nanoampere, so that six 400 W lamps at 120 V do fit a 20 A breaker. A
  phase's unrounded current can therefore pass its rating by less than a nanoampere for each rating on it.
- A rating or a device's current over about 9.2 billion can't be held, and is refused as too large.
- A power factor is only checked where a rating in watts uses it.
- Each list of devices in a plan is in the order that they were added.
- Evenness is in amperes. So where one breaker is smaller, its phase may be filled right to its rating
  while the others have room to spare.
- Within one priority, supplying more comes before evenness, even if it's one watt more.
- In comparing plans, one that leaves out within a millionth of the least possible, and within a
  milliampere of it, counts as leaving out the least. That goes for each priority in turn, but never
  excuses breaking rule 7. A device that's too large for every breaker doesn't widen the margin. A gap
  may be that much over the smallest too.
- `is_best` is false if the devices that could be placed total more than about nine million amperes,
  where the search's own sums stop being exact.
- A part's `:name` is ignored, and a part with no rating filled in is refused as a device would be.
- A record with both a fault in its ratings and a bad priority is refused for its ratings.
- A Decimal isn't an integer, so it can't hold a priority, even if it has no places.
