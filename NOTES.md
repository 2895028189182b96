# Notes

## Open questions
None.

## Rules that always hold
1. Each of my devices is on exactly one phase or in the unplaced list, and is never split.
2. A phase's total is the sum of its devices' currents.
3. No phase's total is over its breaker's rating.
4. A device is never left unplaced while a phase that it can go on has room for it.
5. A device's current counts every rating that I tagged, at the voltage and power factor that I stated.
6. A field with no tag, or watts with no power factor, is refused and I'm told where. Nothing is guessed.
7. A device is never left out for less important ones. However little effort the search is given, no
   unplaced device would fit on a phase that it can go on, if that phase's less important devices were
   taken off.
8. The summary counts every device once, under its own priority, and its placed currents add up to the
   three phases' totals.
9. A tied device can only go on its own phase, and is never on another, however little effort the search
   is given. Any other device can go on all three.
10. Ties cost nothing if I don't use them. At the usual effort or less, an inventory with no tied device
    gets the plan that it got before there were ties, as fast.
11. A type whose power factor field is used by none of its own watts never counts watts at another
    factor. If it has parts or watts at a fixed factor, it doesn't build.
12. Asking for more than the usual effort never gives me a worse plan than the usual one. That costs
    nothing at the usual effort or less, where every inventory keeps its plan and its speed.

## Other rules
- Ratings and power factors are read to nine decimal places: to the nearest, with a tie going to the
  even digit. A float goes by the digits that it prints as. A power factor that then comes to 0 is refused.
- A current rounds down, to the nanoampere, so that six 400 W lamps at 120 V do fit a 20 A breaker. A
  phase's unrounded current can therefore pass its rating by less than a nanoampere for each rating on it.
- A rating or a device's current over about 9.2 billion can't be held, and is refused as too large.
- A power factor's value is only checked where a rating in watts uses it. Whether the field is unused goes
  by the type, so a `:watts` field that's blank still counts as using it.
- Each list of devices in a plan is in the order that they were added.
- Evenness is in amperes. So where one breaker is smaller, its phase may be filled right to its rating
  while the others have room to spare.
- Within one priority, supplying more comes before evenness, even if it's one watt more.
- In comparing plans, one that leaves out within a millionth of the least possible, and within a
  milliampere of it, counts as leaving out the least. That goes for each priority in turn, but never
  excuses breaking rule 7. A device that's too large for every breaker that it can go on doesn't widen the
  margin. A gap may be that much over the smallest too.
- Above the usual effort, the longer search's plan is compared with the usual one by the same margins, taken
  from whichever leaves out less, and then by the exact gap. If they're level, I get the longer search's.
  If the usual plan is known to be the best, there's no longer search.
- `is_best` is false if the devices that could be placed total more than about nine million amperes,
  where the search's own sums stop being exact.
- White space in a name includes Unicode's other spaces, such as the no-break one, and the zero-width
  ones, such as a byte-order mark.
- A part's `:name` is ignored, and a part with no rating filled in is refused as a device would be.
- A record with several faults is refused for its ratings first, then for a priority, and then for a phase.
- A printed refusal leaves out any number from 2^53 to 2^127 away from zero, even one that was given as a
  float. A Decimal of more than 15 digits is quoted as a float, so its last digits may differ.
- A device's phases are read in the order that its type declares its fields, with each part read where it
  stands. The first that's out of range, or that disagrees with an earlier one, is the one refused.
- A Decimal isn't an integer, so it can't hold a priority or a phase, even if it has no places.
- A tie doesn't make a device more important. It can be left out so that an untied one of the same
  priority fits, if that supplies more or is more even.
- A new version may add a field to a type, or a case to a Tag or a Reason. A program builds unchanged
  unless it lists all of them.
