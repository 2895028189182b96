# Notes

## Open questions
None.

## Rules that always hold
1. Each of my devices is on exactly one phase or in the unplaced list, and is never split.
2. A phase's total is the sum of its devices' currents, and is never over its breaker's rating.
3. A tied device is never on another phase. Any other device can go on all three.
4. A device is never left out where there's room for it, or for the sake of less important ones. However
   little effort the search is given, no unplaced device would fit on a phase that it can go on, even if
   that phase's less important devices were taken off.
5. A device's current counts every rating that I tagged, at the voltage and power factor that I stated.
6. Nothing is guessed. A field with no tag, watts with no power factor, or a power factor that's passed
   over while watts may be counted at another, is refused, and I'm told where.
7. The summary counts every device once, under its own priority, and its placed currents add up to the
   three phases' totals.
8. Asking for more than the usual effort never gives me a worse plan than the usual one.

## Other rules
Reading a record:
- Ratings and power factors are read to nine decimal places: to the nearest, with an exact half going to
  the even digit. A float goes by the digits that it prints as. A power factor that then comes to 0 is
  refused.
- A current rounds down, to the nanoampere, so that six 400 W lamps at 120 V do fit a 20 A breaker. A
  phase's unrounded current can therefore pass its rating by less than a nanoampere for each rating on it.
- A rating or a device's current is too large if it's over about 9.2 billion.
- A power factor's value is only checked where a rating in watts uses it, even a rating of 0. Whether the
  field is unused goes by the type, so a `:watts` field that's blank still counts as using it.
- White space in a name includes Unicode's other spaces, such as the no-break one, and the zero-width
  ones, such as a byte-order mark. A part's `:name` is ignored.
- A Decimal isn't an integer, so it can't hold a priority or a phase, even if it has no places.
- Of a list, the first record at fault is the one refused. A record with several faults is refused for its
  ratings first, then for a priority, and then for a phase. Each of those is read in the order that the
  type declares its fields, with each part read where it stands.
- A printed refusal leaves out any number from 2^53 to 2^127 away from zero, even one that was given as a
  float. A Decimal of more than 15 digits is quoted as a float, so its last digits may differ.

Planning:
- Each list of devices in a plan is in the order that they were added.
- Where one breaker is smaller, evenness may fill its phase right to its rating while the others have room
  to spare.
- Within one priority, supplying more comes before evenness, even if it's one watt more. A tied device can
  be left out for an untied one of the same priority, if that supplies more or is more even.
- The margin for rounding never excuses breaking rule 4, and a device that's too large for every breaker
  that it can go on doesn't widen it. A gap may be over the smallest by that margin too.
- Above the usual effort, the longer search's plan is compared with the usual one by the same margins, taken
  from whichever leaves out less, and then by the exact gap. If they're level, I get the longer search's.
  If the usual plan is known to be the best, there's no longer search.
- `is_best` is false if the devices that could be placed total more than about nine million amperes,
  where the search's own sums stop being exact.

New versions:
- One may add a field to a type, or a case to a Tag or a Reason. A program builds unchanged unless it lists
  all of them.
