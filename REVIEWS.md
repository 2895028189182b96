# Reviews

## 2027-01-07, at 8111a22 (after ties)
**No bug found.**

### What was tried
All through callers that weren't committed, with models written for this review. Plans are at 230 V.
- 24,000 inventories of up to 10 devices, with ties, priorities, 0 A devices and unequal breakers, at
  efforts from 0 up, against an exact model. Every plan at the usual effort was the best, and none at any
  effort was wrongly called so. 8,000 more, with nanoampere loads and the largest breaker that can be
  given, all kept within the margins in NOTES.md.
- 1,500 shows on 16 to 63 A breakers, against an exact model. Two left out 100 W more than they had to,
  and neither was called the best.
- 5,900 inventories built from a known plan. Ten left out a device that would have fitted, 750 W at most,
  and eight were less even than the known plan, by 100 W at most. None of those was called the best.
- 600 inventories with no ties, against the build from before ties: the same plans, as fast.
- 240 plans for 200,000 devices, with none, some or all of them tied. The slowest took 0.43 s. Adding
  200,000 records one at a time took 0.08 s.
- Reading: skipped fields between tagged ones, Box, Frozen, nested optionals, F32, Decimals of 0 to 18
  places, NaN, -0, huge phases and priorities, and phases that disagree deep in lists of parts. Fifteen
  types that should or shouldn't build. A separate project that adds the package with `stet add`.

### Known gaps, for the owner to decide
1. **A wired-in device can be left out, and its phase given to others.** With 16 A breakers, a 10 A rack
   tied to 3 and three untied 11 A heaters, the plan puts a heater on L3, leaves out the rack, and is
   called the best. That follows the ticket, and README.md says to give such a device a priority. But if
   the rack can't be switched off, L3 then draws 21 A. Should a tied device come before untied ones of the
   same priority?
2. **A priority 1 device can be left out while priority 9 devices are on, though all of priority 1 would
   fit.** With 400 A breakers, take 149 devices of 1,100 W and 70 of 1,600 W at priority 1, and ten 100 W
   lamps at priority 9, all at a power factor of 1. The plan leaves out one 1,100 W device and places all
   ten lamps. `is_best` is false, and ten times the effort places all of priority 1. Rule 7 allows this,
   since the room can only be made by moving other devices. The owner accepted quick plans on a nearly
   full supply, so this is only to show what that permits with priorities.

The other gaps that the documents name behave as described, and need no decision. A blank rating beside a
filled one is already settled. A power factor of 80 passes if no watts use it. Parts nested 1,000 deep take
13 MB, and 20,000 deep take 3 GB.

### Smaller things
- `Plan.summary` has no claim of its own, and only calls the proved `summary_of`. With its answer reversed,
  `stet prove` still passes.
- `:phase` on a Bool, a Char or a variant does stop the build, and the error names the field. But it points
  at the `is Rated` line, and doesn't say that a phase has to be an integer.
