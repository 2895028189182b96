# Reviews

## 2027-01-07, at 8111a22 (after ties)
**No bug found.**

### What was tried
All through callers that weren't committed, with models written for this review. Plans are at 230 V.
- 24,000 inventories of up to 10 devices, with ties, priorities, 0 A devices and unequal breakers, at
  efforts from 0 up, against an exact model. Every plan at the usual effort was the best, and none at any
  effort was wrongly called so. 8,000 more, with nanoampere loads and the largest breaker that can be
  given, all kept within the margins in NOTES.md.
- 1,500 shows on 16 to 63 A breakers, against an exact model. Two left out 100 W more than they had to,
  and neither was called the best.
- 5,900 inventories built from a known plan. Ten left out a device that would have fitted, 750 W at most,
  and eight were less even than the known plan, by 100 W at most. None of those was called the best.
- 600 inventories with no ties, against the build from before ties: the same plans, as fast.
- 240 plans for 200,000 devices, with none, some or all of them tied. The slowest took 0.43 s. Adding
  200,000 records one at a time took 0.08 s.
- Reading: skipped fields between tagged ones, Box, Frozen, nested optionals, F32, Decimals of 0 to 18
  places, NaN, -0, huge phases and priorities, and phases that disagree deep in lists of parts. Fifteen
  types that should or shouldn't build. A separate project that adds the package with `stet add`.

### Known gaps, for the owner to decide
1. **A wired-in device can be left out, and its phase given to others.** With 16 A breakers, a 10 A rack
   tied to 3 and three untied 11 A heaters, the plan puts a heater on L3, leaves out the rack, and is
   called the best. That follows the ticket, and README.md says to give such a device a priority. But if
   the rack can't be switched off, L3 then draws 21 A. Should a tied device come before untied ones of the
   same priority?
2. **A priority 1 device can be left out while priority 9 devices are on, though all of priority 1 would
   fit.** With 400 A breakers, take 149 devices of 1,100 W and 70 of 1,600 W at priority 1, and ten 100 W
   lamps at priority 9, all at a power factor of 1. The plan leaves out one 1,100 W device and places all
   ten lamps. `is_best` is false, and ten times the effort places all of priority 1. Rule 7 allows this,
   since the room can only be made by moving other devices. The owner accepted quick plans on a nearly
   full supply, so this is only to show what that permits with priorities.

The other gaps that the documents name behave as described, and need no decision. A blank rating beside a
filled one is already settled. A power factor of 80 passes if no watts use it. Parts nested 1,000 deep take
13 MB, and 20,000 deep take 3 GB.

### Smaller things
- `Plan.summary` has no claim of its own, and only calls the proved `summary_of`. With its answer reversed,
  `stet prove` still passes.
- `:phase` on a Bool, a Char or a variant does stop the build, and the error names the field. But it points
  at the `is Rated` line, and doesn't say that a phase has to be an integer.

## 2027-01-07, at da94094 (a second look)
**No bug found.** The two gaps above are still the owner's to decide.

### What was tried
This looked where the review above didn't, again through callers that weren't committed.
- 6,000 inventories of 11 to 45 devices, with ties and priorities together, unequal or 0 A breakers and
  seven voltages from 100 to 277 V, against an exact model of their true loads. All 3,561 plans at the
  usual effort were the best, and none at a lower effort was wrongly called so. At the usual effort,
  `is_best` was true for every plan of up to 18 devices.
- 14,000 inventories built from a known plan, with small lamps beside very large devices, tied and untied,
  and often with less important load that can't all fit. No device of the known plan was left out. Of
  2,500 whose known plan was even, 11 were less so, by about a thousandth of a breaker at most.
- 160 more of about 150,000 to 215,000 devices, some of them thousands of times the size of the rest. No
  device of the known plan was left out, and the slowest took 0.53 s.
- 560 inventories planned again at ten times the effort, and 300 of those with the list reversed and with
  L1 and L3 exchanged. No plan that was called the best was beaten in those 300.
- About 25 callers' types: generic ones, private fields in another module, records decoded from JSON,
  fields called `kind`, `value` and `tags`, a method called `value`, and a field that's tagged twice.
  Tuples, arrays and nested lists of parts stop the build, and none is silently left uncounted.
- README.md's way to read a breaker's rating from text, on odd text. `stet release` and `stet prove deps`
  in a project that adds the package.

### Known gaps, for the owner to decide
3. **A power factor that nothing uses is ignored, with no warning.** Tag `power as :watts_at(1)` and
   `pf as :power_factor`, and add 2,300 W with a `pf` of 0.5 at 230 V. It counts as 10 A, though at the
   record's own power factor it draws 20 A, and would trip a 16 A breaker. The same happens if the `pf` is
   on a record and the `:watts_at` is in its part. That follows README.md's table, but it's an easy slip
   when a `pf` is added to the README's Heater. Should a type with both `:watts_at` and `:power_factor`,
   and no `:watts`, stop the build?

### Smaller things
- More effort can give a slightly worse plan, as it did for 23 of the 560, by 164 W at most. At 230 V on
  200 A breakers, take 72 devices of 575 W at priority 1, 459 of 150 W at 2, and 534 of 130 W and 120 of
  575 W at 3, at a power factor of 1. The usual effort fills all three phases exactly, and ten times as
  much places 30 W less. `is_best` is false for both.
- A name that's empty text counts as a name. The device's name is then empty, where none would give
  `Heater[0]`, and a refusal prints as `Heater[0].power (): …`.
- One plan for 377 devices of mixed priorities took 0.76 s, where README.md says up to half a second.

## Since then
The owner has settled all three gaps. A tie doesn't make a device more important, a search on a nearly
full supply may stop early if the plan says that it isn't known to be the best, and such a power factor
stops the build.
