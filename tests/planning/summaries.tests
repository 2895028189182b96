// The odd cases of a plan's summary. rules.tests checks it for any plan.
import phases { Current, Inventory, Subtotal }
import /tests/support/inventories { ranked, rows, totals }

test "the summary has no entries for no devices, and counts one that draws nothing" {
  expect Inventory(230).plan([16, 16, 16]).summary().is_empty()
  expect rows(ranked([(0, 5)]).plan([0, 0, 0])) == [(5, 1, 0, 0, 0)]
}

test "the summary is exact even if its totals are too large for a Current" {
  most: Current = 9_223_372_036.854_775_807
  [entry] = ranked(List.filled(5, (most, 1))).plan([most; 3]).summary() else never
  expect entry.placed == Subtotal { count: 3, nanoamperes: 3 * i128(most.units) }
  expect entry.unplaced == Subtotal { count: 2, nanoamperes: 2 * i128(most.units) }
  expect entry.placed.current() is none
}
