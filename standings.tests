import ./helpers { devices_of, ranked }
import ./plans { PhaseIndex, assemble }
import ./units { Amperes, Current }

// Says whether the plan for the first proposal loses to the second's, and then the reverse.
fn losers(
  devices: [Device],
  ratings: Ratings,
  first: [PhaseIndex?],
  second: [PhaseIndex?],
) -> (Bool, Bool) {
  (a, b) = (assemble(devices, ratings, first), assemble(devices, ratings, second))
  (loses_to(a, b, ratings), loses_to(b, a, ratings))
}

test "of two plans that leave out the same, the less even loses" {
  devices = devices_of([4, 4, 4])
  expect losers(devices, [9, 9, 9], [0, 0, 1], [0, 1, 2]) == (true, false)
  expect losers(devices, [9, 9, 9], [0, 0, 1], [2, 1, 1]) == (false, false)
}

// The first plan leaves out `extra` more of priority 1, which makes room for all of the rest.
test "a later priority only decides within a millionth of what's left out, and a milliampere" {
  (size, margin) = each((Amperes(10), Amperes(0.000_01)), (5000, 0.001))
  extra = each(Amperes.units(1), margin, margin + 0.000_000_001)
  devices = ranked([(size, 1), (size + extra, 1), (1, each(2, none))])
  expect losers(devices, [size + 1, 0, 0], [0, none, 0], [none, 0, none])
    == (extra > margin, extra <= margin)
}

test "a device that's too large for every breaker that it can go on doesn't widen the margin" {
  var devices = ranked([(10, 1), (10.000_011, 1), (1, 2), (9000, 1), (11, 1)])
  devices[4].phase = 2
  expect losers(devices, [11, 0, 0], [0, none, 0, none, none], [none, 0, none, none, none])
    == (true, false)
}

test "what's left out can be more than a Current holds" {
  most: Current = 9_223_372_036.854_775_807
  devices = devices_of([most, most, most, 1])
  expect losers(devices, [most, 0, 0], [none, none, none, 0], [0, none, none, none])
    == (true, false)
}
