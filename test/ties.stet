// Compares plans for 18 to 90 devices, some of them tied, with the best there are, at the default
// effort. As in test/priorities.stet, the search isn't bound to find those, but today it does.
import random
import /tests/support/samples
import /tests/support/trials { check }

fn main() {
  var rng = random.new(1)
  small = List.filled_by(80, at => samples.with_ties(edit rng, 18, 1 + at % 4))
  medium = List.filled_by(40, at => samples.with_ties(edit rng, 41, 1 + at % 4))
  large = List.filled_by(20, at => samples.with_ties(edit rng, 90, 1 + at % 4))
  lights = List.filled_by(60, at => samples.with_tied_lights(edit rng, 1 + at % 4))

  check("18 devices", small, min_found: 80, min_known: 79)
  check("41 devices", medium, min_found: 40, min_known: 3)
  check("90 devices", large, min_found: 20, min_known: 0)
  check("Lights", lights, min_found: 60, min_known: 54)
}
