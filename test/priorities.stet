// Compares plans for 18 to 90 devices of mixed priorities with the best there are, at the default
// effort. The search isn't bound to find those, but today it does, and a change that made it worse
// shouldn't go unnoticed.
import random
import /tests/support/samples
import /tests/support/trials { check }

fn main() {
  var rng = random.new(1)
  small = List.filled_by(100, _ => samples.with_priorities(edit rng, 18))
  medium = List.filled_by(40, _ => samples.with_priorities(edit rng, 41))
  large = List.filled_by(20, _ => samples.with_priorities(edit rng, 90))
  lights = List.filled_by(40, _ => samples.with_lights_first(edit rng))

  check("18 devices", small, min_found: 100, min_known: 100)
  check("41 devices", medium, min_found: 40, min_known: 0)
  check("90 devices", large, min_found: 20, min_known: 0)
  check("Lights first", lights, min_found: 40, min_known: 36)
}
