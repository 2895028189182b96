// Compares plans for 18 to 90 devices, some of them tied, with the best there are, at the default
// effort. As in test/priorities.stet, the search isn't bound to find those, but today it does.
import random
import /tests/shows { Show, check }

fn main() {
  var rng = random.new(1)
  check("18 devices", List.filled_by(80, at => Show.wired(edit rng, 18, 1 + at % 4)), min_known: 79)
  check("41 devices", List.filled_by(40, at => Show.wired(edit rng, 41, 1 + at % 4)), min_known: 3)
  check("90 devices", List.filled_by(20, at => Show.wired(edit rng, 90, 1 + at % 4)), min_known: 0)
  check("Lights", List.filled_by(60, at => Show.wired_lights(edit rng, 1 + at % 4)), min_known: 54)
}
