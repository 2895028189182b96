// Compares plans for 18 to 90 devices of mixed priorities with the best there are, at the default
// effort. The search isn't bound to find those, but today it does, and a change that made it worse
// shouldn't go unnoticed.
import random
import /tests/shows { Show, check }

fn main() {
  var rng = random.new(1)
  check("18 devices", List.filled_by(100, _ => Show.shuffled(edit rng, 18)), min_known: 100)
  check("41 devices", List.filled_by(40, _ => Show.shuffled(edit rng, 41)), min_known: 0)
  check("90 devices", List.filled_by(20, _ => Show.shuffled(edit rng, 90)), min_known: 0)
  check("Lights first", List.filled_by(40, _ => Show.lights_first(edit rng)), min_known: 36)
}
