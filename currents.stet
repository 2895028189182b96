// The currents on all three phases, as one value that the search can add and subtract.
import ./plans { PhaseIndex, Ratings }
import ./units { Current }

// Each number is a whole count of nanoamperes, so sums are exact up to `exact_limit`.
pub data Currents { phases: [F64; 3] = [0.0; 3] }
pub Currents is vector

// This is 2^53 nanoamperes, or about nine million amperes.
pub const exact_limit = 9_007_199_254_740_992.0

// A current as the search counts it, which is in nanoamperes.
pub fn as_float(current: Current) -> F64 { F64(current.units) }

pub fn Currents.of(ratings: Ratings) -> Currents {
  [l1, l2, l3] = ratings
  Currents { phases: [as_float(l1), as_float(l2), as_float(l3)] }
}

// A load on one phase, with nothing on the other two.
pub fn Currents.on(index: PhaseIndex, load: F64) -> Currents {
  match index {
    0 => Currents { phases: [load, 0.0, 0.0] }
    1 => Currents { phases: [0.0, load, 0.0] }
    2 => Currents { phases: [0.0, 0.0, load] }
  }
}

pub fn Currents.has_room(self, index: PhaseIndex, load: F64, limits: Currents) -> Bool {
  @phases[index] + load <= limits.phases[index]
}

pub fn Currents.lowest(self) -> F64 { min(@phases[0], min(@phases[1], @phases[2])) }

pub fn Currents.highest(self) -> F64 { max(@phases[0], max(@phases[1], @phases[2])) }

pub fn Currents.sum(self) -> F64 { @phases[0] + @phases[1] + @phases[2] }

// How uneven the phases are.
pub fn Currents.gap(self) -> F64 { @highest() - @lowest() }

// Of two phases that are level, the earlier comes first.
pub fn Currents.lightest_first(self) -> [PhaseIndex; 3] {
  var order: [PhaseIndex; 3] = [0, 1, 2]
  if @phases[order[1]] < @phases[order[0]] { order.swap(0, 1) }
  if @phases[order[2]] < @phases[order[1]] { order.swap(1, 2) }
  if @phases[order[1]] < @phases[order[0]] { order.swap(0, 1) }
  order
}
