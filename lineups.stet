// Turns devices into the loads that the search works on, in the order that it needs.
import ./currents { as_float }
import ./layouts { Load }
import ./plans { Device, PhaseIndex, Ratings, phase_indexes }
import ./priorities { rank_count, rank_of }
import ./units { Current }

// A load for each device that some breaker could take, largest first. Equal loads are side by side,
// so that the search can see that they're interchangeable.
pub data Lineup {
  loads: List<Load>,
  positions: List<Size>,  // Where each load's device is in the inventory.
  is_mixed: Bool,         // Whether their priorities differ. If they don't, every load has rank 0.
}

pub fn Lineup.of(devices: [Device], ratings: Ratings) -> Lineup {
  // A long list of devices is slow to read, and more so out of order. So this takes one pass, and
  // the currents get a list of their own.
  var sizes = List<Current>(), positions = List<Size>(), is_plain = true
  sizes.reserve(devices.size)
  positions.reserve(devices.size)
  for at, device in devices {
    sizes.push(device.current)
    if not device.suits_a_breaker(ratings) { continue }

    positions.push(at)
    if device.phase is not none or device.priority != devices[positions[0]].priority {
      is_plain = false
    }
  }

  // This is only for speed, since `by_size_and_class` would give the same lineup.
  if is_plain { return by_size(sizes, positions) }

  by_size_and_class(sizes, devices.map(device => Class.of(device)), positions)
}

fn by_size(sizes: [Current], take chosen: List<Size>) -> Lineup {
  positions = largest_first(chosen, sizes)
  Lineup {
    loads: positions.map(at => Load { current: as_float(sizes[at]) }),
    positions,
    is_mixed: false,
  }
}

fn by_size_and_class(sizes: [Current], classes: [Class], take chosen: List<Size>) -> Lineup {
  var in_turn = chosen
  in_turn.sort_by_int(at => classes[at].turn())

  is_mixed = in_turn.any(at => classes[at].rank != classes[in_turn[0]].rank)
  positions = largest_first(in_turn, sizes)
  loads = positions.map(at => Load {
    current: as_float(sizes[at]),
    rank: if is_mixed { classes[at].rank } else { 0 },
    tie: classes[at].tie,
  })

  Lineup { loads, positions, is_mixed }
}

// Those of equal size keep their order.
fn largest_first(take positions: List<Size>, sizes: [Current]) -> List<Size> {
  var sorted = positions
  sorted.sort_by_int(at => -sizes[at].units)
  sorted
}

// What sets a load apart from others of its size. The rank is a byte, to keep a list of these
// small.
data Class { tie: PhaseIndex?, rank: u8 }

fn Class.of(device: Device) -> Class {
  Class { tie: device.tie(), rank: u8(rank_of(device.priority)) }
}

// Those tied to L1, L2 and L3 come before the untied, and then it goes by rank.
fn Class.turn(self) -> Int {
  group = if @tie is some(index) { Int(index) } else { phase_indexes.size }
  group * rank_count + @rank
}
