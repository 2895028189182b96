// What a plan is, and the only code that can make one. It takes a proposal from elsewhere and
// trusts none of it, so a plan's rules hold whatever the search does.
import ./priorities { Priority, Rank, rank_count, rank_of }
import ./summaries { SummaryEntry }
import ./units { Current }

// `id` is the device's position in the inventory, from 0.
pub data Device { id: Size, name: Text, current: Current, priority: Priority? = none }

pub type PhaseIndex = Int where 0 <= it < 3

// The breaker ratings of L1, L2 and L3.
pub type Ratings = [Current; 3]

pub type Phase {
  pub readonly rating: Current,
  pub readonly devices: List<Device> = [],
  pub readonly current: Current = 0,
}
  claim @current.units == @devices.sum(device => device.current.units)
  claim @current <= @rating

// Each list of devices is in the inventory's order. `is_best` says that the search ruled out every
// better plan, and is false if it ran out of effort first.
pub data Plan { phases: [Phase; 3], unplaced: List<Device>, is_best: Bool = false }

// One entry for each priority in the inventory, with the most important first and none last.
pub fn Plan.summary(self) -> List<SummaryEntry> { summaries.summary_of(self) }

fn Phase.has_room_for(self, device: Device) -> Bool { device.current <= @rating - @current }

fn Phase.add(edit self, take device: Device) {
  require @has_room_for(device)

  @current += device.current
  @devices.push(device)
}

fn Phase.sort(edit self) { @devices.sort_by(device => device.id) }

// Puts each device on the phase that's proposed for it, if it fits. The others then go wherever
// there's room, and are unplaced only if there's none. It finishes each priority before it starts
// the next, so no proposal can give a less important device the room that a more important one
// needs.
pub fn assemble(devices: [Device], ratings: Ratings, proposal: [PhaseIndex?]) -> Plan {
  require proposal.size == devices.size

  claim result.keeps_the_rules(devices, ratings)

  [l1, l2, l3] = ratings
  var phases = [Phase { rating: l1 }, Phase { rating: l2 }, Phase { rating: l3 }]
  var unplaced = List<Device>()
  for rank, is_used in ranks_used(devices) {
    if not is_used { continue }

    waiting = place_as_proposed(edit phases, devices, proposal, rank)
    unplaced.append(place_anywhere(edit phases, waiting))
  }

  phases[0].sort()
  phases[1].sort()
  phases[2].sort()
  unplaced.sort_by(device => device.id)
  Plan { phases, unplaced }
}

fn ranks_used(devices: [Device]) -> [Bool; rank_count] {
  var is_used = [false; rank_count]
  for device in devices { is_used[rank_of(device.priority)] = true }
  is_used
}

// Returns the devices of this rank that it didn't place.
fn place_as_proposed(
  edit phases: [Phase; 3],
  devices: [Device],
  proposal: [PhaseIndex?],
  rank: Rank,
) -> List<Device> {
  require proposal.size == devices.size

  claim every index in 0..3 { phases[index].rating == (old phases)[index].rating }
  claim every each: Device {
    times_placed(phases, each) + result.count_of(each)
      == times_placed(old phases, each) + devices.count_of(each)
  }

  var waiting = List<Device>()
  for at, device in devices {
    invariant every each: Device {
      times_placed(phases, each) + waiting.count_of(each)
        == times_placed(old phases, each) + devices[..at].count_of(each)
    }

    if rank_of(device.priority) != rank { continue }

    if proposal[at] is some(index) and phases[index].has_room_for(device) {
      phases[index].add(device)
    } else {
      waiting.push(device)
    }
  }

  waiting
}

// Returns the devices that no phase has room for.
fn place_anywhere(edit phases: [Phase; 3], devices: [Device]) -> List<Device> {
  claim every index in 0..3 { phases[index].rating == (old phases)[index].rating }
  claim every each: Device {
    times_placed(phases, each) + result.count_of(each)
      == times_placed(old phases, each) + devices.count_of(each)
  }

  claim every each in result {
    every index in 0..3 { not phases[index].has_room_for(each) }
  }

  var unplaced = List<Device>()
  for at, device in devices {
    invariant every each: Device {
      times_placed(phases, each) + unplaced.count_of(each)
        == times_placed(old phases, each) + devices[..at].count_of(each)
    }

    if phases.find_where(phase => phase.has_room_for(device)) is some(index) {
      phases[index].add(device)
    } else {
      unplaced.push(device)
    }
  }

  unplaced
}

spec fn times_placed(phases: [Phase; 3], device: Device) -> Int {
  phases[0].devices.count_of(device)
    + phases[1].devices.count_of(device)
    + phases[2].devices.count_of(device)
}

pub spec fn Plan.keeps_the_rules(self, devices: [Device], ratings: Ratings) -> Bool {
  @lists_each_once(devices)
    and @trips_no_breaker(ratings)
    and @leaves_out_none_that_fits(ratings)
    and @reports(ratings)
}

pub spec fn Plan.lists_each_once(self, devices: [Device]) -> Bool {
  is_permutation(@phases[0].devices + @phases[1].devices + @phases[2].devices + @unplaced, devices)
}

pub spec fn Plan.trips_no_breaker(self, ratings: Ratings) -> Bool {
  every index in 0..3 { nanoamperes(@phases[index].devices) <= ratings[index].units }
}

pub spec fn Plan.reports(self, ratings: Ratings) -> Bool {
  every index in 0..3 { @phases[index].rating == ratings[index] }
}

pub spec fn Plan.leaves_out_none_that_fits(self, ratings: Ratings) -> Bool {
  every device in @unplaced {
    every index in 0..3 {
      nanoamperes(@phases[index].devices) + device.current.units > ratings[index].units
    }
  }
}

spec fn nanoamperes(devices: [Device]) -> Int { devices.sum(device => device.current.units) }
