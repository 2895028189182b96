// What a plan is, and the only code that can make one. It takes a proposal from elsewhere and
// trusts none of it, so a plan's rules hold whatever the search does.
import ./priorities { Priority, Rank, rank_count, rank_of, spec_rank }
import ./summaries { SummaryEntry }
import ./units { Current }

// `id` is the device's position in the inventory, from 0. `phase` is the one that it's tied to, and
// is none for a device that can go on any.
pub data Device {
  id: Size,
  name: Text,
  current: Current,
  priority: Priority? = none,
  phase: PhaseNumber? = none,
}

// This is what callers give and see: 1, 2 or 3, for L1, L2 or L3.
pub type PhaseNumber = Int where 1 <= it <= 3

// The same phase counted from 0, so that it can index an array. It's only a byte, since the search
// keeps several for each device.
pub type PhaseIndex = u8 where it < 3

pub const phase_indexes: [PhaseIndex; 3] = [0, 1, 2]

// The breaker ratings of L1, L2 and L3.
pub type Ratings = [Current; 3]

pub type Phase {
  pub readonly rating: Current,
  pub readonly devices: List<Device> = [],
  pub readonly current: Current = 0,
}
  claim @current.units == @devices.sum(device => device.current.units)
  claim @current <= @rating

// Each list of devices is in the inventory's order. `is_best` says that the search ruled out every
// better plan, and is false if it ran out of effort first.
pub data Plan { phases: [Phase; 3], unplaced: List<Device>, is_best: Bool = false }

// One entry for each priority in the inventory, with the most important first and none last.
pub fn Plan.summary(self) -> List<SummaryEntry> {
  claim summaries.is_summary_of(result, self)

  summaries.summary_of(self)
}

// The phase that it's tied to, as an index. Planning only ever reads a tie in this form.
internal fn Device.tie(self) -> PhaseIndex? { @phase.map(number => PhaseIndex(number - 1)) }

pub fn can_go_on(tie: PhaseIndex?, index: PhaseIndex) -> Bool { tie is none or tie == index }

internal fn Device.suits_a_breaker(self, ratings: Ratings) -> Bool {
  phase_indexes.any(index => can_go_on(@tie(), index) and @current <= ratings[index])
}

fn can_take(phases: [Phase; 3], index: PhaseIndex, device: Device) -> Bool {
  can_go_on(device.tie(), index) and phases[index].has_room_for(device)
}

fn Phase.has_room_for(self, device: Device) -> Bool { device.current <= @rating - @current }

fn Phase.add(edit self, take device: Device) {
  require @has_room_for(device)

  @current += device.current
  @devices.push(device)
}

fn Phase.sort(edit self) {
  claim @rating == old @rating
    and @current == old @current
    and is_permutation(@devices, old @devices)
  claim every rank in 0..rank_count { staying(@devices, rank) == staying(old @devices, rank) }

  @devices.sort_by(device => device.id)
}

// Puts each device on the phase that's proposed for it, if it fits and isn't tied to another. The
// others then go wherever they can, and are unplaced only if there's no room there. It finishes
// each priority before it starts the next, so no proposal can give a less important device the room
// that a more important one needs.
pub fn assemble(devices: [Device], ratings: Ratings, proposal: [PhaseIndex?]) -> Plan {
  require proposal.size == devices.size

  claim result.keeps_the_rules(devices, ratings)

  [l1, l2, l3] = ratings
  var phases = [Phase { rating: l1 }, Phase { rating: l2 }, Phase { rating: l3 }]
  var unplaced = List<Device>()
  for rank, is_used in ranks_used(devices) {
    invariant every index in 0..3 { phases[index].rating == ratings[index] }
    invariant keeps_ties(phases)
    invariant every each: Device {
      times_placed(phases, each) + unplaced.count_of(each)
        == if spec_rank(each.priority) < rank { devices.count_of(each) } else { 0 }
    }

    invariant every index in 0..3 {
      every other in 0..rank_count {
        if other >= rank - 1 {
          staying(phases[index].devices, other) == phases[index].current.units
        }
      }
    }

    invariant every each in unplaced {
      spec_rank(each.priority) < rank and is_shut_out(each, phases, ratings)
    }

    if not is_used { continue }

    spec before = phases
    waiting = place_as_proposed(edit phases, devices, proposal, rank)
    spec between = phases
    left_over = place_anywhere(edit phases, waiting)
    prove only_gained(phases, between, rank)
    prove only_gained(phases, before, rank)
    prove every each in left_over { spec_rank(each.priority) == rank }
    unplaced.append(left_over)
  }

  phases[0].sort()
  phases[1].sort()
  phases[2].sort()
  unplaced.sort_by(device => device.id)
  Plan { phases, unplaced }
}

fn ranks_used(devices: [Device]) -> [Bool; rank_count] {
  claim every device in devices { result[spec_rank(device.priority)] }

  var is_used = [false; rank_count]
  for device in devices { is_used[rank_of(device.priority)] = true }
  is_used
}

// Returns the devices of this rank that it didn't place.
fn place_as_proposed(
  edit phases: [Phase; 3],
  devices: [Device],
  proposal: [PhaseIndex?],
  rank: Rank,
) -> List<Device> {
  require proposal.size == devices.size

  claim every index in 0..3 { phases[index].rating == (old phases)[index].rating }
  claim if keeps_ties(old phases) { keeps_ties(phases) }
  claim every each: Device {
    times_placed(phases, each) + result.count_of(each)
      == times_placed(old phases, each)
        + if spec_rank(each.priority) == rank { devices.count_of(each) } else { 0 }
  }

  claim every each in result { spec_rank(each.priority) == rank }
  claim only_gained(phases, old phases, rank)

  var waiting = List<Device>()
  for at, device in devices {
    invariant every each: Device {
      times_placed(phases, each) + waiting.count_of(each)
        == times_placed(old phases, each)
          + if spec_rank(each.priority) == rank { devices[..at].count_of(each) } else { 0 }
    }

    if rank_of(device.priority) != rank { continue }

    if proposal[at] is some(index) and can_take(phases, index, device) {
      phases[index].add(device)
    } else {
      waiting.push(device)
    }
  }

  waiting
}

// Returns the devices that no phase can take.
fn place_anywhere(edit phases: [Phase; 3], take devices: List<Device>) -> List<Device> {
  claim every index in 0..3 { phases[index].rating == (old phases)[index].rating }
  claim if keeps_ties(old phases) { keeps_ties(phases) }
  claim every each: Device {
    times_placed(phases, each) + result.count_of(each)
      == times_placed(old phases, each) + devices.count_of(each)
  }

  claim every each in result {
    every index in 0..3 {
      if may_use(each, index) { not phases[index].has_room_for(each) }
    }
  }

  claim every rank in 0..rank_count {
    if devices.all(each => spec_rank(each.priority) == rank) {
      only_gained(phases, old phases, rank)
    }
  }

  var unplaced = List<Device>()
  for device in take devices {
    invariant every rank in 0..rank_count {
      if (old devices).all(each => spec_rank(each.priority) == rank) {
        only_gained(phases, old phases, rank)
      }
    }

    if phase_indexes.first_where(index => can_take(phases, index, device)) is some(index) {
      phases[index].add(device)
    } else {
      unplaced.push(device)
    }
  }

  unplaced
}

// Each phase has at least what it had, and anything new is of this rank.
spec fn only_gained(phases: [Phase; 3], before: [Phase; 3], rank: Int) -> Bool {
  every index in 0..3 {
    every other in 0..rank_count {
      staying(phases[index].devices, other)
        == staying(before[index].devices, other)
          + if other >= rank {
            phases[index].current.units - before[index].current.units
          } else {
            0
          }
    } and phases[index].current >= before[index].current
  }
}

spec fn times_placed(phases: [Phase; 3], device: Device) -> Int {
  phases[0].devices.count_of(device)
    + phases[1].devices.count_of(device)
    + phases[2].devices.count_of(device)
}

// The rules for every plan. `assemble` proves them, and Inventory.plan promises them to callers.
pub spec fn Plan.keeps_the_rules(self, devices: [Device], ratings: Ratings) -> Bool {
  @lists_each_once(devices)
    and keeps_ties(@phases)
    and @trips_no_breaker(ratings)
    and @passes_over_none(ratings)
    and @reports(ratings)
}

pub spec fn Plan.lists_each_once(self, devices: [Device]) -> Bool {
  is_permutation(@phases[0].devices + @phases[1].devices + @phases[2].devices + @unplaced, devices)
}

// No device is on a phase other than the one that it's tied to.
pub spec fn keeps_ties(phases: [Phase; 3]) -> Bool {
  every index in 0..3 {
    every device in phases[index].devices { may_use(device, index) }
  }
}

pub spec fn Plan.trips_no_breaker(self, ratings: Ratings) -> Bool {
  every index in 0..3 { drawn_by(@phases[index].devices) <= ratings[index].units }
}

pub spec fn Plan.reports(self, ratings: Ratings) -> Bool {
  every index in 0..3 { @phases[index].rating == ratings[index] }
}

pub spec fn Plan.passes_over_none(self, ratings: Ratings) -> Bool {
  claim if result { @leaves_out_none_that_fits(ratings) }

  every device in @unplaced { is_shut_out(device, @phases, ratings) }
}

// It wouldn't fit on any phase that it may use, even if that phase's less important devices were
// taken off.
spec fn is_shut_out(device: Device, phases: [Phase; 3], ratings: Ratings) -> Bool {
  every index in 0..3 {
    if may_use(device, index) {
      staying(phases[index].devices, spec_rank(device.priority)) + device.current.units
        > ratings[index].units
    }
  }
}

// This is the plainest harm that passes_over_none rules out, and it follows from that alone.
pub spec fn Plan.leaves_out_none_that_fits(self, ratings: Ratings) -> Bool {
  every device in @unplaced {
    every index in 0..3 {
      if may_use(device, index) {
        drawn_by(@phases[index].devices) + device.current.units > ratings[index].units
      }
    }
  }
}

// The claims mustn't rely on can_go_on, which they check.
pub spec fn may_use(device: Device, index: Int) -> Bool {
  if device.phase is some(number) { index == number - 1 } else { true }
}

// The current of the devices that are at least as important as this rank.
spec fn staying(devices: [Device], rank: Int) -> Int {
  devices.sum(device => if spec_rank(device.priority) <= rank { device.current.units } else { 0 })
}

spec fn drawn_by(devices: [Device]) -> Int { devices.sum(device => device.current.units) }
