// Looks for the best phase for each device. It only proposes, and plans.assemble decides.
import ./currents { Currents, nanoamperes }
import ./layouts { Layout }
import ./plans { Device, PhaseIndex, Ratings }

// Returns a choice for each device, in the same order.
pub fn propose(devices: [Device], ratings: Ratings) -> List<PhaseIndex?> {
  // The largest go first, since small ones can fill the gaps that are left.
  var order = List.filled_by(devices.size, at => at)
  order.retain(at => ratings.any(rating => devices[at].current <= rating))
  order.sort_by_int(at => -devices[at].current.units)

  loads = order.map(at => nanoamperes(devices[at].current))
  layout = Layout {}.filled(loads, Currents.of(ratings))

  var choices = List<PhaseIndex?>.filled(devices.size, none)
  for rank, at in order { choices[at] = layout.choices[rank] }
  choices
}
