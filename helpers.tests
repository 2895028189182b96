import ./currents { Currents }
import ./layouts { Load }
import ./plans { Device, PhaseNumber }
import ./priorities { Priority }
import ./units { Current }

pub fn devices_of(currents: [Current]) -> List<Device> {
  List.filled_by(currents.size, id => Device { id, name: "device {id}", current: currents[id] })
}

pub fn ranked(loads: [(Current, Priority?)]) -> List<Device> {
  devices_of(loads.map(load => load.0))
    .map(device => { Device { ..device, priority: loads[device.id].1 } })
}

pub fn tied(loads: [(Current, PhaseNumber?)]) -> List<Device> {
  devices_of(loads.map(load => load.0))
    .map(device => Device { ..device, phase: loads[device.id].1 })
}

pub fn loads_of(currents: [F64]) -> List<Load> { currents.map(current => Load { current }) }

pub fn is_within(totals: Currents, limits: Currents) -> Bool { (limits - totals).lowest() >= 0.0 }

pub fn ids(devices: [Device]) -> List<Int> { devices.map(device => Int(device.id)) }
