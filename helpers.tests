import ./plans { Device }
import ./units { Current }

pub fn devices_of(currents: [Current]) -> List<Device> {
  List.filled_by(currents.size, id => Device { id, name: "device {id}", current: currents[id] })
}

pub fn ids(devices: [Device]) -> List<Int> { devices.map(device => Int(device.id)) }
