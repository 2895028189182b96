// Plans the power for a village fair, from three teams' lists.
import phases { Current, Inventory }

data Light { position: Text, power: Int, dmx_address: Int }

Light is phases.Rated {
  position as :name, power as :watts_at(0.95)
  skip dmx_address
}

data Appliance { label: Text, amps: F64? = none, va: Int? = none }
Appliance is phases.Rated { label as :name, amps as :amperes, va as :volt_amperes }

data Motor { drives: Text, input: F64, pf: F64? }
Motor is phases.Rated { drives as :name, input as :watts, pf as :power_factor }

fn amperes(current: Current) -> Text { "{F64(current).to_fixed(2)} A" }

fn main() {
  var inventory = Inventory(230)
  inventory.add([
    Light { position: "Stage left", power: 1200, dmx_address: 1 },
    Light { position: "Stage right", power: 1200, dmx_address: 17 },
    Light { position: "Festoons", power: 600, dmx_address: 33 },
  ])

  inventory.add([
    Appliance { label: "Tea urn", amps: 13.0 },
    Appliance { label: "Sound system", va: 1500 },
    Appliance { label: "Pizza oven", amps: 26.0 },
  ])

  inventory.add([
    Motor { drives: "Carousel", input: 2200.0, pf: 0.8 },
    Motor { drives: "Castle blower", input: 1100.0, pf: 0.85 },
  ])

  inventory.add([Motor { drives: "Fountain", input: 750.0, pf: none }]) catch refusal {
    Console.print("Refused {refusal}")
  }

  plan = inventory.plan([20, 20, 20])
  for index, phase in plan.phases {
    names = phase.devices.map(device => device.name).join(", ")
    Console.print("L{index + 1}: {amperes(phase.current)} for {names}")
  }

  for device in plan.unplaced {
    Console.print("No room for {device.name}, which draws {amperes(device.current)}")
  }
}
