// How a device comes by its name.
import phases { Refusal }
import /tests/support/inventories { inventory_of }

data Heater { label: Text, power: Int = 2000 }
Heater is phases.Rated { label as :name, power as :watts_at(1) }

fn names_of(heaters: [Heater]) -> List<Text> {
  inventory_of(heaters).devices.map(device => device.name)
}

test "a device with a blank name is called by its place, and any other name is kept exactly" {
  heaters = ["Urn", "", "  ", " Urn "].map(label => Heater { label })
  expect names_of(heaters) == ["Urn", "Heater[1]", "Heater[2]", " Urn "]
}

test "a refusal's place leaves out a blank name" {
  heaters = [Heater { label: "Urn" }, Heater { label: each("", "  "), power: -1 }]
  expect names_of(heaters) fails Refusal(refusal)
    and refusal.place.name is none
    and "{refusal}" == "Heater[1].power: a rating is a finite number that's 0 or more, not -1"
}

// Besides ASCII's, these are a no-break space, an ideographic space and a byte-order mark.
const blanks: List<Text> = [" ", "\t", "\r\n", "\u{a0}", "\u{3000}", "\u{feff}"]
const marks: List<Text> = ["a", "0", "-", "炉"]

type Piece = Size where it < 10

test "every device has a name that can be seen, which is its own if that can" (
  labels: List<List<Piece>>,
) {
  pieces = blanks + marks
  heaters = labels.map(label => Heater { label: label.map(at => pieces[at]).join("") })
  for index, name in names_of(heaters) {
    has_a_mark = labels[index].any(at => at >= blanks.size)
    expect name == if has_a_mark { heaters[index].label } else { "Heater[{index}]" }
  }
}
