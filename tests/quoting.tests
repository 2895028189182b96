// How a printed refusal quotes the integer that it refuses.
import phases { Inventory }

data Unit { amps: Int = 1, level: Int? = none, leg: Int? = none }
Unit is phases.Rated { amps as :amperes, level as :priority, leg as :phase }

fn refusal_of(device: any phases.Rated + Copy + Owned) -> Text {
  var inventory = Inventory(230)
  inventory.add([device]) catch refusal { return "{refusal}" }
  "accepted"
}

test "an integer that a float can't hold isn't quoted as another" {
  expect refusal_of(Unit { level: 9_223_372_036_854_775_807 })
    == "Unit[0].level: a priority is a whole number from 1 to 9"
  expect refusal_of(Unit { leg: 9_007_199_254_740_993 }) == "Unit[0].leg: a phase is 1, 2 or 3"
  expect refusal_of(Unit { amps: -9_007_199_254_740_993 })
    == "Unit[0].amps: a rating is a finite number that's 0 or more"
}

test "a smaller integer is quoted" {
  expect refusal_of(Unit { level: 10 })
    == "Unit[0].level: a priority is a whole number from 1 to 9, not 10"
  expect refusal_of(Unit { leg: 9_007_199_254_740_991 })
    == "Unit[0].leg: a phase is 1, 2 or 3, not 9007199254740991"
}
