import ./rules/day { Day }
import ./rules/limits { problems_in }
import ./rules/suggestions { suggest }

test "the example is within its limits, and its best move is the motion sensor's" {
  day = Day(phone())
  expect problems_in(day) == []
  expect day.phone.components[suggest(day)[0].component].name == "Motion sensor"
}
