import ./rules/day { Day }
import ./rules/limits { problems_in }
import ./rules/suggestions { suggest }

test "the example is within its limits, and its best move is the camera regulator's" {
  day = Day(phone())
  expect problems_in(day) == []
  expect day.phone.part_name(suggest(day)[0].part) == "Camera LDO"
}
