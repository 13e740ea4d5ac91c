import test_tabs { css }
import ../pages { enter, open_design, open_small_phone, select, show_activity, width }
import ../rules/samples { sensor, small_design, standby }

with test_tabs

test "a regulator says what it loses, what keeps it awake, and how near its limit it gets" {
  tab = open_small_phone()
  select(tab, "Boost")
  expect tab.texts(css(".facts dd")) == ["1.20 mW", "300 µW", "4.00 mW", "22%"]
  expect tab.is_visible("It's kept awake by Sensor.")
  expect tab.is_visible("It peaks at 200 mA in Photos, which is 40% of its limit.")
  expect width(tab, ".gauge span") == "40.04%"
  show_activity(tab, "Photos")
  expect tab.is_visible("It's kept awake by Sensor and Camera.")
}

test "a sleeping regulator says how much of the day it sleeps" {
  var design = small_design()
  design.components[sensor].draws[standby].is_awake = false
  tab = open_design(design)
  select(tab, "Boost")
  expect tab.is_visible("It's asleep, since nothing below it is on.")
  show_activity(tab, "Whole day")
  expect tab.is_visible("It sleeps for 23 h of the day.")
}

test "a single microamp keeps a regulator awake, in its box and in its panel" {
  var design = small_design()
  design.components[sensor].draws[standby].current = 1
  tab = open_design(design)
  expect tab.count(css(".asleep")) == 0
  select(tab, "Linear")
  expect tab.texts(css("#wakefulness")) == ["It's kept awake by Sensor."]
  expect tab.texts(css(".facts dd")) == ["2.50 µW", "2.50 µW", "1.00 mW", "<1%"]
  select(tab, "Sensor")
  expect tab.texts(css(".receipt .amount"))[0] == "2.50 µW"
}

test "each of a regulator's ratings changes the figures" {
  tab = open_small_phone()
  select(tab, "Buck")
  enter(tab, "Idle current", "500")
  enter(tab, "Output", "2.5")
  expect tab.texts(css(".facts dd")) == ["2.50 mW", "2.50 mW", "2.00 mW", "36%"]
  tab.type("Kind", "Linear")
  expect tab.texts(css(".facts dd")) == ["2.50 mW", "1.50 mW", "2.00 mW", "42%"]
  enter(tab, "Current limit", "400")
  expect tab.is_visible("It peaks at 100 mA in Photos, which is 25% of its limit.")
}
