import test_tabs { BrowserTab, css, open_tab }
import ../pages {
  choose_supply, enter, life, open_design, open_small_phone, outline, select, show_activity, toasts,
  width,
}
import ../rules/edits
import ../rules/phone { max_regulators }
import ../rules/samples { checked, sensor, small_design, small_phone, standby }

with test_tabs

test "a regulator says what it loses, what keeps it awake, and how near its limit it gets" {
  tab = open_small_phone()
  select(tab, "Boost")
  expect tab.texts(css(".facts dd")) == ["1.20 mW", "300 µW", "4.00 mW", "22%"]
  expect tab.is_visible("It's kept awake by Sensor.")
  expect tab.is_visible("It peaks at 200 mA in Photos, which is 40% of its limit.")
  expect width(tab, ".gauge span") == "40.04%"
  show_activity(tab, "Photos")
  expect tab.is_visible("It's kept awake by Sensor and Camera.")
}

test "a sleeping regulator says how much of the day it sleeps" {
  var design = small_design()
  design.components[sensor].draws[standby].is_awake = false
  tab = open_design(design)
  select(tab, "Boost")
  expect tab.is_visible("It's asleep, since nothing below it is on.")
  show_activity(tab, "Whole day")
  expect tab.is_visible("It sleeps for 23 h of the day.")
}

test "a single microamp keeps a regulator awake, in its box and in its panel" {
  var design = small_design()
  design.components[sensor].draws[standby].current = 1
  tab = open_design(design)
  expect tab.count(css(".asleep")) == 0
  select(tab, "Linear")
  expect tab.texts(css("#wakefulness")) == ["It's kept awake by Sensor."]
  expect tab.texts(css(".facts dd")) == ["2.50 µW", "2.50 µW", "1.00 mW", "<1%"]
  select(tab, "Sensor")
  expect tab.texts(css(".receipt .amount"))[0] == "2.50 µW"
}

test "each of a regulator's ratings changes the figures" {
  tab = open_small_phone()
  select(tab, "Buck")
  enter(tab, "Idle current", "500")
  enter(tab, "Output", "2.5")
  expect tab.texts(css(".facts dd")) == ["2.50 mW", "2.50 mW", "2.00 mW", "36%"]
  tab.type("Kind", "Linear")
  expect tab.texts(css(".facts dd")) == ["2.50 mW", "1.50 mW", "2.00 mW", "42%"]
  enter(tab, "Current limit", "400")
  expect tab.is_visible("It peaks at 100 mA in Photos, which is 25% of its limit.")
}

fn input_range(tab: BrowserTab) -> (Text, Text) {
  (tab.value("Lowest input"), tab.value("Highest input"))
}

test "either end of an input range can be blank, and neither takes an impossible voltage" {
  tab = open_small_phone()
  tab.click("Add a regulator")
  expect input_range(tab) == ("", "")
  enter(tab, "Lowest input", "3")
  expect input_range(tab) == ("3", "")
  enter(tab, "Highest input", "4")
  expect input_range(tab) == ("3", "4")
  enter(tab, "Lowest input", "4")
  for text in ["0", "12.001", "lots"] { enter(tab, "Highest input", text) }

  expect input_range(tab) == ("4", "4") and toasts(tab)[0].contains("a number from 0.3 to 12 V")
  enter(tab, "Lowest input", " ")
  expect input_range(tab) == ("", "4")
  tab.click("Undo")
  tab.reload()
  select(tab, "Regulator 1")
  expect input_range(tab) == ("4", "4")
}

test "the example's boost can't be moved onto 0.85 V until its range allows that" {
  tab = open_tab("/")
  choose_supply(tab, "Media boost", "Core buck · 0.85 V")
  expect tab.is_disabled("Undo")
    and tab.is_visible(
      "Not moved. Media boost can't run from Core buck's 0.85 V. It needs at least 2.5 V and less than 5 V."
    )

  select(tab, "Media boost")
  expect input_range(tab) == ("2.5", "5.5")
  enter(tab, "Lowest input", each("0.85", ""))
  tab.click("Close")
  choose_supply(tab, "Media boost", "Core buck · 0.85 V")
  expect life(tab) == "36 h 35 min"
}

test "a regulator that's outside its range is a problem, and nothing can be moved onto it" {
  tab = open_tab("/")
  select(tab, "Camera LDO")
  expect input_range(tab) == ("1.6", "5.5")
  enter(tab, "Highest input", "4.5")
  problem = "Camera LDO can't run from Media boost's 5 V. It needs 2.9 to 4.5 V."
  expect tab.texts(css("#problems button")) == [problem]
  choose_supply(tab, "Proximity sensor", "Camera LDO · 2.8 V")
  expect tab.is_visible("Not moved. Camera LDO isn't working. {problem}")
  expect life(tab) == "36 h 28 min"
}

test "a regulator that feeds something can't be removed" {
  tab = open_small_phone()
  select(tab, "Buck")
  tab.press_in("Remove", "enter")
  expect toasts(tab)[0].starts_with("Buck still feeds something.")
  select(tab, "Chip")
  tab.click("Remove")
  select(tab, "Buck")
  tab.click("Remove")
  expect outline(tab) == "Battery .Boost ..Linear ...Sensor ...Camera .Radio"
}

test "the battery's ratings change its life" {
  tab = open_small_phone()
  select(tab, "Battery")
  expect tab.texts(css(".facts dd")) == ["14 d 5 h", "2 h 24 min"]
  enter(tab, "Capacity", "500")
  enter(tab, "Current limit", "1000")
  expect life(tab) == "24 h 56 min"
  expect tab.is_visible("It peaks at 414 mA in Photos, which is 41% of its limit.")
  enter(tab, "Voltage", "3")
  expect tab.texts(css("#balance dd"))[0] == "10.2 mW"
}

test "a new part is wired where it's asked for, and is ready to be named" {
  tab = open_small_phone()
  select(tab, "Boost")
  tab.click("Add a regulator here")
  expect tab.is_focused("Name")
  tab.click("Add a component here")
  enter(tab, "Name", "Compass")
  tab.click("Add a component")
  expect outline(tab)
    == "Battery .Boost ..Linear ...Sensor ...Camera ..Regulator 1 ...Compass .Buck ..Chip .Radio .Component 1"
  expect life(tab) == "49 h 52 min"
}

test "a phone that's full says so" {
  var full = small_phone()
  while full.regulators.size < max_regulators { full = edits.with_regulator(full, :battery) }

  tab = open_design(full.design())
  tab.click("Add a regulator")
  expect tab.is_visible("A phone can have at most 20 regulators.") and tab.is_disabled("Undo")
}
