import test_tabs { css, open_tab }
import ../pages { life, open_design, open_small_phone, show_activity }
import ../rules/phone { Design }
import ../rules/samples { small_design }

with test_tabs

test "the finding explains the sensor's cost, line by line" {
  tab = open_small_phone()
  expect tab.texts(css("#finding h2")) == ["Sensor uses 100 µW, and costs the battery 5.50 mW."]
  expect tab.texts(css(".receipt .label")) == ["Its own load", "Linear", "Boost"]
  expect tab.texts(css(".receipt .amount")) == ["100 µW", "1.10 mW", "4.30 mW", "5.50 mW"]
  expect tab.has_text(css(".receipt"), "40.0 µA at 2.5 V")
  expect tab.has_text(css(".receipt"), "300 µW conversion + 4.00 mW idle")
  expect tab.count(css(".receipt em")) == 2

  show_activity(tab, "Photos")
  expect tab.is_visible("Highest markup in Photos") and tab.count(css(".receipt em")) == 0
}

test "a suggestion gains what it says, and the camera's is left out for its current" {
  tab = open_small_phone()
  expect tab.texts(css("#suggestions b")) == ["Linear → Battery", "Sensor → Buck"]

  // Without the boost, standby falls to 7.16 mW and photos to 1,201 mW, for 4,217 minutes.
  expect tab.texts(css("#suggestions .gain")) == ["+20 h 25 min", "+3 h 25 min"]
  tab.click("Move Sensor to Buck")
  expect life(tab) == "53 h 17 min"

  // Standby is then 6.36 mW and photos 1,201 mW, for 4,275 minutes.
  tab.click("Move Linear to Battery")
  expect life(tab) == "71 h 15 min" and tab.count(css("#suggestions li")) == 0
  expect tab.has_text(css("#suggestions"), "No single move")
}

test "the example's suggestions come best first, and a double click takes only one" {
  tab = open_tab("/")
  expect tab.texts(css("#suggestions b")) == [
    "Camera LDO → Battery", "Motion sensor → System buck", "GPS → Memory buck",
    "GPS LDO → System buck", "Speaker → Display boost", "Bluetooth → System buck",
  ]
  expect tab.texts(css("#suggestions .gain"))
    == ["+1 h 22 min", "+1 h 6 min", "+23 min", "+16 min", "+11 min", "+7 min"]
  tab.double_click("Move GPS to Memory buck")
  expect life(tab) == "36 h 51 min"
}

test "a phone with nothing awake has no finding" {
  tab = open_design(Design { ..small_design(), components: [] })
  expect tab.has_text(css("#finding"), "Nothing is lost")
}
