import test_tabs { css }
import ../pages { open_small_phone, show_activity }

with test_tabs

test "the table has each awake component's charge, with the dearest first" {
  tab = open_small_phone()
  expect tab.texts(css("#charges tbody td")) == [
    "Sensor", "Linear", "100 µW", "400 µW", "5.00 mW", "5.50 mW", "55×", "47%",
    "Chip", "Buck", "2.00 mW", "2.00 mW", "200 µW", "4.20 mW", "2.1×", "36%",
    "Radio", "Battery", "2.00 mW", "0 W", "0 W", "2.00 mW", "1.0×", "17%",
  ]
}

test "it sorts by value and not by text, and a name opens its component" {
  tab = open_small_phone()
  show_activity(tab, "Photos")
  expect tab.texts(css("#charges td .link")) == ["Camera", "Chip", "Sensor"]
  tab.click(css("#charges th button", text: "Conversion"))
  expect tab.texts(css("#charges td .link")) == ["Sensor", "Chip", "Camera"]
  tab.click(css("#charges td .link", text: "Chip"))
  expect tab.value("Name") == "Chip"
}
