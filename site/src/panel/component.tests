import test_tabs { css }
import ../pages { enter, node, open_small_phone, select, show_activity }

with test_tabs

// The day's table has the same fields, so these are picked out of the panel.
const standby_current = css(`#panel [aria-label="Sensor's current in Standby"]`)
const standby_switch = css(`#panel [aria-label="Sensor is awake in Standby"]`)

test "selecting a component shows its receipt, and traces its wires to the battery" {
  tab = open_small_phone()
  tab.click(node("Chip"))
  expect tab.texts(css(".receipt .amount")) == ["2.00 mW", "2.20 mW", "4.20 mW"]
  expect tab.count(css(".wire.traced")) == 2
  tab.click(node("Camera"))
  expect tab.has_text(css("#panel"), "It's off") and tab.count(css(".wire.traced")) == 3
  tab.click("Close")
  expect tab.is_visible("Suggested moves")
}

test "turning the sensor off on standby lets its regulators sleep, and it remembers its current" {
  tab = open_small_phone()
  select(tab, "Sensor")
  enter(tab, standby_current, "0.4")
  expect tab.texts(css(".receipt .amount")) == ["1.00 mW", "2.00 mW", "4.75 mW", "7.75 mW"]
  tab.click(standby_switch)
  expect tab.texts(css(".asleep b")) == ["Boost", "Linear"]
  show_activity(tab, "Photos")
  expect tab.count(css(".asleep")) == 0
  tab.click(standby_switch)
  expect tab.value(standby_current) == "0.4"
}
