import test_tabs { css, open_tab }
import ../pages { enter, life, node, open_small_phone, select, show_activity, toasts }

with test_tabs

// The day's table has the same fields, so these are picked out of the panel.
const standby_current = css(`#panel [aria-label="Sensor's current in Standby"]`)
const standby_switch = css(`#panel [aria-label="Sensor is awake in Standby"]`)

test "selecting a component shows its receipt, and traces its wires to the battery" {
  tab = open_small_phone()
  tab.click(node("Chip"))
  expect tab.texts(css(".receipt .amount")) == ["2.00 mW", "2.20 mW", "4.20 mW"]
  expect tab.count(css(".wire.traced")) == 2
  tab.click(node("Camera"))
  expect tab.has_text(css("#panel"), "It's off") and tab.count(css(".wire.traced")) == 3
  tab.click("Close")
  expect tab.is_visible("Suggested moves")
}

test "a component can be moved from its list of supplies, which has the best first" {
  tab = open_small_phone()
  select(tab, "Sensor")
  tab.click(css("#supply"))
  expect tab.texts(css(".choice b"))
    == ["Buck · 2 V", "Linear · 2.5 V", "Battery · 4 V", "Boost · 5 V"]
  expect tab.texts(css(".choice .gain")) == ["+3 h 25 min"]
  tab.click(css(".choice b", text: "Boost · 5 V"))
  expect life(tab) == "49 h 52 min" and toasts(tab)[0].starts_with("Not moved.")
  tab.click(css("#supply"))
  tab.click(css(".choice b", text: "Buck · 2 V"))
  expect life(tab) == "53 h 17 min"
}

test "a regulator that's left with nothing is said to sleep all day, though it slept for some before" {
  tab = open_tab("/")
  tab.click(node("Display"))
  enter(tab, "Highest voltage", "5")
  tab.click(css("#supply"))
  tab.click(css(".choice b", text: "Media boost · 5 V"))
  expect toasts(tab)[0].contains("Display boost can now sleep all day.")
}

test "turning the sensor off on standby lets its regulators sleep, and it remembers its current" {
  tab = open_small_phone()
  select(tab, "Sensor")
  enter(tab, standby_current, "0.4")
  expect tab.texts(css(".receipt .amount")) == ["1.00 mW", "2.00 mW", "4.75 mW", "7.75 mW"]
  tab.click(standby_switch)
  expect tab.texts(css(".asleep b")) == ["Boost", "Linear"]
  show_activity(tab, "Photos")
  expect tab.count(css(".asleep")) == 0
  tab.click(standby_switch)
  expect tab.value(standby_current) == "0.4"
}

test "removing a component closes its panel, and Undo brings it back" {
  tab = open_small_phone()
  select(tab, "Radio")
  tab.click("Remove")
  expect tab.texts(css("#balance dd"))[0] == "9.70 mW" and tab.is_visible("Suggested moves")
  tab.click("Undo")
  expect life(tab) == "49 h 52 min"
}
