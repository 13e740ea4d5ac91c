import test_tabs { css, open_tab }
import ../pages {
  box_named, enter, life, node, open_small_phone, outline, select, show_activity, toasts,
}

with test_tabs

// The day's table has the same fields, so these are picked out of the panel.
const standby_current = css(`#panel [aria-label="Sensor's current in Standby"]`)
const standby_switch = css(`#panel [aria-label="Sensor is awake in Standby"]`)

test "selecting a component shows its receipt, and traces its wires to the battery" {
  tab = open_small_phone()
  tab.click(node("Chip"))
  expect tab.texts(css(".receipt .amount")) == ["2.00 mW", "2.20 mW", "4.20 mW"]
  expect tab.count(css(".wire.traced")) == 2
  tab.click(node("Camera"))
  expect tab.has_text(css("#panel"), "It's off") and tab.count(css(".wire.traced")) == 3
  tab.click("Close")
  expect tab.is_visible("Suggested moves")
}

test "a component can be moved from its list of supplies, which has the best first" {
  tab = open_small_phone()
  select(tab, "Sensor")
  tab.click(css("#supply"))
  expect tab.texts(css(".choice b"))
    == ["Buck · 2 V", "Linear · 2.5 V", "Battery · 4 V", "Boost · 5 V"]
  expect tab.texts(css(".choice .gain")) == ["+3 h 25 min"]
  tab.click(css(".choice b", text: "Boost · 5 V"))
  expect life(tab) == "49 h 52 min" and toasts(tab)[0].starts_with("Not moved.")
  tab.click(css("#supply"))
  tab.click(css(".choice b", text: "Buck · 2 V"))
  expect life(tab) == "53 h 17 min"
}

test "a regulator that's left with nothing is said to sleep all day, though it slept for some before" {
  tab = open_tab("/")
  tab.click(node("Display"))
  enter(tab, "Highest voltage", "5")
  tab.click(css("#supply"))
  tab.click(css(".choice b", text: "Media boost · 5 V"))
  expect toasts(tab)[0].contains("Display boost can now sleep all day.")
}

test "turning the sensor off on standby lets its regulators sleep, and it remembers its current" {
  tab = open_small_phone()
  select(tab, "Sensor")
  enter(tab, standby_current, "0.4")
  expect tab.texts(css(".receipt .amount")) == ["1.00 mW", "2.00 mW", "4.75 mW", "7.75 mW"]
  tab.click(standby_switch)
  expect tab.texts(css(".asleep b")) == ["Boost", "Linear"]
  show_activity(tab, "Photos")
  expect tab.count(css(".asleep")) == 0
  tab.click(standby_switch)
  expect tab.value(standby_current) == "0.4"
}

test "an entry that isn't a possible figure or name is turned down" {
  tab = open_small_phone()
  select(tab, "Sensor")
  for text in ["", "0", "-1", "lots", "10000.001", "0.0001", "1,5"] {
    enter(tab, standby_current, text)
    expect tab.value(standby_current) == "0.04"
  }

  expect toasts(tab)[0].contains("has to be a number from 0.001 to 10000 mA")
  for text in ["  ", "x".repeat(61)] { enter(tab, "Name", text) }

  expect tab.value("Name") == "Sensor" and tab.is_disabled("Undo")
}

test "a name has room for 60 bytes, and may be another part's too" {
  tab = open_small_phone()
  select(tab, "Sensor")
  for (letter, most) in [("x", 60), ("д", 30), ("電", 20)] {
    for count in [most, most + 1] { enter(tab, "Name", letter.repeat(count)) }

    expect tab.value("Name") == letter.repeat(most)
  }

  enter(tab, "Name", "Camera")
  expect outline(tab) == "Battery .Boost ..Linear ...Camera ...Camera .Buck ..Chip .Radio"
}

test "a name that's left half entered goes to its own component, and not to the next one chosen" {
  tab = open_small_phone()
  tab.click(node("Sensor"))
  tab.type("Name", " Gyro ")
  tab.click(node("Chip"))
  expect tab.value("Name") == "Chip"
  expect outline(tab) == "Battery .Boost ..Linear ...Gyro ...Camera .Buck ..Chip .Radio"
}

test "removing a component closes its panel, and Undo brings it back" {
  tab = open_small_phone()
  select(tab, "Radio")
  tab.click("Remove")
  expect tab.texts(css("#balance dd"))[0] == "9.70 mW" and tab.is_visible("Suggested moves")
  tab.click("Undo")
  expect life(tab) == "49 h 52 min"
}

test "the keyboard goes from a box to its panel, and back again" {
  tab = open_small_phone()
  select(tab, "Chip")
  tab.press("tab")
  expect tab.is_focused("Name")
  tab.press_in("Close", "enter")
  expect tab.is_focused(box_named("Chip"))
}
