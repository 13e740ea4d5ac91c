// Adding parts, and removing them.
import test_tabs { css }
import ./pages {
  enter, life, node, open_design, open_laptop, open_small_phone, outline, select, selected, toasts,
}
import ./rules/edits
import ./rules/phone { max_regulators }
import ./rules/samples { small_phone }

with test_tabs

test "a new part is wired where it's asked for, and is ready to be named" {
  tab = open_small_phone()
  select(tab, "Boost")
  tab.click("Add a regulator here")
  expect tab.is_focused("Name")
  tab.click("Add a component here")
  enter(tab, "Name", "Compass")
  tab.click("Add a component")
  expect outline(tab)
    == "Battery .Boost ..Linear ...Sensor ...Camera ..Regulator 1 ...Compass .Buck ..Chip .Radio .Component 1"
  expect life(tab) == "49 h 52 min"
}

test "a phone that's full says so" {
  var full = small_phone()
  while full.regulators.size < max_regulators { full = edits.with_regulator(full, :battery) }

  tab = open_design(full.design())
  tab.click("Add a regulator")
  expect tab.is_visible("A phone can have at most 20 regulators.") and tab.is_disabled("Undo")
}

test "components can be added until there are 48" {
  set_time_limit(120s)
  tab = open_laptop()
  for _ in 0..34 { tab.press_in("Add a component", "enter") }

  expect tab.count(css(".node.component")) == 48 and toasts(tab) == []
  tab.press_in("Add a component", "enter")
  expect toasts(tab) == ["A phone can have at most 48 components. ×"]
  expect tab.count(css(".node.component")) == 48
}

test "removing a component closes its panel, and Undo brings it back" {
  tab = open_small_phone()
  select(tab, "Radio")
  tab.click("Remove")
  expect tab.texts(css("#balance dd"))[0] == "9.70 mW" and tab.is_visible("Suggested moves")
  tab.click("Undo")
  expect life(tab) == "49 h 52 min"
}

test "undoing a removal selects the part again, and Redo removes it again" {
  tab = open_laptop()
  tab.click(node("GPS"))
  tab.click("Remove")
  expect toasts(tab) == ["Removed GPS. Undo brings it back. ×"] and life(tab) == "37 h 1 min"
  tab.press("ctrl+z")
  expect life(tab) == "36 h 28 min" and selected(tab) == ["GPS"] and tab.value("Name") == "GPS"
  tab.press("ctrl+shift+z")
  expect life(tab) == "37 h 1 min" and selected(tab) == [] and tab.count(node("GPS")) == 0
}

test "a regulator that feeds something can't be removed" {
  tab = open_small_phone()
  select(tab, "Buck")
  tab.press_in("Remove", "enter")
  expect toasts(tab)[0].starts_with("Buck still feeds something.")
  select(tab, "Chip")
  tab.click("Remove")
  select(tab, "Buck")
  tab.click("Remove")
  expect outline(tab) == "Battery .Boost ..Linear ...Sensor ...Camera .Radio"
}
