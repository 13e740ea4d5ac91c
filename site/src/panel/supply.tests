// A part's Supply list, and its pin.
import test_tabs { css, open_tab }
import ../hands { Hand }
import ../pages {
  choose_supply, enter, life, node, open_small_phone, outline, pinned, select, toasts, toggle_pin,
}

with test_tabs

test "a component can be moved from its list of supplies, which has the best first" {
  tab = open_small_phone()
  select(tab, "Sensor")
  tab.click(css("#supply"))
  expect tab.texts(css(".choice b"))
    == ["Buck · 2 V", "Linear · 2.5 V", "Battery · 4 V", "Boost · 5 V"]
  expect tab.texts(css(".choice .gain")) == ["+3 h 25 min"]
  tab.click(css(".choice b", text: "Boost · 5 V"))
  expect life(tab) == "49 h 52 min" and toasts(tab)[0].starts_with("Not moved.")
  tab.click(css("#supply"))
  tab.click(css(".choice b", text: "Buck · 2 V"))
  expect life(tab) == "53 h 17 min"
}

test "a regulator that's left with nothing is said to sleep all day, though it slept for some before" {
  tab = open_tab("/")
  tab.click(node("Display"))
  enter(tab, "Highest voltage", "5")
  tab.click(css("#supply"))
  tab.click(css(".choice b", text: "Media boost · 5 V"))
  expect toasts(tab)[0].contains("Display boost can now sleep all day.")
}

test "a pinned part is marked after a reload, isn't suggested, and can't be moved by hand" {
  tab = open_tab("/")
  for name in ["Motion sensor", "Camera"] { toggle_pin(tab, name) }

  tab.reload()
  expect pinned(tab) == ["Camera", "Motion sensor"]
  expect tab.texts(css("#suggestions b")) == [
    "Camera LDO → Battery",
    "GPS → Memory buck",
    "GPS LDO → System buck",
    "Speaker → Display boost",
    "Bluetooth → System buck",
  ]

  if each(true, false) {
    tab.drag(node("Motion sensor"), node("System buck"))
  } else {
    choose_supply(tab, "Motion sensor", "System buck · 1.8 V")
  }

  expect tab.is_visible("Not moved. Motion sensor is pinned to Camera LDO.")
  expect life(tab) == "36 h 28 min" and tab.is_disabled("Undo")
}

test "a pinned part that's picked up says so, and offers no gain" {
  tab = open_small_phone()
  toggle_pin(tab, "Sensor")
  Hand { tab }.pick_up("Sensor")
  expect tab.texts(css(".ghost-card")) == ["Sensor is pinned to Linear."]
  expect tab.texts(css(".offer"))
    == ["Part is pinned", "Part is pinned", "Wired here", "Part is pinned"]
}

test "a regulator's pin is one step to undo, and once it's taken out the regulator can move" {
  tab = open_small_phone()
  toggle_pin(tab, "Linear")
  tab.click("Undo")
  expect pinned(tab) == [] and tab.is_disabled("Undo")
  tab.click("Redo")
  choose_supply(tab, "Linear", "Battery · 4 V")
  expect tab.is_visible("Not moved. Linear is pinned to Boost.") and pinned(tab) == ["Linear"]
  toggle_pin(tab, "Linear")
  choose_supply(tab, "Linear", "Battery · 4 V")
  expect outline(tab) == "Battery .Boost .Buck ..Chip .Linear ..Sensor ..Camera .Radio"
}

test "a pinned part can be edited and removed" {
  tab = open_small_phone()
  toggle_pin(tab, "Chip")
  select(tab, "Chip")
  enter(tab, "Name", "Processor")
  expect pinned(tab) == ["Processor"] and tab.is_checked("Pinned to its supply")
  tab.click("Remove")
  expect outline(tab) == "Battery .Boost ..Linear ...Sensor ...Camera .Buck .Radio"
}
