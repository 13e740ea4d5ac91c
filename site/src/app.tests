import test_tabs { css, open_tab }
import ./pages {
  bar, life, open_design, open_project, open_small_phone, outline, select, show_activity,
}
import ./project { Project }
import ./rules/phone { Design }
import ./rules/samples { largest_design, small_design, small_phone }

with test_tabs

test "the page opens on the example's standby" {
  tab = open_tab("/")
  expect life(tab) == "36 h 28 min"
  expect tab.texts(css(".asleep b")) == ["Display boost", "GPS LDO"]
}

test "the diagram shows the wiring, and what everything costs on standby" {
  tab = open_small_phone()
  expect life(tab) == "49 h 52 min"
  expect outline(tab) == "Battery .Boost ..Linear ...Sensor ...Camera .Buck ..Chip .Radio"
  expect tab.texts(css("#balance dd")) == ["11.7 mW", "4.10 mW", "2.40 mW", "5.20 mW"]
  expect tab.texts(css(".regulator .state")) == ["Loses 4.30 mW", "Loses 1.10 mW", "Loses 2.20 mW"]
  expect tab.texts(css(".component .cost")) == ["5.50 mW", "off", "4.20 mW", "2.00 mW"]
  expect tab.texts(css(".component .markup")) == ["55×", "2.1×", "1.0×"]
  expect tab.texts(css(".battery strong")) == ["52%"]
  expect tab.count(css(".wire")) == 7 and tab.count(css(".wire.live")) == 6
}

test "a bar is split into load, conversion and idle, on the scale of what it's compared with" {
  tab = open_small_phone()

  // The chip is beside the dearest component, the boost beside its own input, and the sensor's toll
  // for the boost beside the sensor's cost.
  expect bar(tab, ".box:nth-of-type(7)") == ["36.36%", "36.36%", "3.64%"]
  expect bar(tab, ".box:nth-of-type(2)") == ["21.82%", "5.45%", "72.73%"]
  expect bar(tab, ".receipt li:nth-child(3)") == ["0%", "5.45%", "72.73%"]
  expect bar(tab, ".balance") == ["35.04%", "20.51%", "44.44%"]
  expect tab.attribute(css(".node.battery"), "style") == "--charge: 51.89%;"
}

test "the wires from the battery are as thick as their power" {
  // They carry 5.5, 4.2 and 2 of its 11.7 mW.
  tab = open_small_phone()
  widths = [1, 2, 3].map(nth => {
    tab.attribute(css(".wire:nth-child({nth}) path:first-child"), "stroke-width") else ""
  })

  expect widths == ["13.8", "12.3", "8.9"]
}

test "each activity has its own figures, and the whole day has their average" {
  tab = open_small_phone()
  expect tab.texts(css("[role=tab] small"))
    == ["23 h", "14% of energy", "1 h", "86% of energy", "24 h", "on average"]
  show_activity(tab, "Photos")
  expect tab.texts(css("#balance dd")) == ["1.66 W", "700 mW", "950 mW", "5.20 mW"]
  expect tab.texts(css(".component .cost")) == ["251 µW", "1.25 W", "400 mW", "off"]
  show_activity(tab, "Whole day")
  expect tab.texts(css("#balance dd")) == ["80.2 mW", "33.1 mW", "41.9 mW", "5.20 mW"]
}

test "a phone with no components sleeps, and never runs down" {
  tab = open_design(Design { ..small_design(), components: [] })
  expect life(tab) == "Endless"
  expect tab.texts(css(".regulator .state")) == ["Asleep", "Asleep", "Asleep"]
  expect tab.texts(css("#balance dd")) == ["0 W", "0 W", "0 W", "0 W"]
}

test "the life is compared with a baseline, which can be moved, undone and redone" {
  tab = open_project(Project { phone: small_phone(), baseline: 3000 })
  expect tab.texts(css("#since-baseline")) == ["−8 min on 50 h"] and tab.is_disabled("Undo")
  tab.click("Compare from here")
  expect tab.count(css("#since-baseline")) == 0
  tab.press("ctrl+z")
  expect tab.count(css("#since-baseline")) == 1
  tab.click("Redo")
  tab.reload()
  expect life(tab) == "49 h 52 min" and tab.count(css("#since-baseline")) == 0
}

test "a double click on anything that removes or moves is one change" {
  (box, button) = each(
    ("Core buck", "Remove point 1"),
    ("Core buck", "Remove Music"),
    ("Clock", "Remove"),
    ("", "Move Motion sensor to System buck"),
  )

  tab = open_tab("/")
  if box != "" { select(tab, box) }
  tab.double_click(button)
  tab.press("ctrl+z")
  expect tab.is_enabled("Redo") and tab.is_disabled("Undo")
}

test "the example fits a small laptop and a phone" {
  tab = open_tab("/")
  tab.resize(1280, 720)
  expect not tab.overflows_horizontally(css("#diagram"))
  expect not tab.overflows_horizontally(css("[role=tablist]"))
  tab.resize(360, 740)
  expect not tab.overflows_horizontally(css("html"))
  expect not tab.overflows_horizontally(css("#diagram"))
}

test "the largest phone is shown in full, and can be rewired" {
  tab = open_design(largest_design())
  expect tab.count(css(".node")) == 69 and tab.count(css("#schedule .draw")) == 480
  expect tab.is_disabled("Add an activity")

  // Only the two components that are already on the lowest voltage have nothing to gain.
  expect tab.count(css("#suggestions li")) == 6 and tab.is_visible("These are the best 6 of 46.")
  before = life(tab)
  tab.click(css("#suggestions li:first-child button"))
  expect life(tab) != before
}

test "nothing that's pressed or typed at random makes the page panic" {
  set_time_limit(120s)
  tab = open_small_phone()
  tab.run_random_steps(120)
}
