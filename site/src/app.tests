// The page as a whole.
import test_tabs { css, open_tab }
import ./hands { Hand }
import ./pages { box_named, life, open_design, open_laptop, open_small_phone, select }
import ./rules/phone { Design }
import ./rules/samples { largest_design, small_design }

with test_tabs

test "the page opens on the example's standby" {
  tab = open_tab("/")
  expect life(tab) == "36 h 28 min"
  expect tab.texts(css(".asleep b")) == ["Display boost", "GPS LDO"]
}

test "the README's example runs as it's shown" {
  tab = open_laptop()
  expect tab.texts(css("#finding h2"))
    == ["Motion sensor uses 56.0 µW, and costs the battery 13.9 mW."]
  expect tab.texts(css(".receipt .label")) == ["Its own load", "Camera LDO", "Media boost"]
  expect tab.texts(css(".receipt .amount")) == ["56.0 µW", "1.79 mW", "12.0 mW", "13.9 mW"]
  expect tab.texts(css(".receipt em")) == ["Nothing else keeps it awake."; 2]

  hand = Hand { tab }
  hand.hold_over("Motion sensor", "System buck")
  expect tab.texts(css(".ghost-card :is(.gain, .consequences span)")) == [
    "+1 h 6 min",
    "Media boost can now sleep in Standby, Music and Browsing.",
    "Camera LDO can now sleep in everything but Photos.",
  ]

  hand.let_go()
  expect life(tab) == "37 h 34 min"
  expect tab.texts(css("#since-baseline")) == ["+1 h 6 min on 36 h 28 min"]
  expect tab.texts(css(".asleep b")) == ["Media boost", "Camera LDO", "Display boost", "GPS LDO"]
  expect tab.has_text(box_named("Motion sensor"), "63.7 µW")
  tab.press("ctrl+z")
  expect life(tab) == "36 h 28 min"
}

test "a phone with no components sleeps, and never runs down" {
  tab = open_design(Design { ..small_design(), components: [] })
  expect life(tab) == "Endless"
  expect tab.texts(css(".regulator .state")) == ["Asleep", "Asleep", "Asleep"]
  expect tab.texts(css("#balance dd")) == ["0 W", "0 W", "0 W", "0 W"]
}

test "a double click on anything that removes or moves is one change" {
  (box, button) = each(
    ("Core buck", "Remove point 1"),
    ("Core buck", "Remove Music"),
    ("Clock", "Remove"),
    ("", "Move Motion sensor to System buck"),
  )

  tab = open_tab("/")
  if box != "" { select(tab, box) }
  tab.double_click(button)
  tab.press("ctrl+z")
  expect tab.is_enabled("Redo") and tab.is_disabled("Undo")
}

test "the example fits a small laptop and a phone" {
  tab = open_tab("/")
  tab.resize(1280, 720)
  expect not tab.overflows_horizontally(css("#diagram"))
  expect not tab.overflows_horizontally(css("[role=tablist]"))
  tab.resize(360, 740)
  expect not tab.overflows_horizontally(css("html"))
  expect not tab.overflows_horizontally(css("#diagram"))
}

test "the largest phone is shown in full, and can be rewired" {
  tab = open_design(largest_design())
  expect tab.count(css(".node")) == 69 and tab.count(css("#schedule .draw")) == 480
  expect tab.is_disabled("Add an activity")

  // Only the two components that are already on the lowest voltage have nothing to gain.
  expect tab.count(css("#suggestions li")) == 6 and tab.is_visible("These are the best 6 of 46.")
  before = life(tab)
  tab.click(css("#suggestions li:first-child button"))
  expect life(tab) != before
}

test "nothing that's pressed or typed at random makes the page panic" {
  set_time_limit(120s)
  tab = open_small_phone()
  tab.run_random_steps(120)
}
