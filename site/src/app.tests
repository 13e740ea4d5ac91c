// The page as a whole.
import test_tabs { css, open_tab }
import ./pages { life, open_design, open_small_phone, select }
import ./rules/phone { Design }
import ./rules/samples { largest_design, small_design }

with test_tabs

test "the page opens on the example's standby" {
  tab = open_tab("/")
  expect life(tab) == "36 h 28 min"
  expect tab.texts(css(".asleep b")) == ["Display boost", "GPS LDO"]
}

test "a phone with no components sleeps, and never runs down" {
  tab = open_design(Design { ..small_design(), components: [] })
  expect life(tab) == "Endless"
  expect tab.texts(css(".regulator .state")) == ["Asleep", "Asleep", "Asleep"]
  expect tab.texts(css("#balance dd")) == ["0 W", "0 W", "0 W", "0 W"]
}

test "a double click on anything that removes or moves is one change" {
  (box, button) = each(
    ("Core buck", "Remove point 1"),
    ("Core buck", "Remove Music"),
    ("Clock", "Remove"),
    ("", "Move Motion sensor to System buck"),
  )

  tab = open_tab("/")
  if box != "" { select(tab, box) }
  tab.double_click(button)
  tab.press("ctrl+z")
  expect tab.is_enabled("Redo") and tab.is_disabled("Undo")
}

test "the example fits a small laptop and a phone" {
  tab = open_tab("/")
  tab.resize(1280, 720)
  expect not tab.overflows_horizontally(css("#diagram"))
  expect not tab.overflows_horizontally(css("[role=tablist]"))
  tab.resize(360, 740)
  expect not tab.overflows_horizontally(css("html"))
  expect not tab.overflows_horizontally(css("#diagram"))
}

test "the largest phone is shown in full, and can be rewired" {
  tab = open_design(largest_design())
  expect tab.count(css(".node")) == 69 and tab.count(css("#schedule .draw")) == 480
  expect tab.is_disabled("Add an activity")

  // Only the two components that are already on the lowest voltage have nothing to gain.
  expect tab.count(css("#suggestions li")) == 6 and tab.is_visible("These are the best 6 of 46.")
  before = life(tab)
  tab.click(css("#suggestions li:first-child button"))
  expect life(tab) != before
}

test "nothing that's pressed or typed at random makes the page panic" {
  set_time_limit(120s)
  tab = open_small_phone()
  tab.run_random_steps(120)
}
