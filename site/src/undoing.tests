// Undo and Redo, over many changes and in several tabs.
import test_tabs { BrowserTab, css, open_tab }
import ./pages { choose, enter, life }

with test_tabs

// A click on this needs no Chromium, where hundreds of steps would be slow.
const battery = css(".node.battery")

// The phone that's replaced has a life of 34 h 51 min.
fn replace_an_edited_phone() -> BrowserTab {
  tab = open_tab("/")
  enter(tab, "Processor's current in Standby", "30")
  choose(tab, "Start from a bare battery")
  tab.click("Replace")
  tab
}

test "a replaced phone comes back after as many edits as it takes to enter another" {
  set_time_limit(120s)
  tab = replace_an_edited_phone()
  tab.click(battery)
  for capacity in 4001..=4300 { enter(tab, "Capacity", "{capacity}") }
  for _ in 0..301 { tab.click("Undo") }

  expect life(tab) == "34 h 51 min"
  tab.click("Undo")
  expect life(tab) == "36 h 28 min" and tab.is_disabled("Undo")
}

test "another tab's edit is a step to undo and redo, and a replaced phone is still behind it" {
  first = replace_an_edited_phone()
  second = open_tab("/")
  second.click(battery)
  enter(second, "Capacity", "4100")
  for (button, capacity, minutes) in [
    ("Undo", "4,000 mAh", "Endless"),
    ("Undo", "4,200 mAh", "34 h 51 min"),
    ("Redo", "4,000 mAh", "Endless"),
    ("Redo", "4,100 mAh", "Endless"),
  ] {
    first.click(button)
    for tab in [first, second] { expect tab.is_visible(capacity) and life(tab) == minutes }
  }

  expect first.is_disabled("Redo")
}
