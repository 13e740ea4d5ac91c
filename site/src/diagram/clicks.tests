// Selecting a part, and where a press on it stops being a click and becomes a drag.
import random
import test_tabs { BrowserTab, css, wait }
import ../hands { Hand, in_box, middle_of, on_name }
import ../pages {
  box_named, box_of, enter, node, open_core_buck, open_laptop, open_small_phone, open_window,
  outline, scrolled, select, selected, slow_click, toasts,
}

with test_tabs

// Scrolls until the middle of a box is `y` from the top of the window.
fn bring(tab: BrowserTab, name: Str, y: F64) {
  tab.scroll_by(css("#life"), 0.0, middle_of(box_of(tab, name)).y - y)
  wait(1s)
  expect (middle_of(box_of(tab, name)).y - y).abs() < 1.0
}

fn expect_just_selected(tab: BrowserTab, name: Str) {
  expect toasts(tab) == [] and tab.is_disabled("Undo")
  expect selected(tab) == [name]
}

test "a steady click selects a part, and another closes its panel" {
  tab = open_laptop()
  slow_click(tab, node("Clock"))
  wait(500ms)
  expect_just_selected(tab, "Clock")
  expect not tab.is_visible("Suggested moves")
  slow_click(tab, node("Clock"))
  wait(500ms)
  expect selected(tab) == [] and tab.is_visible("Suggested moves")
  expect toasts(tab) == [] and tab.is_disabled("Undo")
}

// `grip` is how far below the middle of the box it's pressed.
table Slip     | height: Int | part: Str    | grip: F64 | down: F64 {
  near_bottom  | 577         | "Radio buck" | 0.0       | 6.0
  out_of_box   | 600         | "Radio buck" | 21.0      | 6.0
  near_top     | 768         | "GPS LDO"    | 0.0       | -6.0
  in_the_clear | 768         | "Radio buck" | 0.0       | 6.0
}

test "a click that slips 6 pixels selects its part, and scrolls and moves nothing" {
  set_time_limit(120s)
  slip = each(Slip.near_bottom, Slip.out_of_box, Slip.near_top, Slip.in_the_clear)
  tab = open_window(1366, slip.height)
  if slip == :near_top { bring(tab, slip.part, 30.0) }
  (hand, before) = (Hand { tab }, scrolled(tab))
  start = middle_of(box_of(tab, slip.part)).shifted(0.0, slip.grip)
  hand.press(start)
  hand.slide(start.shifted(0.0, slip.down))
  wait(each(100ms, 1s))
  hand.let_go()
  wait(100ms)
  expect scrolled(tab) == before
  expect_just_selected(tab, slip.part)
}

test "Escape puts away a slip's card and tags, and letting go still selects its part" {
  tab = open_laptop()
  (hand, start) = (Hand { tab }, middle_of(box_of(tab, "Radio buck")))
  hand.press(start)
  hand.slide(start.shifted(10.0, 0.0))
  expect tab.texts(css(".ghost-card"))
    == ["Drop it on a supply of more than 3.3 V and at most 5.5 V."]
  expect tab.count(css(".offer")) == 9
  tab.press("escape")
  expect tab.count(css(".ghost-card, .offer")) == 0
  hand.let_go()
  wait(500ms)
  expect_just_selected(tab, "Radio buck")
}

test "a slip out of its box selects its part, even if the next press has begun" {
  tab = open_laptop()
  hand = Hand { tab }
  hand.stroke(in_box("Radio buck", 40.0, 42.0), [(0.0, 8.0)])
  hand.press(on_name("Clock"))
  wait(500ms)
  expect_just_selected(tab, "Radio buck")
  hand.let_go()
  wait(500ms)
  expect_just_selected(tab, "Clock")
}

test "a finger that rests near the bottom and moves 2 pixels selects its part" {
  tab = open_window(390, 800)
  name = "Proximity sensor"
  (hand, before) = (Hand { tab, is_finger: true }, scrolled(tab))
  start = in_box(name, 100.0, 775.0 - box_of(tab, name).y)
  hand.press(start)
  wait(500ms)
  hand.slide(start.shifted(0.0, 2.0))
  wait(1s)
  hand.let_go()
  wait(1s)
  expect scrolled(tab) == before
  expect_just_selected(tab, name)
}

// Each of these is beside a supply, on a phone if not in the diagram.
const low_parts = ["Motion sensor", "Radio buck", "Bluetooth", "Display boost", "GPS LDO", "Clock"]

test "a press that keeps to its box, or to 12 pixels, only selects, wherever it is in the window" {
  set_time_limit(120s)
  is_finger = each(false, true)
  var dice = random.new(u64(each(0..2)))
  tab = open_window(if is_finger { 390 } else { 1366 }, 450)
  hand = Hand { tab, is_finger }
  for _ in 0..12 {
    name = low_parts[dice.below(low_parts.size)]
    bring(tab, name, [30.0, 225.0, 420.0][dice.below(3)])
    (box, before) = (box_of(tab, name), scrolled(tab))
    start = in_box(name, 40.0, [2.0, box.height / 2.0, box.height - 2.0][dice.below(3)])
    hand.press(start)
    for _ in 0..dice.below(3) {
      if dice.chance(0.3) {
        hand.slide(in_box(name, 10.0 + dice.float() * (box.width - 20.0), box.height / 2.0))
      } else {
        (across, down) = [(0.0, 3.5), (2.0, 6.0), (-8.0, 8.0), (0.0, 12.0)][dice.below(4)]
        hand.slide(start.shifted(across, if dice.chance(0.5) { down } else { -down }))
      }

      wait(100ms)
      expect scrolled(tab) == before and tab.count(css(".offer.aimed")) == 0
    }

    hand.let_go()
    wait(500ms)
    expect scrolled(tab) == before
    expect_just_selected(tab, name)
    tab.click("Close")
    tab.scroll_by(css("h1"), 0.0, -2000.0)
  }
}

test "a press is a drag once it's out of its box and 13 pixels away, even if it comes back" {
  is_finger = each(false, true)
  tab = open_window(if is_finger { 390 } else { 1366 }, 450)
  (hand, name) = (Hand { tab, is_finger }, "Radio buck")
  bring(tab, name, 410.0)
  before = scrolled(tab)
  hand.press(in_box(name, 40.0, 40.0))
  hand.slide(in_box(name, 40.0, 53.0))
  wait(100ms)
  expect scrolled(tab) > before
  for _ in 0..2 {
    hand.slide(in_box(name, 100.0, 20.0))
    wait(100ms)
  }

  hand.let_go()
  wait(500ms)
  expect toasts(tab) == [] and tab.is_disabled("Undo")
}

test "a click that slips saves what was typed, and leaves its part selected even if it was" {
  set_time_limit(120s)
  (is_finger, first) = (each(false, true), each("Core buck", "Memory buck"))
  (x, y) = each((40.0, 50.0), (120.0, 30.0))
  tab = open_window(if is_finger { 690 } else { 1366 }, 1600)
  select(tab, first)
  tab.type("Name", "{first} 2")
  hand = Hand { tab, is_finger }
  hand.press(in_box("Memory buck", 40.0, 42.0))
  hand.slide(in_box("Memory buck", x, y))
  wait(100ms)
  hand.let_go()
  wait(500ms)
  expect outline(tab).contains("{first} 2") and toasts(tab) == []
  expect tab.value("Name").starts_with("Memory buck")
}

test "a press that slips inside its box isn't a drop on a supply that slid under it" {
  set_time_limit(120s)

  // Saving the Output raises the list of problems, or clears it.
  (saved, typed) = each(("0.85", "1.5"), ("1.5", "0.85"))
  tab = open_core_buck()
  if saved != "0.85" { enter(tab, "Output", saved) }
  tab.type("Output", typed)
  (hand, wiring) = (Hand { tab }, outline(tab))
  start = middle_of(box_of(tab, each("GPS LDO", "Always-on LDO")))
  hand.press(start)
  for slip in [8.0, 9.0] {
    hand.slide(start.shifted(slip, 0.0))
    wait(100ms)
  }

  hand.let_go()
  expect outline(tab) == wiring and toasts(tab) == []
}

test "a double click on Close doesn't select the part that was behind it" {
  tab = open_window(690, 1000)
  select(tab, "Core buck")
  close = tab.bounding_box("Close")
  tab.double_click("Close")
  wait(1s)
  expect tab.bounding_boxes(css(".movable .node")).any(box => box.overlaps(close))
  expect selected(tab) == []
}

test "the keyboard goes from a box to its panel, and back again" {
  tab = open_small_phone()
  select(tab, "Chip")
  tab.press("tab")
  expect tab.is_focused("Name")
  tab.press_in("Close", "enter")
  expect tab.is_focused(box_named("Chip"))
}
