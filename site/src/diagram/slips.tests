// Where a press on a part stops being a click, and becomes a drag.
import test_tabs { BoundingBox, BrowserTab, css, open_blank_tab, wait }
import ../pages { middle_of, move_to, outline, toasts }

with test_tabs

// A window as narrow as a phone's has a touch screen.
fn open_window(width: Int, height: Int) -> BrowserTab {
  tab = open_blank_tab()
  if width < 700 { tab.add_touch_screen() }
  tab.visit("/")
  tab.resize(width, height)
  wait(1s)
  tab
}

fn button(name: Str) -> Text { css(".node", showing: name) }

fn box_of(tab: BrowserTab, name: Str) -> BoundingBox { tab.bounding_box(button(name)) }

fn scrolled(tab: BrowserTab) -> F64 { -tab.bounding_box(css("body")).y }

// Scrolls until the middle of a box is `y` from the top of the window.
fn bring(tab: BrowserTab, name: Str, y: F64) {
  tab.scroll_by(css("#life"), 0.0, middle_of(box_of(tab, name)).1 - y)
  wait(1s)
  expect (middle_of(box_of(tab, name)).1 - y).abs() < 1.0
}

fn expect_just_selected(tab: BrowserTab, name: Str) {
  expect toasts(tab) == [] and tab.is_disabled("Undo")
  expect tab.texts(css(".node[aria-pressed=true] b")) == [name]
}

// `grip` is how far below the middle of the box it's pressed.
table Slip     | height: Int | part: Str    | grip: F64 | down: F64 {
  near_bottom  | 577         | "Radio buck" | 0.0       | 6.0
  out_of_box   | 600         | "Radio buck" | 21.0      | 6.0
  near_top     | 768         | "GPS LDO"    | 0.0       | -6.0
  in_the_clear | 768         | "Radio buck" | 0.0       | 6.0
}

test "a click that slips 6 pixels selects its part, and scrolls and moves nothing" {
  set_time_limit(120s)
  slip = each(Slip.near_bottom, Slip.out_of_box, Slip.near_top, Slip.in_the_clear)
  tab = open_window(1366, slip.height)
  if slip == :near_top { bring(tab, slip.part, 30.0) }
  (x, y) = middle_of(box_of(tab, slip.part))
  before = scrolled(tab)
  move_to(tab, x, y + slip.grip)
  tab.pointer_down()
  move_to(tab, x, y + slip.grip + slip.down)
  wait(each(100ms, 1s))
  tab.pointer_up()
  wait(100ms)
  expect scrolled(tab) == before
  expect_just_selected(tab, slip.part)
}

test "a finger that rests near the bottom and moves 2 pixels selects its part" {
  tab = open_window(390, 800)
  name = "Proximity sensor"
  (before, grip) = (scrolled(tab), 775.0 - box_of(tab, name).y)
  tab.finger_down(button(name), 100.0, grip)
  wait(1s)
  tab.finger_move(button(name), 100.0, grip + 2.0)
  wait(1s)
  tab.finger_up()
  wait(1s)
  expect scrolled(tab) == before
  expect_just_selected(tab, name)
}

fn point_at_middle(tab: BrowserTab, name: Str) {
  (x, y) = middle_of(box_of(tab, name))
  move_to(tab, x, y)
}

test "a drag to the bottom of the window still scrolls to a supply that was out of sight" {
  tab = open_window(1366, 577)
  point_at_middle(tab, "Motion sensor")
  tab.pointer_down()
  move_to(tab, 600.0, 570.0)
  wait(300ms)
  expect scrolled(tab) > 200.0
  move_to(tab, 600.0, 300.0)
  point_at_middle(tab, "Always-on LDO")
  tab.pointer_up()
  expect outline(tab).contains(".Always-on LDO ..Motion sensor ..Clock")
}

test "a part that's dragged away and dropped back on its own box stays, with no message" {
  tab = open_window(1366, 577)
  point_at_middle(tab, "Core buck")
  tab.pointer_down()
  point_at_middle(tab, "Wi-Fi")
  point_at_middle(tab, "Core buck")
  tab.pointer_up()
  wait(100ms)
  expect toasts(tab) == [] and tab.is_disabled("Undo") and tab.is_visible("Suggested moves")
}
