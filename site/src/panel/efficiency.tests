import random
import test_tabs { BrowserTab, css, open_tab }
import ../hands { Hand, Spot, in_window, middle_of, on_target }
import ../pages { enter, life, open_core_buck, open_small_phone, select, show_activity }

with test_tabs

fn open_buck() -> BrowserTab {
  tab = open_small_phone()
  select(tab, "Buck")
  tab
}

fn conversion_loss(tab: BrowserTab) -> Text { tab.texts(css(".facts dd"))[1] }

test "the chart's lines and its working point are where the figures put them" {
  // 1 mA is three of seven decades across. The buck converts at 50% there, and is 2 in 4.2 overall.
  tab = open_buck()
  expect tab.attribute(css("polyline.conversion"), "points")?.contains(" 157.4,79 ") == true
  expect tab.attribute(css("polyline.overall"), "points")?.contains(" 157.4,82.3 ") == true
  expect ["cx", "cy"].map(name => tab.attribute(css("circle.now"), name) else "")
    == ["157.4", "82.3"]
  expect ["cx", "cy"].map(name => tab.attribute(css(".handle"), name) else "") == ["157.4", "79"]
}

test "a point that's entered changes the loss at its own current" {
  tab = open_buck()
  tab.click("Add a point")
  enter(tab, "Point 2's current", "100")
  enter(tab, "Point 2's efficiency", "80")
  expect conversion_loss(tab) == "2.00 mW"
  show_activity(tab, "Photos")
  expect conversion_loss(tab) == "50.0 mW"
}

test "a curve keeps at least one point, and only one at each current" {
  tab = open_buck()
  expect tab.is_disabled("Remove point 1")
  tab.click("Add a point")
  enter(tab, "Point 2's current", "1")
  expect tab.is_visible("Not changed. The curve already has a point at that current.")
  tab.click("Remove point 1")
  expect tab.value("Point 1's current") == "0.01"
}

test "a double click removes one point, and not the next one too" {
  tab = open_tab("/")
  select(tab, "Core buck")
  tab.double_click("Remove point 2")
  expect tab.count(css(".points li")) == 5 and tab.value("Point 2's current") == "1"
}

test "dragging a point is one step to undo, and stops at 100%" {
  tab = open_buck()
  hand = Hand { tab }
  hand.press(on_target(css(".handle"), 5.0, 5.0))
  hand.slide(on_target(css("#chart"), 150.0, 40.0))
  hand.slide(on_target(css("#chart"), 150.0, 1.0))
  expect conversion_loss(tab) == "2.00 mW"
  hand.let_go()
  expect tab.value("Point 1's efficiency") == "100" and conversion_loss(tab) == "0 W"
  tab.click("Undo")
  expect tab.value("Point 1's efficiency") == "50" and tab.is_disabled("Undo")
}

// This has room for Core buck's chart without scrolling.
const tall_window = 1100

// The middle of a point, counting from 0.
fn handle(tab: BrowserTab, position: Size) -> Spot {
  middle_of(tab.bounding_boxes(css(".handle"))[position])
}

// How many pixels the 100% line is above the 0% line.
fn full_height(tab: BrowserTab) -> F64 {
  (top, bottom) = (css("#chart text", text: "100%"), css("#chart text", text: "0%"))
  tab.bounding_box(bottom).y - tab.bounding_box(top).y
}

test "a click on a point changes nothing, though the hand slips" {
  tab = open_core_buck(height: tall_window)
  Hand { tab }.stroke(handle(tab, 5).shifted(0.0, -4.0), [(1.0, 0.0)])
  expect tab.value("Point 6's efficiency") == "87"
  expect life(tab) == "36 h 28 min" and tab.is_disabled("Undo")

  enter(tab, "Point 5's efficiency", "86.25")
  Hand { tab }.stroke(handle(tab, 4), [(0.0, 2.0)])
  expect tab.value("Point 5's efficiency") == "86.25"
}

test "a point that's dragged by its edge moves as far as the pointer does" {
  tab = open_core_buck(height: tall_window)
  Hand { tab }.stroke(handle(tab, 5).shifted(0.0, -4.0), [(0.0, full_height(tab) / 10.0)])
  expect tab.value("Point 6's efficiency") == "77" and life(tab) == "35 h 7 min"
  tab.click("Undo")
  expect tab.value("Point 6's efficiency") == "87" and tab.is_disabled("Undo")
}

// A whole number of pixels, up to `most` either way.
fn draw_pixels(edit dice: random.Rng, most: Int) -> F64 { F64(dice.below(2 * most + 1) - most) }

test "a point stays put until a press strays over 3 pixels up or down, and then moves with it" {
  set_time_limit(180s)
  width = each(1366, 1600, 1000)
  tab = open_buck()
  tab.resize(width, 1600)
  scale = full_height(tab)

  // The strokes are drawn here, and not as parameters, so that they can share a tab.
  var dice = random.new(u64(width))
  for _ in 0..25 {
    own = 1000 + dice.below(9001)
    before = figures.decimal(own, 2)
    enter(tab, "Point 1's efficiency", before)

    // The hand slips twice, and may then sweep off the chart.
    var offsets = List<(F64, F64)>()
    for _ in 0..2 {
      offsets.push((draw_pixels(edit dice, 40), draw_pixels(edit dice, 4)))
    }

    if dice.below(3) == 0 { offsets.push((0.0, draw_pixels(edit dice, 100))) }
    middle = handle(tab, 0)
    grip = in_window(middle.x.round(), middle.y.round())
      .shifted(draw_pixels(edit dice, 3), draw_pixels(edit dice, 3))
    Hand { tab }.stroke(grip, offsets)

    after = tab.value("Point 1's efficiency")
    if offsets.all(offset => offset.1.abs() <= 3.0) {
      expect after == before
    } else {
      percent = F64(own) / 100.0 - 100.0 * offsets[offsets.size - 1].1 / scale
      whole = after.to_int() else panic("{after} isn't a whole percent")

      // The browser measures the chart to a 64th of a pixel, so a near tie may round either way.
      expect (F64(whole) - percent.clamp(10.0, 100.0)).abs() < 0.52
    }

    if after != before { tab.click("Undo") }
    expect tab.value("Point 1's efficiency") == before
    tab.click("Undo")
    expect tab.value("Point 1's efficiency") == "50" and tab.is_disabled("Undo")
  }
}

test "a point that's dragged straight after typing moves from the figure that was typed" {
  tab = open_core_buck(height: tall_window)
  tab.type("Point 6's efficiency", "60")
  Hand { tab }.stroke(handle(tab, 5), [(0.0, full_height(tab) / 10.0)])
  expect tab.value("Point 6's efficiency") == "50"
  tab.click("Undo")
  expect tab.value("Point 6's efficiency") == "60"

  tab.type("Point 6's current", "3000")
  Hand { tab }.stroke(handle(tab, 5), [(0.0, full_height(tab) / 10.0)])
  expect tab.value("Point 6's current") == "3000" and tab.value("Point 6's efficiency") == "50"
}

test "a second finger on the chart doesn't move the point that the first is resting on" {
  tab = open_buck()
  tab.finger_down(css("#chart"), 157.4, 79.0)
  tab.finger_down(css("#chart"), 250.0, 120.0, finger: 2)
  tab.finger_move(css("#chart"), 250.0, 30.0, finger: 2)
  tab.finger_up(finger: 2)
  tab.finger_up()
  expect tab.value("Point 1's efficiency") == "50" and tab.is_disabled("Undo")
}

test "a linear regulator has a chart, but no points" {
  tab = open_small_phone()
  select(tab, "Linear")
  expect tab.count(css("polyline")) == 2 and tab.count(css(".handle, .points")) == 0
}
