import test_tabs { css, wait }
import ../hands { Hand, in_window, middle_of, on_name, on_target }
import ../pages {
  box_of, is_in_view, life, node, open_design, open_laptop, open_small_phone, open_window, outline,
  scrolled, select, selected, toasts,
}
import ../rules/samples { boost, largest_design, leaking_design, radio }

with test_tabs

const as_built = "Battery .Boost ..Linear ...Sensor ...Camera .Buck ..Chip .Radio"

test "a drag shows the minutes gained and what can sleep, and the drop does just that" {
  tab = open_small_phone()
  hand = Hand { tab }
  hand.hold_over("Sensor", "Buck")
  expect tab.texts(css(".offer")) == ["Wrong voltage", "Can sleep", "Can sleep", "+3 h 25 min"]
  expect tab.texts(css(".ghost-card .gain")) == ["+3 h 25 min"]
  expect tab.texts(css(".ghost-card .consequences span"))
    == ["Boost can now sleep in Standby.", "Linear can now sleep in Standby."]
  expect life(tab) == "49 h 52 min"

  hand.let_go()
  expect life(tab) == "53 h 17 min"
  expect outline(tab) == "Battery .Boost ..Linear ...Camera .Buck ..Sensor ..Chip .Radio"
  expect tab.texts(css(".asleep b")) == ["Boost", "Linear"]
  expect tab.texts(css("#since-baseline")) == ["+3 h 25 min on 49 h 52 min"]
  expect toasts(tab)[0]
    .starts_with("Sensor is now on Buck: +3 h 25 min. Boost can now sleep in Standby.")
  expect tab.count(css(".offer, .ghost-card")) == 0 and tab.is_visible("Suggested moves")

  hand.hold_over("Sensor", "Linear")
  expect tab.texts(css(".ghost-card .gain")) == ["−3 h 25 min"]
  expect tab.texts(css(".ghost-card .consequences span"))
    == ["Boost has to wake in Standby.", "Linear has to wake in Standby."]
  tab.press("escape")
  hand.let_go()

  tab.click("Undo")
  expect outline(tab) == as_built
}

test "a drag that would end an endless life says what it comes down to" {
  var design = leaking_design()
  (design.components[radio].supply, design.components[radio].off_current) = (:regulator(boost), 1)
  tab = open_design(design)
  hand = Hand { tab }
  hand.hold_over("Radio", "Battery")
  expect tab.texts(css(".offer .gain, .ghost-card .gain")) == ["Down to 41,666 d 16 h"; 2]
  expect is_in_view(tab, css(".offer"), 800.0)
  hand.let_go()
  expect life(tab) == "41,666 d 16 h"
}

test "a drop at the wrong voltage or over a limit is refused, with the reason" {
  tab = open_small_phone()
  tab.drag(node("Sensor"), node("Boost"))
  expect tab.is_visible("Not moved. Sensor needs 1.8 to 3.6 V, and Boost gives 5 V.")
  tab.drag(node("Camera"), node("Buck"))
  expect tab.is_visible("Not moved. Buck would carry 300 mA in Photos, over its limit of 150 mA.")
  tab.drag(node("Boost"), node("Linear"))
  expect tab.is_visible("Not moved. Boost can't get its power from something that it feeds.")
  expect outline(tab) == as_built and tab.is_disabled("Undo")
}

test "a regulator can be dragged, and takes its components along" {
  tab = open_small_phone()
  tab.drag(node("Linear"), node("Battery"))
  expect outline(tab) == "Battery .Boost .Buck ..Chip .Linear ..Sensor ..Camera .Radio"
}

test "Escape, or a drop on nothing, leaves the wiring as it was" {
  tab = open_small_phone()
  hand = Hand { tab }
  hand.hold_over("Sensor", "Buck")
  tab.press("escape")
  hand.let_go()
  hand.hold_over("Sensor", "Buck")
  hand.slide(on_target(css("#life"), 5.0, 5.0))
  hand.let_go()
  expect outline(tab) == as_built and tab.count(css(".offer, .ghost-card, .toast")) == 0
}

test "a part that's dragged away and dropped back on its own box stays, with no message" {
  tab = open_window(1366, 577)
  hand = Hand { tab }
  hand.press(middle_of(box_of(tab, "Core buck")))
  hand.slide(middle_of(box_of(tab, "Wi-Fi")))
  hand.slide(middle_of(box_of(tab, "Core buck")))
  hand.let_go()
  wait(100ms)
  expect toasts(tab) == [] and tab.is_disabled("Undo") and tab.is_visible("Suggested moves")
}

test "a drag to the bottom of the window still scrolls to a supply that was out of sight" {
  tab = open_window(1366, 577)
  hand = Hand { tab }
  hand.press(middle_of(box_of(tab, "Motion sensor")))
  hand.slide(in_window(600.0, 570.0))
  wait(300ms)
  expect scrolled(tab) > 200.0
  hand.slide(in_window(600.0, 300.0))
  hand.slide(middle_of(box_of(tab, "Always-on LDO")))
  hand.let_go()
  expect outline(tab).contains(".Always-on LDO ..Motion sensor ..Clock")
}

test "a drop on the panel doesn't move a part to the supply that's behind it" {
  tab = open_small_phone()
  hand = Hand { tab }
  tab.resize(690, 800)
  tab.click(node("Sensor"))
  hand.hold_over("Sensor", "Buck")
  (box, panel) = (box_of(tab, "Buck"), tab.bounding_box(css("#panel")))
  expect box.overlaps(panel)
  hand.slide(on_target(css("#panel"), 5.0, box.y - panel.y + 5.0))
  hand.let_go()
  expect outline(tab) == as_built
}

test "only a supply that's on show can be aimed at, in each of the page's layouts" {
  set_time_limit(120s)

  // The chain is too long for any window, so it goes on behind the panel or past the diagram's
  // edge.
  var design = largest_design()
  design.components.clear()
  for index in 1..design.regulators.size { design.regulators[index].supply = :regulator(index - 1) }

  tab = open_design(design)
  hand = Hand { tab }
  tab.resize(each(1400, 1000, 690), 600)
  tab.click(node("Buck 0"))
  hand.hold_over("Buck 1", "Buck 0")
  expect tab.count(css(".offer.aimed")) == 1

  (panel, row) = (tab.bounding_box(css("#panel")), tab.bounding_box(node("Buck 1")))
  beside_row = on_target(css("#panel"), 5.0, max(row.y - panel.y, 0.0))
  for step in 0..6 {
    hand.slide(beside_row.shifted(50.0 * F64(step), 20.0 * F64(step)))
    expect tab.count(css(".offer.aimed")) == 0
  }
}

test "if Undo reorders the regulators during a drag, the part that's held is still the one moved" {
  tab = open_small_phone()
  hand = Hand { tab }
  tab.drag(node("Linear"), node("Battery"))
  wait(1s)
  hand.hold_over("Buck", "Battery")
  tab.press("ctrl+z")
  wait(1s)
  hand.slide(on_name("Boost"))
  hand.let_go()
  expect outline(tab) == "Battery .Boost ..Linear ...Sensor ...Camera ..Buck ...Chip .Radio"
}

test "if another tab removes the part that's held, letting go does nothing, and clicks still work" {
  (tab, other) = (open_laptop(), open_laptop())
  hand = Hand { tab }
  hand.hold_over("Motion sensor", "System buck")
  expect tab.texts(css(".ghost-card .gain")) == ["+1 h 6 min"] and tab.count(css(".offer")) == 10
  select(other, "Motion sensor")
  other.click("Remove")
  expect tab.count(css(".ghost-card, .offer")) == 0
  hand.let_go()
  wait(500ms)
  expect toasts(tab) == [] and selected(tab) == [] and life(tab) == "37 h 35 min"
  tab.click(node("Clock"))
  expect selected(tab) == ["Clock"]
}

test "on a phone, a finger lifts a part by resting on it, and a touch that's canceled moves nothing" {
  tab = open_small_phone()
  tab.resize(390, 900)
  hand = Hand { tab, is_finger: true }
  for is_canceled in [true, false] {
    expect outline(tab) == as_built
    hand.press(on_name("Sensor"))
    wait(500ms)
    hand.slide(on_name("Buck"))
    expect tab.texts(css(".ghost-card .gain")) == ["+3 h 25 min"]
    if is_canceled { tab.cancel_touch() } else { hand.let_go() }
  }

  expect life(tab) == "53 h 17 min"
}
