// Typing the ends of a component's voltage range, and of a regulator's input range.
import random
import test_tabs { BrowserTab, css, open_tab, wait }
import ./figures
import ./pages { enter, node, open_small_phone, saved_design, select, toasts }
import ./rules/samples { buck, sensor, small_design }
import ./rules/units { InputRange, Millivolts, VoltageRange }

with test_tabs

// `figure` is "voltage" or "input".
fn ends(tab: BrowserTab, figure: Str) -> (Text, Text) {
  (tab.value("Lowest {figure}"), tab.value("Highest {figure}"))
}

test "a typo in one end of a voltage range is turned down, and leaves the other end alone" {
  tab = open_tab("/")
  tab.click(node("Display"))
  enter(tab, "Highest voltage", "0.48")
  expect ends(tab, "voltage") == ("4.4", "4.8") and tab.is_disabled("Undo")
  expect toasts(tab) == [
    "Not changed. Highest voltage can't be below the Lowest voltage of 4.4 V. Change that first. ×",
  ]
  tab.click("Close")
  expect tab.texts(css("#suggestions b"))[0] == "Camera LDO → Battery"
  expect tab.texts(css("#suggestions .gain"))[0] == "+1 h 22 min"
}

test "a voltage range's ends may be equal, but not a millivolt crossed" {
  tab = open_tab("/")
  tab.click(node("Display"))
  enter(tab, "Lowest voltage", "4.801")
  expect ends(tab, "voltage") == ("4.4", "4.8") and tab.is_disabled("Undo")
  expect toasts(tab) == [
    "Not changed. Lowest voltage can't be above the Highest voltage of 4.8 V. Change that first. ×",
  ]
  enter(tab, "Lowest voltage", "4.8")
  expect ends(tab, "voltage") == ("4.8", "4.8") and tab.texts(css(".faulty b")) == ["Display"]
  expect tab.texts(css("#problems button"))
    == ["Display needs 4.8 V, and Display boost gives 4.6 V."]
}

test "an input range can't be crossed either, until its other end is blank" {
  tab = open_tab("/")
  select(tab, "GPS LDO")
  enter(tab, "Lowest input", "6")
  expect ends(tab, "input") == ("1.6", "5.5") and tab.is_disabled("Undo")
  expect toasts(tab)
    == ["Not changed. Lowest input can't be above the Highest input of 5.5 V. Change that first. ×"]
  enter(tab, "Highest input", "")
  enter(tab, "Lowest input", "6")
  expect ends(tab, "input") == ("6", "") and tab.texts(css(".faulty b")) == ["GPS LDO"]
}

// There are few of these, so that an entry often meets or crosses the other end. None is blank.
const entries: List<Millivolts?> = [none, 300, 1799, 1800, 1801, 3600, 3601, 12_000]

test "an entry changes just the end that was typed, or nothing if it would cross the other" {
  set_time_limit(120s)
  (box, figure) = each(("Sensor", "voltage"), ("Buck", "input"))
  var dice = random.new(1), expected = small_design()
  var range: (Millivolts?, Millivolts?) = if box == "Sensor" { (1800, 3600) } else { (none, none) }
  tab = open_small_phone()
  select(tab, box)
  for _ in 0..60 {
    (is_low, typed) = (dice.chance(0.5), entries[dice.below(entries.size)])
    if typed is none and box == "Sensor" { continue }
    (end, other_end) = if is_low { ("Lowest", "Highest") } else { ("Highest", "Lowest") }
    enter(tab, "{end} {figure}", typed.map(it => figures.decimal(it, 3)) else "")

    wanted = if is_low { (typed, range.1) } else { (range.0, typed) }
    if wanted is (some(low), some(high)) and low > high {
      other = figures.voltage(if is_low { high } else { low })
      [reason] = toasts(tab) else panic("there isn't just one message")
      expect reason.contains("the {other_end} {figure} of {other}. Change that first.")
      tab.click(css(".toast button"))
      wait(1s)
    } else {
      expect toasts(tab) == []
      range = wanted
    }

    if box == "Buck" {
      expected.regulators[buck].input = InputRange { low: range.0, high: range.1 }
    } else if range is (some(low), some(high)) {
      expected.components[sensor].range = VoltageRange { low, high }
    }

    expect saved_design(tab) == expected
  }
}
