// Typing the ends of a component's voltage range, and of a regulator's input range.
import random
import test_tabs { BrowserTab, css, open_tab, wait }
import ../figures
import ../pages {
  choose_supply, enter, life, node, open_laptop, open_small_phone, saved_design, select, toasts,
}
import ../rules/samples { buck, sensor, small_design }
import ../rules/units { InputRange, Millivolts, VoltageRange }

with test_tabs

// `figure` is "voltage" or "input".
fn ends(tab: BrowserTab, figure: Str) -> (Text, Text) {
  (tab.value("Lowest {figure}"), tab.value("Highest {figure}"))
}

test "a typo in one end of a voltage range is turned down, and leaves the other end alone" {
  tab = open_tab("/")
  tab.click(node("Display"))
  enter(tab, "Highest voltage", "0.48")
  expect ends(tab, "voltage") == ("4.4", "4.8") and tab.is_disabled("Undo")
  expect toasts(tab) == [
    "Not changed. Highest voltage can't be below the Lowest voltage of 4.4 V. Change that first. ×",
  ]
  tab.click("Close")
  expect tab.texts(css("#suggestions b"))[0] == "Camera LDO → Battery"
  expect tab.texts(css("#suggestions .gain"))[0] == "+1 h 22 min"
}

test "a voltage range's ends may be equal, but not a millivolt crossed" {
  tab = open_tab("/")
  tab.click(node("Display"))
  enter(tab, "Lowest voltage", "4.801")
  expect ends(tab, "voltage") == ("4.4", "4.8") and tab.is_disabled("Undo")
  expect toasts(tab) == [
    "Not changed. Lowest voltage can't be above the Highest voltage of 4.8 V. Change that first. ×",
  ]
  enter(tab, "Lowest voltage", "4.8")
  expect ends(tab, "voltage") == ("4.8", "4.8") and tab.texts(css(".faulty b")) == ["Display"]
  expect tab.texts(css("#problems button"))
    == ["Display needs 4.8 V, and Display boost gives 4.6 V."]
}

test "neither end of a component's range can be blank" {
  tab = open_laptop()
  tab.click(node("Display"))
  field = each("Lowest voltage", "Highest voltage")
  enter(tab, field, "")
  expect ends(tab, "voltage") == ("4.4", "4.8") and tab.is_disabled("Undo")
  expect toasts(tab) == [
    "Not changed. {field} has to be a number from 0.3 to 12 V, with at most 3 digits after a point. ×",
  ]
}

test "an input range can't be crossed either, until its other end is blank" {
  tab = open_tab("/")
  select(tab, "GPS LDO")
  enter(tab, "Lowest input", "6")
  expect ends(tab, "input") == ("1.6", "5.5") and tab.is_disabled("Undo")
  expect toasts(tab)
    == ["Not changed. Lowest input can't be above the Highest input of 5.5 V. Change that first. ×"]
  enter(tab, "Highest input", "")
  enter(tab, "Lowest input", "6")
  expect ends(tab, "input") == ("6", "") and tab.texts(css(".faulty b")) == ["GPS LDO"]
}

// There are few of these, so that an entry often meets or crosses the other end. None is blank.
const entries: List<Millivolts?> = [none, 300, 1799, 1800, 1801, 3600, 3601, 12_000]

test "an entry changes just the end that was typed, or nothing if it would cross the other" {
  set_time_limit(120s)
  (box, figure) = each(("Sensor", "voltage"), ("Buck", "input"))
  var dice = random.new(1), expected = small_design()
  var range: (Millivolts?, Millivolts?) = if box == "Sensor" { (1800, 3600) } else { (none, none) }
  tab = open_small_phone()
  select(tab, box)
  for _ in 0..60 {
    (is_low, typed) = (dice.chance(0.5), entries[dice.below(entries.size)])
    if typed is none and box == "Sensor" { continue }
    (end, other_end) = if is_low { ("Lowest", "Highest") } else { ("Highest", "Lowest") }
    enter(tab, "{end} {figure}", typed.map(it => figures.decimal(it, 3)) else "")

    wanted = if is_low { (typed, range.1) } else { (range.0, typed) }
    if wanted is (some(low), some(high)) and low > high {
      other = figures.voltage(if is_low { high } else { low })
      [reason] = toasts(tab) else panic("there isn't just one message")
      expect reason.contains("the {other_end} {figure} of {other}. Change that first.")
      tab.click(css(".toast button"))
      wait(1s)
    } else {
      expect toasts(tab) == []
      range = wanted
    }

    if box == "Buck" {
      expected.regulators[buck].input = InputRange { low: range.0, high: range.1 }
    } else if range is (some(low), some(high)) {
      expected.components[sensor].range = VoltageRange { low, high }
    }

    expect saved_design(tab) == expected
  }
}

test "either end of an input range can be blank, and neither takes an impossible voltage" {
  tab = open_small_phone()
  tab.click("Add a regulator")
  expect ends(tab, "input") == ("", "")
  enter(tab, "Lowest input", "3")
  expect ends(tab, "input") == ("3", "")
  enter(tab, "Highest input", "4")
  expect ends(tab, "input") == ("3", "4")
  enter(tab, "Lowest input", "4")
  for text in ["0", "12.001", "lots"] { enter(tab, "Highest input", text) }

  expect ends(tab, "input") == ("4", "4") and toasts(tab)[0].contains("a number from 0.3 to 12 V")
  enter(tab, "Lowest input", " ")
  expect ends(tab, "input") == ("", "4")
  tab.click("Undo")
  tab.reload()
  select(tab, "Regulator 1")
  expect ends(tab, "input") == ("4", "4")
}

test "the example's boost can't be moved onto 0.85 V until its range allows that" {
  tab = open_tab("/")
  choose_supply(tab, "Media boost", "Core buck · 0.85 V")
  expect tab.is_disabled("Undo")
    and tab.is_visible(
      "Not moved. Media boost can't run from Core buck's 0.85 V. It needs at least 2.5 V and less than 5 V."
    )

  select(tab, "Media boost")
  expect ends(tab, "input") == ("2.5", "5.5")
  enter(tab, "Lowest input", each("0.85", ""))
  tab.click("Close")
  choose_supply(tab, "Media boost", "Core buck · 0.85 V")
  expect life(tab) == "36 h 35 min"
}

test "a regulator that's outside its range is a problem, and nothing can be moved onto it" {
  tab = open_tab("/")
  select(tab, "Camera LDO")
  expect ends(tab, "input") == ("1.6", "5.5")
  enter(tab, "Highest input", "4.5")
  problem = "Camera LDO can't run from Media boost's 5 V. It needs 2.9 to 4.5 V."
  expect tab.texts(css("#problems button")) == [problem]
  choose_supply(tab, "Proximity sensor", "Camera LDO · 2.8 V")
  expect tab.is_visible("Not moved. Camera LDO isn't working. {problem}")
  expect life(tab) == "36 h 28 min"
}
