// What the page shows of a component that leaks while it's off.
import test_tabs { BrowserTab, css, open_tab }
import ./pages {
  choose, enter, life, node, open_design, open_small_phone, open_text, select, show_activity,
  toasts,
}
import ./rules/parts { Component }
import ./rules/samples { buck, camera, chip, leaking_design, sensor, small_design }

with test_tabs

// It leaves the component selected.
fn set_leak(tab: BrowserTab, name: Str, microamps: Int) {
  tab.click(node(name))
  enter(tab, "Off current", "{microamps}")
}

// The words in a component's box, after its name.
fn box(tab: BrowserTab, name: Str) -> Text {
  at = tab.texts(css(".box b")).find(name) else panic("there's no such box")
  tab.texts(css(".box:nth-of-type({at + 1}) :is(.leaking, .cost)")).join(" ")
}

fn receipt(tab: BrowserTab) -> List<Text> { tab.texts(css(".receipt .amount")) }

fn state(tab: BrowserTab) -> List<Text> { tab.texts(css("#state")) }

test "a leaking component looks off, and pays its share like one that's awake" {
  tab = open_tab("/")
  expect box(tab, "Graphics") == "off" and box(tab, "Processor") == "3.71 mW"
  show_activity(tab, "Whole day")
  expect box(tab, "Graphics") == "42.3 mW"
  set_leak(tab, "Graphics", 4000)
  expect life(tab) == "36 h 11 min" and box(tab, "Graphics") == "46.0 mW"
  expect state(tab) == ["This includes anything that it leaks while it's off."]

  show_activity(tab, "Standby")
  expect tab.texts(css("#balance dd"))[..2] == ["37.5 mW", "19.4 mW"]
  expect box(tab, "Graphics") == "off 4.53 mW" and box(tab, "Processor") == "3.40 mW"
  expect tab.texts(css(".node.off b")).has("Graphics")
  expect tab.texts(css("#charges td .link")).has("Graphics")
  expect state(tab)
    == ["It's off, but it's leaking 4 mA while something else keeps Core buck awake."]
  expect receipt(tab) == ["3.40 mW", "1.13 mW", "4.53 mW"]

  // It's the processor alone that keeps their regulator awake.
  expect tab.count(css(".receipt em")) == 0
  tab.click(node("Processor"))
  expect tab.count(css(".receipt em")) == 1

  tab.click(node("Graphics"))
  show_activity(tab, "Browsing")
  expect box(tab, "Graphics") == "157 mW" and state(tab) == []
}

test "a leak takes over most of a sensor's tolls, but not the highest markup" {
  tab = open_tab("/")
  expect box(tab, "Motion sensor") == "13.9 mW"
  set_leak(tab, "Camera", 500)
  expect life(tab) == "36 h 9 min"
  expect box(tab, "Camera") == "off 17.2 mW" and box(tab, "Motion sensor") == "688 µW"
  tab.click("Close")
  expect tab.texts(css("#finding h2"))
    == ["Motion sensor uses 56.0 µW, and costs the battery 688 µW."]
}

test "a leak on the battery is all load" {
  tab = open_tab("/")
  tab.click("Modem is awake in Standby")
  set_leak(tab, "Modem", 600)
  expect life(tab) == "36 h 51 min" and box(tab, "Modem") == "off 2.31 mW"
  expect state(tab) == ["It's off, but it's leaking 600 µA."]
  expect receipt(tab) == ["2.31 mW", "2.31 mW"]
}

test "a component on a sleeping regulator leaks nothing, and its panel says why" {
  tab = open_tab("/")
  set_leak(tab, "Display", 10_000_000)
  expect box(tab, "Display") == "off" and receipt(tab) == []
  expect state(tab)
    == ["It's off, and costs nothing, since Display boost is asleep and gives it no voltage."]
  expect tab.texts(css(".asleep b")).has("Display boost")
  expect not tab.texts(css("#charges td .link")).has("Display")
  expect life(tab) == "36 h 28 min" and tab.count(css("#problems")) == 0
}

test "one that's off all day is off in the whole day's diagram, with its average leak" {
  // It leaks 0.4 mW for the one hour that the sensor is awake.
  var design = small_design()
  design.components[sensor].draws[0].is_awake = false
  design.components[camera].draws[1].is_awake = false
  tab = open_design(design)
  set_leak(tab, "Camera", 160)
  show_activity(tab, "Whole day")
  expect box(tab, "Camera") == "off 217 µW"
  expect receipt(tab) == ["16.7 µW", "50.0 µW", "150 µW", "217 µW"]
}

test "a leak that takes a supply over its limit is flagged" {
  tab = open_small_phone()
  set_leak(tab, "Camera", 299_960)
  expect tab.count(css("#problems")) == 0
  enter(tab, "Off current", "299961")
  expect tab.texts(css("#problems button"))
    == ["Linear carries 300.001 mA in Standby, over its limit of 300 mA."]
}

test "if a leak pays for all that's lost, the finding doesn't say that nothing is" {
  // The chip's share of the buck's 4 µW rounds down to nothing.
  var design = small_design()
  design.components[sensor].draws[0].is_awake = false
  design.components[chip].draws[0].current = 1
  design.components.push(Component {
    ..design.components[camera],
    id: 20,
    supply: :regulator(buck),
    off_current: 9000,
  })

  (design.regulators[buck].idle, design.regulators[buck].curve.points[0].efficiency) = (1, 10_000)
  expect open_design(design).texts(css("#finding .hint"))
    == ["No component that's awake is paying for a regulator."]
}

test "a new component has no off current" {
  tab = open_small_phone()
  tab.click("Add a component")
  expect tab.value("Off current") == "0"
}

test "an off current is checked, undone, saved and downloaded like any figure" {
  first = open_tab("/")
  select(first, "Storage")
  for text in ["0.5", "-1", "10000001", ""] {
    enter(first, "Off current", text)
    expect first.value("Off current") == "0" and first.is_disabled("Undo")
    expect toasts(first).last()
      == "Not changed. Off current has to be a whole number from 0 to 10000000 µA. ×"
  }

  enter(first, "Off current", "1000")
  expect life(first) == "36 h 20 min"
  first.click("Undo")
  expect life(first) == "36 h 28 min"
  first.click("Redo")
  expect life(first) == "36 h 20 min"
  first.reload()
  choose(first, "Download this phone")

  second = open_tab("/", browser: "other")
  open_text(second, first.downloads()[0].text())
  second.click("Replace")
  for tab in [first, second] {
    select(tab, "Storage")
    expect tab.value("Off current") == "1000" and life(tab) == "36 h 20 min"
  }
}

// What the selected part's Supply list says of a move. It leaves the list open.
fn offer(tab: BrowserTab, supply: Str) -> Text {
  tab.click(css("#supply"))
  at = tab.texts(css(".choice b")).find(supply) else panic("there's no such supply")
  tab.texts(css(".choice > :nth-child(2)"))[at]
}

test "a move's gain counts its leak" {
  tab = open_tab("/")
  tab.click("Bluetooth is awake in Standby")
  tab.click(node("Bluetooth"))
  expect offer(tab, "System buck · 1.8 V") == "+6 min"
  tab.press("escape")
  enter(tab, "Off current", "1000")
  expect life(tab) == "36 h 14 min" and box(tab, "Bluetooth") == "off 4.95 mW"
  expect offer(tab, "System buck · 1.8 V") == "+14 min"
  tab.click(css(".choice b", text: "System buck · 1.8 V"))
  expect life(tab) == "36 h 28 min" and box(tab, "Bluetooth") == "off 2.23 mW"
}

test "a leak may fill a supply to its limit, but can't be moved there if it's any more" {
  tab = open_tab("/")
  tab.click("Proximity sensor is awake in Music")
  set_leak(tab, "Proximity sensor", 4990)
  expect offer(tab, "Always-on LDO · 1.8 V") == "−4 min"
  tab.press("escape")
  enter(tab, "Off current", "4991")
  expect offer(tab, "Always-on LDO · 1.8 V") == "Over a limit"
  tab.click(css(".choice b", text: "Always-on LDO · 1.8 V"))
  expect tab.is_visible(
    "Not moved. Always-on LDO would carry 5.001 mA in Music, over its limit of 5 mA."
  )
}

test "a move or a plan that stops the only leak promises an endless life, and gives it" {
  tab = open_design(leaking_design())
  expect life(tab) == "83 d 8 h"
  expect tab.texts(css("#suggestions :is(b, .gain)")) == ["Radio → Boost", "Endless life"]
  tab.click("Plan")
  expect tab.texts(css("#plan-total > *")) == ["In all", "Endless life"]
  tab.click(each("Apply plan", "Move Radio to Boost"))
  expect life(tab) == "Endless" and toasts(tab)[0].contains(": Endless life.")

  tab.click(node("Radio"))
  expect offer(tab, "Battery · 4 V") == "Down to 83 d 8 h"
  tab.click(css(".choice b", text: "Battery · 4 V"))
  expect life(tab) == "83 d 8 h"
}
