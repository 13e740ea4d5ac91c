// Downloading a phone, opening a file and starting over.
import test_tabs { css, open_tab }
import ./example
import ./pages {
  choose, choose_supply, enter, life, open_laptop, open_small_phone, open_text, outline, pinned,
  select, toasts, toggle_pin,
}
import ./rules/units { InputRange }

with test_tabs

test "a downloaded phone opens in another browser, where it can be undone" {
  first = open_small_phone()
  first.click("Move Sensor to Buck")
  choose(first, "Download this phone")

  second = open_tab("/", browser: "other")
  open_text(second, first.downloads()[0].text())
  second.click("Replace")
  expect outline(second) == outline(first)
  expect second.texts(css("#since-baseline")) == ["+3 h 25 min on 49 h 52 min"]
  second.click("Undo")
  expect life(second) == "36 h 28 min"
}

test "pins and input ranges are in a download" {
  first = open_tab("/")
  for name in ["Motion sensor", "Camera", "GPS LDO"] { toggle_pin(first, name) }

  choose(first, "Download this phone")
  second = open_tab("/", browser: "other")
  choose(second, "Start from a bare battery")
  second.click("Replace")
  open_text(second, first.downloads()[0].text())
  second.click("Replace")
  expect pinned(second) == ["Camera", "Motion sensor", "GPS LDO"]
  select(second, "GPS LDO")
  expect second.value("Lowest input") == "1.6" and second.value("Highest input") == "5.5"
}

// The page wrote this before it had pins or input ranges.
const older_example: [u8] = embed "example_before_pins.json"

test "an older file opens with no pins or input ranges, and is otherwise the same phone" {
  var expected = example.phone().design()
  for edit regulator in expected.regulators { regulator.input = InputRange {} }

  expect json.decode<Project>(older_example).phone.design() == expected

  tab = open_small_phone()
  open_text(tab, older_example.utf8_lossy())
  tab.click("Replace")
  expect life(tab) == "36 h 28 min" and tab.count(css("#problems, .pin")) == 0
  choose_supply(tab, "Media boost", "Core buck · 0.85 V")
  expect life(tab) == "36 h 35 min"
}

// And it wrote this before it had off currents.
const leakless_example: [u8] = embed "example_before_leaks.json"

test "a phone from before leaks has none, and gets the same plan" {
  phone = json.decode<Project>(leakless_example).phone
  expect phone == example.phone() and phone.components.all(it => it.off_current == 0)

  tab = open_small_phone()
  if each(true, false) {
    open_text(tab, leakless_example.utf8_lossy())
    tab.click("Replace")
  } else {
    tab.store(:local, "project", leakless_example.utf8_lossy())
    tab.reload()
  }

  expect life(tab) == "36 h 28 min"
  tab.click("Plan")
  expect tab.texts(css("#plan-total .gain")) == ["+2 h 5 min"]
  expect tab.texts(css("#plan li:first-child .consequences span"))
    == ["Media boost can now sleep in everything but Video and Maps."]
  select(tab, "Storage")
  expect tab.value("Off current") == "0"
}

test "a file doesn't replace the saved phone until that's agreed to" {
  tab = open_small_phone()
  saved = tab.stored(:local, "project")
  open_text(tab, json.encode(Project(example.phone())))
  expect tab.stored(:local, "project") == saved
  tab.click("Cancel")
  tab.reload()
  expect life(tab) == "49 h 52 min"
}

test "a file that isn't a sound phone is refused, and changes nothing" {
  tab = open_small_phone()
  saved = tab.stored(:local, "project") else panic("nothing was saved")
  open_text(tab, saved.replace(`{"regulator":2}`, `{"regulator":7}`))
  expect toasts(tab)[0].contains("must be wired as one tree")
  open_text(tab, saved.replace(`"efficiency":5000`, `"efficiency":15000`))
  open_text(tab, "Dear battery life group")
  expect life(tab) == "49 h 52 min" and tab.is_disabled("Undo") and not tab.is_visible("Replace")
}

// The example's file, with other ends for the range of the part that has this name.
fn with_ends(name: Str, ends: Str) -> Text {
  text = json.encode(Project(example.phone()))
  (before, some(part)) = text.cut_text("\"name\":\"{name}\"") else panic("no such part")
  (fields, some(range)) = part.cut_text(`{"low":`) else panic("it has no range")
  (_, some(after)) = range.cut('}') else panic("its range has no end")
  "{before}\"name\":\"{name}\"{fields}{ends}{after}"
}

test "a file is refused if a range's ends cross, or a component's range lacks one" {
  (name, ends, field) = each(
    ("Display", `{"low":4400}`, `"phone.components[10].range.high"`),
    ("Display", `{"low":4801,"high":4800}`, `"phone.components[10].range"`),
    ("GPS LDO", `{"low":6000,"high":5500}`, `"phone.regulators[7].input"`),
  )

  tab = open_laptop()
  open_text(tab, with_ends(name, ends))
  [message] = toasts(tab) else panic("there isn't just one message")
  expect message.starts_with("That file wasn't opened. It isn't a phone from this page: {field}:")
  expect not tab.is_visible("Replace") and tab.is_disabled("Undo")
}

test "a file opens if a regulator's input range lacks an end, which is then blank" {
  tab = open_laptop()
  open_text(tab, with_ends("GPS LDO", `{"low":1600}`))
  tab.click("Replace")
  select(tab, "GPS LDO")
  expect tab.value("Lowest input") == "1.6" and tab.value("Highest input") == ""
}

test "a file's unknown fields are ignored" {
  tab = open_small_phone()
  text = json.encode(Project(example.phone()))
  open_text(tab, text.replace(`"name":"Graphics"`, `"name":"Graphics","offcurrent":4000`))
  tab.click("Replace")
  expect text.contains(`"name":"Graphics"`) and life(tab) == "36 h 28 min" and toasts(tab) == []
}

test "a phone can be built from a bare battery, once that's confirmed" {
  tab = open_tab("/")
  choose(tab, "Start from a bare battery")
  tab.click("Cancel")
  expect life(tab) == "36 h 28 min"
  choose(tab, "Start from a bare battery")
  tab.click("Replace")
  expect life(tab) == "Endless" and tab.has_text(css("#diagram"), "Nothing is wired")

  tab.click("Add a regulator")
  tab.click("Add a component here")
  tab.click(css("#panel .draw [type=checkbox]"))
  enter(tab, css("#panel .draw .input input"), "10")

  // 18 mW at 85% is 21.18 mW, and 30 µA of idle adds 0.12. The battery holds 15,400 mWh.
  expect tab.texts(css("#balance dd")) == ["21.3 mW", "18.0 mW", "3.18 mW", "116 µW"]
  expect life(tab) == "30 d 3 h"

  choose(tab, "Go back to the example")
  tab.click("Replace")
  expect life(tab) == "36 h 28 min"
}
