import random
import test_tabs { BrowserTab, css, open_blank_tab, open_tab }
import ./example
import ./pages {
  choose, choose_supply, enter, life, open_small_phone, outline, pinned, toggle_pin, select, toasts,
}
import ./rules/units { InputRange }

with test_tabs

fn open_text(tab: BrowserTab, text: Str) {
  tab.add_file("phone.json", "application/json", text.bytes)
  tab.type(css("input[type=file]"), "phone.json")
}

test "a downloaded phone opens in another browser, where it can be undone" {
  first = open_small_phone()
  first.click("Move Sensor to Buck")
  choose(first, "Download this phone")

  second = open_tab("/", browser: "other")
  open_text(second, first.downloads()[0].text())
  second.click("Replace")
  expect outline(second) == outline(first)
  expect second.texts(css("#since-baseline")) == ["+3 h 25 min on 49 h 52 min"]
  second.click("Undo")
  expect life(second) == "36 h 28 min"
}

test "pins and input ranges are in a download" {
  first = open_tab("/")
  for name in ["Motion sensor", "Camera", "GPS LDO"] { toggle_pin(first, name) }

  choose(first, "Download this phone")
  second = open_tab("/", browser: "other")
  choose(second, "Start from a bare battery")
  second.click("Replace")
  open_text(second, first.downloads()[0].text())
  second.click("Replace")
  expect pinned(second) == ["Camera", "Motion sensor", "GPS LDO"]
  select(second, "GPS LDO")
  expect second.value("Lowest input") == "1.6" and second.value("Highest input") == "5.5"
}

// The page wrote this before it had pins or input ranges.
const older_example: [u8] = embed "example_before_pins.json"

test "an older file opens with no pins or input ranges, and is otherwise the same phone" {
  var expected = example.phone().design()
  for edit regulator in expected.regulators { regulator.input = InputRange {} }

  expect json.decode<Project>(older_example).phone.design() == expected

  tab = open_small_phone()
  open_text(tab, older_example.utf8_lossy())
  tab.click("Replace")
  expect life(tab) == "36 h 28 min" and tab.count(css("#problems, .pin")) == 0
  choose_supply(tab, "Media boost", "Core buck · 0.85 V")
  expect life(tab) == "36 h 35 min"
}

// And it wrote this before it had off currents.
const leakless_example: [u8] = embed "example_before_leaks.json"

test "a phone from before leaks has none, and gets the same plan" {
  phone = json.decode<Project>(leakless_example).phone
  expect phone == example.phone() and phone.components.all(it => it.off_current == 0)

  tab = open_small_phone()
  if each(true, false) {
    open_text(tab, leakless_example.utf8_lossy())
    tab.click("Replace")
  } else {
    tab.store(:local, "project", leakless_example.utf8_lossy())
    tab.reload()
  }

  expect life(tab) == "36 h 28 min"
  tab.click("Plan")
  expect tab.texts(css("#plan-total .gain")) == ["+2 h 5 min"]
  expect tab.texts(css("#plan li:first-child .consequences span"))
    == ["Media boost can now sleep in everything but Video and Maps."]
  select(tab, "Storage")
  expect tab.value("Off current") == "0"
}

test "an off current is checked, undone, saved and downloaded like any figure" {
  first = open_tab("/")
  select(first, "Storage")
  for text in ["0.5", "-1", "10000001", ""] {
    enter(first, "Off current", text)
    expect first.value("Off current") == "0" and first.is_disabled("Undo")
    expect toasts(first).last()
      == "Not changed. Off current has to be a whole number from 0 to 10000000 µA. ×"
  }

  enter(first, "Off current", "1000")
  expect life(first) == "36 h 20 min"
  first.click("Undo")
  expect life(first) == "36 h 28 min"
  first.click("Redo")
  expect life(first) == "36 h 20 min"
  first.reload()
  choose(first, "Download this phone")

  second = open_tab("/", browser: "other")
  open_text(second, first.downloads()[0].text())
  second.click("Replace")
  for tab in [first, second] {
    select(tab, "Storage")
    expect tab.value("Off current") == "1000" and life(tab) == "36 h 20 min"
  }
}

test "a file doesn't replace the saved phone until that's agreed to" {
  tab = open_small_phone()
  saved = tab.stored(:local, "project")
  open_text(tab, json.encode(Project(example.phone())))
  expect tab.stored(:local, "project") == saved
  tab.click("Cancel")
  tab.reload()
  expect life(tab) == "49 h 52 min"
}

test "a file that isn't a sound phone is refused, and changes nothing" {
  tab = open_small_phone()
  saved = tab.stored(:local, "project") else panic("nothing was saved")
  open_text(tab, saved.replace(`{"regulator":2}`, `{"regulator":7}`))
  expect toasts(tab)[0].contains("must be wired as one tree")
  open_text(tab, saved.replace(`"efficiency":5000`, `"efficiency":15000`))
  open_text(tab, "Dear battery life group")
  expect life(tab) == "49 h 52 min" and tab.is_disabled("Undo") and not tab.is_visible("Replace")
}

test "a file's unknown fields are ignored" {
  tab = open_small_phone()
  text = json.encode(Project(example.phone()))
  open_text(tab, text.replace(`"name":"Graphics"`, `"name":"Graphics","offcurrent":4000`))
  tab.click("Replace")
  expect text.contains(`"name":"Graphics"`) and life(tab) == "36 h 28 min" and toasts(tab) == []
}

test "a phone can be built from a bare battery, once that's confirmed" {
  tab = open_tab("/")
  choose(tab, "Start from a bare battery")
  tab.click("Cancel")
  expect life(tab) == "36 h 28 min"
  choose(tab, "Start from a bare battery")
  tab.click("Replace")
  expect life(tab) == "Endless" and tab.has_text(css("#diagram"), "Nothing is wired")

  tab.click("Add a regulator")
  tab.click("Add a component here")
  tab.click(css("#panel .draw [type=checkbox]"))
  enter(tab, css("#panel .draw .input input"), "10")

  // 18 mW at 85% is 21.18 mW, and 30 µA of idle adds 0.12. The battery holds 15,400 mWh.
  expect tab.texts(css("#balance dd")) == ["21.3 mW", "18.0 mW", "3.18 mW", "116 µW"]
  expect life(tab) == "30 d 3 h"

  choose(tab, "Go back to the example")
  tab.click("Replace")
  expect life(tab) == "36 h 28 min"
}

test "if the browser can't save, the work goes on and can still be undone" {
  tab = open_small_phone()
  tab.set_storage_full(true)
  tab.click("Move Sensor to Buck")
  expect life(tab) == "53 h 17 min"
  tab.click("Undo")
  expect life(tab) == "49 h 52 min"
}

test "the explanation opens and closes" {
  tab = open_tab("/")
  choose(tab, "How it's worked out")
  expect tab.is_visible("How the figures are worked out")
  expect tab.has_text(css("dialog"), "A download is the safe copy.")
  tab.click("Got it")
  expect not tab.is_visible("How the figures are worked out")
}

// The example with a standby that leaves part of the day unfilled. The spaces and the last name
// would show whether the text had been written out again.
fn unreadable() -> Text {
  text = json.encode(Project(example.phone())).replace("Photos", "Phötos 📷")
  " {text.replace(`"minutes":1080`, `"minutes":  1079`)}\r\n"
}

fn open_saved(text: Str) -> BrowserTab {
  tab = open_blank_tab()
  tab.store(:local, "project", text)
  tab.visit("/")
  tab
}

test "a saved phone that can't be read is on offer, through an edit and a reload, until it's discarded" {
  tab = open_saved(unreadable())
  tab.click("Move Motion sensor to System buck")
  tab.reload()
  expect life(tab) == "37 h 34 min"
  tab.click("Download it")
  expect tab.downloads().map(it => it.text()) == [unreadable()]

  tab.click("Discard it")
  tab.click("Cancel")
  expect tab.is_visible("Download it")
  tab.click("Discard it")
  tab.click("Discard")
  tab.reload()
  expect not tab.is_visible("Download it") and life(tab) == "37 h 34 min"
}

// `spoil` is another build's save, which this one can't read.
type Happening = spoil | rename | reload | change_tabs | decline | discard

test "each unreadable save is offered in every tab, exactly as it was, until a yes discards it" {
  set_time_limit(120s)
  var tab = open_small_phone(), other = open_tab("/"), kept = List<Text>()
  var dice = random.new(u64(each(0..4)))
  for step in 0..50 {
    happening = Happening.all[dice.below(Happening.all.size)]
    match happening {
      :spoil => {
        // That build may be saving over its own last save.
        kept.retain(text => text != tab.stored(:local, "project"))
        kept.push(" \{\"phöne\": {step}}\r\n")
        tab.store(:local, "project", kept.last())
      }
      :rename => enter(tab, "Name of activity 1", "Step {step}")
      :reload => tab.reload()
      :change_tabs => (tab, other) = (other, tab)
      :decline | :discard => if not kept.is_empty() {
        (position, before) = (dice.below(kept.size), tab.value("Name of activity 1") + life(tab))
        tab.press_in(css(".unread:nth-child({position + 1}) button", text: "Discard it"), "enter")
        tab.press_in(if happening == :discard { "Discard" } else { "Cancel" }, "enter")
        if happening == :discard { kept.remove(position) }
        expect tab.value("Name of activity 1") + life(tab) == before
      }
    }

    expect tab.count("Download it") == kept.size and other.count("Download it") == kept.size
    earlier = tab.downloads().size
    for nth in 1..=kept.size {
      tab.press_in(css(".unread:nth-child({nth}) button", text: "Download it"), "enter")
    }

    offered = tab.downloads()[earlier..].map(it => it.text())
    expect offered.sorted() == kept.sorted()
    kept = offered
  }
}

test "the warning only calls this the example until it's changed, even if that can't be saved" {
  tab = open_saved(unreadable())
  tab.set_storage_full(each(false, true))
  expect tab.has_text(css(".alert.warning"), "this is the example")
  tab.click("Move Motion sensor to System buck")
  expect not tab.has_text(css(".alert.warning"), "example")
  tab.click("Download it")
  expect tab.downloads()[0].text() == unreadable()
}

test "a yes discards the unreadable text, and not what another tab has saved since the question" {
  first = open_saved(unreadable())
  second = open_tab("/")
  first.click("Discard it")
  second.click("Move Motion sensor to System buck")
  first.click("Discard")
  first.reload()
  expect life(first) == "37 h 34 min" and first.stored_keys(:local) == ["project"]
}

test "a second unreadable phone is offered beside the first, and discarding it before any edit lasts" {
  tab = open_saved(unreadable())
  tab.click("Move Motion sensor to System buck")
  tab.store(:local, "project", "")
  expect tab.count("Download it") == 2
  tab.click(css(".unread:first-child button", text: "Discard it"))
  tab.click("Discard")
  tab.reload()
  tab.click("Download it")
  expect tab.downloads()[0].text() == unreadable() and life(tab) == "37 h 34 min"
}
