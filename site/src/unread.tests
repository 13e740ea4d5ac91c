import json
import random
import test_tabs { BrowserTab, css, open_blank_tab, open_tab, role }
import ./example
import ./pages { enter, life, open_laptop, open_small_phone }
import ./project { Project }

with test_tabs

// The example with a standby that leaves part of the day unfilled. The spaces and the last name
// would show whether the text had been written out again.
fn unreadable() -> Text {
  text = json.encode(Project(example.phone())).replace("Photos", "Phötos 📷")
  " {text.replace(`"minutes":1080`, `"minutes":  1079`)}\r\n"
}

fn open_saved(text: Str) -> BrowserTab {
  tab = open_blank_tab()
  tab.store(:local, "project", text)
  tab.visit("/")
  tab
}

test "a saved phone with a loop in its wiring isn't loaded" {
  tab = open_small_phone()
  saved = tab.stored(:local, "project") else panic("nothing was saved")
  tab.store(:local, "project", saved.replace(`"supply":"battery"`, `"supply":{"regulator":1}`))
  tab.reload()
  expect life(tab) == "36 h 28 min" and tab.has_text(role(:alert), "couldn't be read")
}

test "a saved phone that can't be read is on offer, through an edit and a reload, until it's discarded" {
  tab = open_saved(unreadable())
  tab.click("Move Motion sensor to System buck")
  tab.reload()
  expect life(tab) == "37 h 34 min"
  tab.click("Download it")
  expect tab.downloads().map(it => it.text()) == [unreadable()]

  tab.click("Discard it")
  tab.click("Cancel")
  expect tab.is_visible("Download it")
  tab.click("Discard it")
  tab.click("Discard")
  tab.reload()
  expect not tab.is_visible("Download it") and life(tab) == "37 h 34 min"
}

// `spoil` is another build's save, which this one can't read.
type Happening = spoil | rename | reload | change_tabs | decline | discard

test "each unreadable save is offered in every tab, exactly as it was, until a yes discards it" {
  set_time_limit(120s)
  var tab = open_small_phone(), other = open_tab("/"), kept = List<Text>()
  var dice = random.new(u64(each(0..4)))
  for step in 0..50 {
    happening = Happening.all[dice.below(Happening.all.size)]
    match happening {
      :spoil => {
        // That build may be saving over its own last save.
        kept.retain(text => text != tab.stored(:local, "project"))
        kept.push(" \{\"phöne\": {step}}\r\n")
        tab.store(:local, "project", kept.last())
      }
      :rename => enter(tab, "Name of activity 1", "Step {step}")
      :reload => tab.reload()
      :change_tabs => (tab, other) = (other, tab)
      :decline | :discard => if not kept.is_empty() {
        (position, before) = (dice.below(kept.size), tab.value("Name of activity 1") + life(tab))
        tab.press_in(css(".unread:nth-child({position + 1}) button", text: "Discard it"), "enter")
        tab.press_in(if happening == :discard { "Discard" } else { "Cancel" }, "enter")
        if happening == :discard { kept.remove(position) }
        expect tab.value("Name of activity 1") + life(tab) == before
      }
    }

    expect tab.count("Download it") == kept.size and other.count("Download it") == kept.size
    earlier = tab.downloads().size
    for nth in 1..=kept.size {
      tab.press_in(css(".unread:nth-child({nth}) button", text: "Download it"), "enter")
    }

    offered = tab.downloads()[earlier..].map(it => it.text())
    expect offered.sorted() == kept.sorted()
    kept = offered
  }
}

test "the warning only calls this the example until it's changed, even if that can't be saved" {
  tab = open_saved(unreadable())
  tab.set_storage_full(each(false, true))
  expect tab.has_text(css(".alert.warning"), "this is the example")
  tab.click("Move Motion sensor to System buck")
  expect not tab.has_text(css(".alert.warning"), "example")
  tab.click("Download it")
  expect tab.downloads()[0].text() == unreadable()
}

test "a yes discards the unreadable text, and not what another tab has saved since the question" {
  first = open_saved(unreadable())
  second = open_tab("/")
  first.click("Discard it")
  second.click("Move Motion sensor to System buck")
  first.click("Discard")
  first.reload()
  expect life(first) == "37 h 34 min" and first.stored_keys(:local) == ["project"]
}

test "a second unreadable phone is offered beside the first, and discarding it before any edit lasts" {
  tab = open_saved(unreadable())
  tab.click("Move Motion sensor to System buck")
  tab.store(:local, "project", "")
  expect tab.count("Download it") == 2
  tab.click(css(".unread:first-child button", text: "Discard it"))
  tab.click("Discard")
  tab.reload()
  tab.click("Download it")
  expect tab.downloads()[0].text() == unreadable() and life(tab) == "37 h 34 min"
}

test "discarding the text that replaced a saved phone keeps that phone, and is no step to undo" {
  tab = open_laptop()
  tab.click("Move Motion sensor to System buck")
  saved = tab.stored(:local, "project")
  tab.store(:local, "project", "junk")
  tab.click("Discard it")
  tab.click("Discard")
  expect life(tab) == "37 h 34 min" and tab.stored(:local, "project") == saved
  tab.click("Undo")
  expect life(tab) == "36 h 28 min" and tab.is_disabled("Undo")
}
