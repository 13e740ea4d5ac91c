// Saving, Undo and Redo, over many changes and in several tabs.
import random
import test_tabs { BrowserTab, css, open_tab }
import ./pages { choose, enter, life, node, open_small_phone, outline }

with test_tabs

// A click on this needs no Chromium, where hundreds of steps would be slow.
const battery = css(".node.battery")

// The phone that's replaced has a life of 34 h 51 min.
fn replace_an_edited_phone() -> BrowserTab {
  tab = open_tab("/")
  enter(tab, "Processor's current in Standby", "30")
  choose(tab, "Start from a bare battery")
  tab.click("Replace")
  tab
}

test "a replaced phone comes back after as many edits as it takes to enter another" {
  set_time_limit(120s)
  tab = replace_an_edited_phone()
  tab.click(battery)
  for capacity in 4001..=4300 { enter(tab, "Capacity", "{capacity}") }
  for _ in 0..301 { tab.click("Undo") }

  expect life(tab) == "34 h 51 min"
  tab.click("Undo")
  expect life(tab) == "36 h 28 min" and tab.is_disabled("Undo")
}

test "another tab's edit is a step to undo and redo, and a replaced phone is still behind it" {
  first = replace_an_edited_phone()
  second = open_tab("/")
  second.click(battery)
  enter(second, "Capacity", "4100")
  for (button, capacity, minutes) in [
    ("Undo", "4,000 mAh", "Endless"),
    ("Undo", "4,200 mAh", "34 h 51 min"),
    ("Redo", "4,000 mAh", "Endless"),
    ("Redo", "4,100 mAh", "Endless"),
  ] {
    first.click(button)
    for tab in [first, second] { expect tab.is_visible(capacity) and life(tab) == minutes }
  }

  expect first.is_disabled("Redo")
}

test "a second tab follows a move, and the first undoes the second's before its own" {
  first = open_small_phone()
  second = open_tab("/")
  as_built = "Battery .Boost ..Linear ...Sensor ...Camera .Buck ..Chip .Radio"
  first.drag(node("Sensor"), node("Buck"))
  expect life(second) == "53 h 17 min" and first.is_enabled("Undo")
  second.drag(node("Linear"), node("Battery"))
  expect outline(first) == "Battery .Boost .Buck ..Sensor ..Chip .Linear ..Camera .Radio"
  first.click("Undo")
  expect outline(second) == "Battery .Boost ..Linear ...Camera .Buck ..Sensor ..Chip .Radio"
  first.click("Undo")
  expect outline(second) == as_built and first.is_disabled("Undo")
}

// The phones that a tab has shown since it was loaded, and which of them is on show.
data Trail { phones: List<Text>, at: Int = 0 }

fn Trail.arrive_at(edit self, phone: Str) {
  if phone == @phones[@at] { return }
  @phones.truncate(@at + 1)
  @phones.push(phone)
  @at += 1
}

// This tells apart all the phones that the happenings can make.
fn shown(tab: BrowserTab) -> Text { "{tab.value("Name of activity 1")}: {life(tab)}" }

// `spoil` is another build's save, which this one can't read, and `erase` clears the site's data.
type Happening = rename | replace | undo | redo | change_tabs | reload | spoil | erase

test "each tab can undo back through every phone that it has shown, whoever changed it" {
  set_time_limit(120s)
  var dice = random.new(u64(each(0..4)))
  var tab = open_tab("/"), other = open_tab("/")
  var trail = Trail { phones: [shown(tab)] }, others = Trail { phones: [shown(other)] }
  for step in 0..60 {
    match Happening.all[dice.below(Happening.all.size)] {
      :rename => enter(tab, "Name of activity 1", "Step {step}")
      :replace => {
        choose(
          tab,
          if dice.chance(0.5) { "Start from a bare battery" } else { "Go back to the example" },
        )
        tab.click("Replace")
      }
      :undo => if trail.at > 0 {
        tab.click("Undo")
        trail.at -= 1
        expect shown(tab) == trail.phones[trail.at]
      }
      :redo => if trail.at < trail.phones.size - 1 {
        tab.click("Redo")
        trail.at += 1
        expect shown(tab) == trail.phones[trail.at]
      }
      :change_tabs => (tab, other, trail, others) = (other, tab, others, trail)
      :reload => if dice.chance(0.3) {
        tab.reload()
        trail = Trail { phones: [shown(tab)] }
      }
      :spoil => tab.store(:local, "project", "Not phone {step}")
      :erase => tab.store(:local, "project", none)
    }

    // While the save can't be read, a tab keeps its phone, and one that's reloaded has the example.
    is_spoiled = tab.stored(:local, "project")?.starts_with("Not phone") else false
    expect is_spoiled or shown(other) == shown(tab)
    trail.arrive_at(shown(tab))
    others.arrive_at(shown(other))
    for (page, its) in [(tab, trail), (other, others)] {
      expect page.is_enabled("Undo") == (its.at > 0)
      expect page.is_enabled("Redo") == (its.at < its.phones.size - 1)
    }
  }

  for phone in trail.phones[..trail.at].reversed() {
    tab.click("Undo")
    expect shown(tab) == phone
  }
}

// That's more than extra/undo keeps unless it's told otherwise.
test "none of 1,100 changes is forgotten, even those that came while the tab was out of sight" {
  set_time_limit(5m)
  tab = replace_an_edited_phone()
  tab.click(battery)
  for capacity in 1..=1000 { enter(tab, "Capacity", "{capacity}") }

  tab.hide()
  other = open_tab("/")
  other.click(battery)
  for capacity in 1001..=1100 { enter(other, "Capacity", "{capacity}") }

  other.close()
  tab.show()
  for capacity in reverse 1..=1100 {
    expect tab.texts(css(".battery small"))[0] == "{capacity.with_commas()} mAh"
    tab.click("Undo")
  }

  tab.click("Undo")
  expect life(tab) == "34 h 51 min"
}

test "if the browser can't save, the work goes on and can still be undone" {
  tab = open_small_phone()
  tab.set_storage_full(true)
  tab.click("Move Sensor to Buck")
  expect life(tab) == "53 h 17 min"
  tab.click("Undo")
  expect life(tab) == "49 h 52 min"
}

test "a tab that couldn't save keeps its phone, and the other's can be undone to once it does" {
  (tab, other) = (open_tab("/"), open_tab("/"))
  tab.set_storage_full(true)
  enter(tab, "Processor's current in Standby", "30")
  tab.set_storage_full(false)
  other.click("Move Motion sensor to System buck")
  expect life(tab) == "34 h 51 min" and life(other) == "37 h 34 min"
  tab.click("Undo")
  expect life(tab) == "36 h 28 min" and life(other) == "36 h 28 min"
  other.click("Undo")
  expect life(tab) == "37 h 34 min" and life(other) == "37 h 34 min"
}
