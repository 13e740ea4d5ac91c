// What a field takes, and when it's saved, including by a click or a drag that follows the typing.
import test_tabs { BrowserTab, css, open_tab, wait }
import ./hands { Hand, middle_of, on_target }
import ./pages {
  enter, life, node, open_core_buck, open_small_phone, outline, select, slow_click, toasts,
}

with test_tabs

test "an entry that isn't a possible figure or name is turned down" {
  tab = open_small_phone()
  select(tab, "Sensor")
  standby_current = css(`#panel [aria-label="Sensor's current in Standby"]`)
  for text in ["", "0", "-1", "lots", "10000.001", "0.0001", "1,5"] {
    enter(tab, standby_current, text)
    expect tab.value(standby_current) == "0.04"
  }

  expect toasts(tab)[0].contains("has to be a number from 0.001 to 10000 mA")
  for text in ["  ", "x".repeat(61)] { enter(tab, "Name", text) }

  expect tab.value("Name") == "Sensor" and tab.is_disabled("Undo")
}

test "a name has room for 60 bytes, and may be another part's too" {
  tab = open_small_phone()
  select(tab, "Sensor")
  for (letter, most) in [("x", 60), ("д", 30), ("電", 20)] {
    for count in [most, most + 1] { enter(tab, "Name", letter.repeat(count)) }

    expect tab.value("Name") == letter.repeat(most)
  }

  enter(tab, "Name", "Camera")
  expect outline(tab) == "Battery .Boost ..Linear ...Camera ...Camera .Buck ..Chip .Radio"
}

test "a figure that's still in its field outlasts a reload" {
  tab = open_small_phone()
  select(tab, "Battery")
  tab.type("Capacity", "2000")
  tab.reload()
  expect life(tab) == "99 h 45 min"
}

// A box to select, a field that's then on the page, and something new to type in it.
const entries = [
  ("Sensor", "Name", "Sensor hub"),
  ("Sensor", "Lowest voltage", "2"),
  ("Buck", "Idle current", "75"),
  ("Buck", "Lowest input", "2.5"),
  ("Buck", "Point 1's efficiency", "62.5"),
  ("Battery", "Name of activity 2", "Filming"),
  ("Battery", "Time in Photos", "90"),
  ("Battery", "Chip's current in Photos", "80"),
]

test "each kind of field keeps what's typed in it when its tab is closed" {
  set_time_limit(120s)
  for (box, field, text) in entries {
    tab = open_small_phone()
    select(tab, box)
    expect tab.value(field) != text
    tab.type(field, text)
    tab.close()

    next = open_tab("/")
    select(next, box)
    expect next.value(field) == text
    next.close()
  }
}

test "an entry that would be turned down isn't saved by leaving either" {
  tab = open_small_phone()
  select(tab, "Battery")
  tab.type("Capacity", "50001")
  tab.reload()
  expect life(tab) == "49 h 52 min"
}

test "a name that's left half entered goes to its own component, and not to the next one chosen" {
  tab = open_small_phone()
  tab.click(node("Sensor"))
  tab.type("Name", " Gyro ")
  tab.click(node("Chip"))
  expect tab.value("Name") == "Chip"
  expect outline(tab) == "Battery .Boost ..Linear ...Gyro ...Camera .Buck ..Chip .Radio"
}

test "one click saves a figure that raises the problems, and selects the part that was pressed" {
  tab = open_core_buck()
  tab.type("Output", "1.5")
  slow_click(tab, node("Wi-Fi"))
  expect tab.value("Name") == "Wi-Fi" and life(tab) == "28 h 46 min"
  expect tab.texts(css("#problems button")) == [
    "Processor needs 0.75 to 0.95 V, and Core buck gives 1.5 V.",
    "Graphics needs 0.75 to 0.95 V, and Core buck gives 1.5 V.",
  ]
}

test "one click saves a figure that clears the problems, and shows the tab that was pressed" {
  tab = open_core_buck()
  enter(tab, "Output", "1.5")
  tab.type("Output", "0.85")
  slow_click(tab, css("[role=tab] b", text: "Whole day"))
  expect tab.texts(css("[role=tab][aria-selected=true] b")) == ["Whole day"]
  expect tab.count(css("#problems")) == 0 and life(tab) == "36 h 28 min"
}

// What saving each entry does to the page. They're all typed with Core buck selected.
table Entry    | output: Str | limit: Str | field: Str                       | text: Str {
  list_comes   | "0.85"      | "4000"     | "Output"                         | "1.5"
  list_grows   | "1.5"       | "4000"     | "Current limit"                  | "100"
  list_shrinks | "1.5"       | "100"      | "Current limit"                  | "4000"
  list_goes    | "1.5"       | "4000"     | "Output"                         | "0.85"
  rows_swap    | "0.85"      | "4000"     | "Processor's current in Standby" | "100"
  curve_bends  | "0.85"      | "4000"     | "Point 6's efficiency"           | "50"
  tab_widens   | "0.85"      | "4000"     | "Name of activity 1"             | "Asleep in a pocket"
  toast_comes  | "0.85"      | "4000"     | "Output"                         | "lots"
}

fn type_entry(entry: Entry, browser: Str = "tab") -> BrowserTab {
  tab = open_core_buck(browser: browser)
  if entry.output != "0.85" { enter(tab, "Output", entry.output) }
  if entry.limit != "4000" { enter(tab, "Current limit", entry.limit) }
  tab.type(entry.field, entry.text)
  tab
}

test "a click after typing does just what it would have done after Enter" {
  set_time_limit(120s)
  (entry, target) = each<(Entry, Text)>(
    (:list_comes, "Camera is awake in Standby"),
    (:list_comes, "Remove Music"),
    (:list_comes, css("#supply")),
    (:list_grows, css("#problems button", showing: "Graphics")),
    (:list_grows, "Compare from here"),
    (:list_grows, "Undo"),
    (:list_shrinks, css("#problems button", showing: "Processor")),
    (:list_shrinks, css("#problems button", showing: "Graphics")),
    (:list_shrinks, node("Memory buck")),
    (:list_goes, "Add an activity"),
    (:list_goes, "Close"),
    (:rows_swap, css("#charges button", text: "Processor")),
    (:curve_bends, "Remove point 2"),
    (:curve_bends, "Add a point"),
    (:tab_widens, css("[role=tab] b", text: "Music")),
    (:toast_comes, node("Modem")),
  )

  patient = type_entry(entry, browser: "other")
  patient.press("enter")
  if entry == :toast_comes { select(patient, "Modem") } else { patient.click(target) }

  hasty = type_entry(entry)
  slow_click(hasty, target)
  expect hasty.stored(:local, "project") == patient.stored(:local, "project")
  expect hasty.screen() == patient.screen()
}

test "a problem that's pressed leads to its part, though the figure then clears it" {
  tab = type_entry(:list_goes)
  slow_click(tab, css("#problems button", showing: "Graphics"))
  expect tab.value("Name") == "Graphics" and tab.count(css("#problems")) == 0
}

test "a finger's tap after typing saves the figure, and acts on what it touched" {
  (target, marked) = each(("Wi-Fi", "[aria-pressed=true] b"), ("Maps", "[aria-selected=true] b"))
  tab = type_entry(:list_comes)
  tab.tap(css("button b", text: target))
  expect tab.texts(css(marked)) == [target] and life(tab) == "28 h 46 min"
}

test "a click on another field saves the first, and leaves the second ready for typing" {
  tab = type_entry(:list_comes)
  slow_click(tab, "Idle current")
  expect life(tab) == "28 h 46 min" and tab.is_focused("Idle current")
  expect tab.value("Output") == "1.5" and tab.value("Idle current") == "60"
}

test "a press on a select saves the figure at once, since no release may follow" {
  tab = type_entry(:list_comes)
  tab.hover("Kind")
  tab.pointer_down()
  expect life(tab) == "28 h 46 min"
}

test "a press that slides off its control saves the figure, and does nothing else" {
  tab = type_entry(:list_comes)
  hand = Hand { tab }
  hand.press(middle_of(tab.bounding_box(css("[role=tab] b", text: "Music"))))
  expect tab.value("Output") == "1.5"
  hand.slide(on_target(css("#life"), 5.0, 5.0))
  hand.let_go()
  wait(100ms)
  expect life(tab) == "28 h 46 min" and tab.texts(css("[aria-selected=true] b")) == ["Standby"]
}

test "a drag after typing goes by the figure that was typed, and finds its supply where it was" {
  tab = type_entry(:list_comes)
  (hand, supply) = (Hand { tab }, middle_of(tab.bounding_box(node("Core buck"))))
  hand.pick_up("Clock")
  hand.slide(supply)
  wait(100ms)

  // The clock can run from 1.5 V, but not from 0.85 V.
  expect tab.count(css(".ghost-card .gain")) == 1
  hand.let_go()
  expect outline(tab).starts_with("Battery .Core buck ..Processor ..Graphics ..Clock")
  expect not tab.bounding_box(css("#problems")).overlaps(tab.bounding_box(css("[role=tablist]")))
}

test "a figure is saved if the page goes in the middle of a press" {
  tab = type_entry(:list_comes)
  tab.hover(node("Wi-Fi"))
  tab.pointer_down()
  tab.reload()
  expect life(tab) == "28 h 46 min"
}
