import test_tabs { BrowserTab, css, open_tab, wait }
import ./pages { enter, life, node, open_small_phone, select }

with test_tabs

test "a figure that's still in its field outlasts a reload" {
  tab = open_small_phone()
  select(tab, "Battery")
  tab.type("Capacity", "2000")
  tab.reload()
  expect life(tab) == "99 h 45 min"
}

// A box to select, a field that's then on the page, and something new to type in it.
const entries = [
  ("Sensor", "Name", "Sensor hub"),
  ("Sensor", "Lowest voltage", "2"),
  ("Buck", "Idle current", "75"),
  ("Buck", "Point 1's efficiency", "62.5"),
  ("Battery", "Name of activity 2", "Filming"),
  ("Battery", "Time in Photos", "90"),
  ("Battery", "Chip's current in Photos", "80"),
]

test "each kind of field keeps what's typed in it when its tab is closed" {
  set_time_limit(120s)
  for (box, field, text) in entries {
    tab = open_small_phone()
    select(tab, box)
    expect tab.value(field) != text
    tab.type(field, text)
    tab.close()

    next = open_tab("/")
    select(next, box)
    expect next.value(field) == text
    next.close()
  }
}

test "an entry that would be turned down isn't saved by leaving either" {
  tab = open_small_phone()
  select(tab, "Battery")
  tab.type("Capacity", "50001")
  tab.reload()
  expect life(tab) == "49 h 52 min"
}

fn open_core_buck(browser: Str = "tab") -> BrowserTab {
  tab = open_tab("/", browser: browser)
  tab.resize(1440, 900)
  select(tab, "Core buck")
  tab
}

// A person's click lasts long enough for the page to be drawn again in the middle of it.
fn slow_click(tab: BrowserTab, target: Str) {
  tab.hover(target)
  tab.pointer_down()
  wait(100ms)
  tab.pointer_up()
}

test "one click saves a figure that raises the problems, and selects the part that was pressed" {
  tab = open_core_buck()
  tab.type("Output", "1.5")
  slow_click(tab, node("Wi-Fi"))
  expect tab.value("Name") == "Wi-Fi" and life(tab) == "28 h 46 min"
  expect tab.texts(css("#problems button")) == [
    "Processor needs 0.75 to 0.95 V, and Core buck gives 1.5 V.",
    "Graphics needs 0.75 to 0.95 V, and Core buck gives 1.5 V.",
  ]
}

test "one click saves a figure that clears the problems, and shows the tab that was pressed" {
  tab = open_core_buck()
  enter(tab, "Output", "1.5")
  tab.type("Output", "0.85")
  slow_click(tab, css("[role=tab] b", text: "Whole day"))
  expect tab.texts(css("[role=tab][aria-selected=true] b")) == ["Whole day"]
  expect tab.count(css("#problems")) == 0 and life(tab) == "36 h 28 min"
}
