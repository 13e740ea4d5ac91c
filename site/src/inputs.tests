import test_tabs { open_tab }
import ./pages { life, open_small_phone, select }

with test_tabs

test "a figure that's still in its field outlasts a reload" {
  tab = open_small_phone()
  select(tab, "Battery")
  tab.type("Capacity", "2000")
  tab.reload()
  expect life(tab) == "99 h 45 min"
}

// A box to select, a field that's then on the page, and something new to type in it.
const entries = [
  ("Sensor", "Name", "Sensor hub"),
  ("Sensor", "Lowest voltage", "2"),
  ("Buck", "Idle current", "75"),
  ("Buck", "Point 1's efficiency", "62.5"),
  ("Battery", "Name of activity 2", "Filming"),
  ("Battery", "Time in Photos", "90"),
  ("Battery", "Chip's current in Photos", "80"),
]

test "each kind of field keeps what's typed in it when its tab is closed" {
  set_time_limit(120s)
  for (box, field, text) in entries {
    tab = open_small_phone()
    select(tab, box)
    expect tab.value(field) != text
    tab.type(field, text)
    tab.close()

    next = open_tab("/")
    select(next, box)
    expect next.value(field) == text
    next.close()
  }
}

test "an entry that would be turned down isn't saved by leaving either" {
  tab = open_small_phone()
  select(tab, "Battery")
  tab.type("Capacity", "50001")
  tab.reload()
  expect life(tab) == "49 h 52 min"
}
