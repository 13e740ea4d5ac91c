import test_tabs { css }
import ../pages { enter, life, open_small_phone, show_activity }

with test_tabs

test "an activity's minutes come out of standby, and can't be more than the day has" {
  tab = open_small_phone()
  enter(tab, "Time in Photos", "120")

  // 22 hours at 11.7 mW and two at 1,655.45 mW are 3,568.3 mWh.
  expect life(tab) == "26 h 54 min" and tab.texts(css(".rest b")) == ["22 h"]
  expect tab.texts(css("#schedule header b")) == ["26 h 54 min"]
  tab.click("Add an activity")
  enter(tab, "Time in Activity 1", "1321")
  expect tab.is_visible("Not changed. The day has room for 1320 min of Activity 1.")
  enter(tab, "Time in Activity 1", "1320")
  expect life(tab) == "26 h 54 min" and tab.texts(css(".rest b")) == ["0 min"]
}

test "each cell is its own component's draw in its own activity, however the rows are sorted" {
  tab = open_small_phone()
  tab.click(css("#schedule th button", text: "Component"))
  expect tab.texts(css("#schedule td:first-child")) == ["Camera", "Chip", "Radio", "Sensor"]
  expect tab.value(css("#schedule tr:nth-child(2) td:nth-child(3) .input input")) == "100"
  tab.click("Radio is awake in Photos")
  enter(tab, "Radio's current in Photos", "25")
  show_activity(tab, "Photos")
  expect tab.texts(css(".component .cost"))[3] == "100 mW"
}

test "an activity can be renamed, and removing the one on show falls back to the whole day" {
  tab = open_small_phone()
  enter(tab, "Name of activity 2", "Filming")
  show_activity(tab, "Filming")
  tab.click("Remove Filming")
  expect tab.texts(css("[role=tab][aria-selected=true] b")) == ["Whole day"]
  expect life(tab) == "14 d 5 h" and tab.texts(css(".rest b")) == ["24 h"]
}
