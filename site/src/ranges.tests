// Typing the ends of a component's voltage range, and of a regulator's input range.
import test_tabs { BrowserTab, css, open_tab }
import ./pages { enter, node, select, toasts }

with test_tabs

// `figure` is "voltage" or "input".
fn ends(tab: BrowserTab, figure: Str) -> (Text, Text) {
  (tab.value("Lowest {figure}"), tab.value("Highest {figure}"))
}

test "a typo in one end of a voltage range is turned down, and leaves the other end alone" {
  tab = open_tab("/")
  tab.click(node("Display"))
  enter(tab, "Highest voltage", "0.48")
  expect ends(tab, "voltage") == ("4.4", "4.8") and tab.is_disabled("Undo")
  expect toasts(tab) == [
    "Not changed. Highest voltage can't be below the Lowest voltage of 4.4 V. Change that first. ×",
  ]
  tab.click("Close")
  expect tab.texts(css("#suggestions b"))[0] == "Camera LDO → Battery"
  expect tab.texts(css("#suggestions .gain"))[0] == "+1 h 22 min"
}

test "a voltage range's ends may be equal, but not a millivolt crossed" {
  tab = open_tab("/")
  tab.click(node("Display"))
  enter(tab, "Lowest voltage", "4.801")
  expect ends(tab, "voltage") == ("4.4", "4.8") and tab.is_disabled("Undo")
  expect toasts(tab) == [
    "Not changed. Lowest voltage can't be above the Highest voltage of 4.8 V. Change that first. ×",
  ]
  enter(tab, "Lowest voltage", "4.8")
  expect ends(tab, "voltage") == ("4.8", "4.8") and tab.texts(css(".faulty b")) == ["Display"]
  expect tab.texts(css("#problems button"))
    == ["Display needs 4.8 V, and Display boost gives 4.6 V."]
}

test "an input range can't be crossed either, until its other end is blank" {
  tab = open_tab("/")
  select(tab, "GPS LDO")
  enter(tab, "Lowest input", "6")
  expect ends(tab, "input") == ("1.6", "5.5") and tab.is_disabled("Undo")
  expect toasts(tab)
    == ["Not changed. Lowest input can't be above the Highest input of 5.5 V. Change that first. ×"]
  enter(tab, "Highest input", "")
  enter(tab, "Lowest input", "6")
  expect ends(tab, "input") == ("6", "") and tab.texts(css(".faulty b")) == ["GPS LDO"]
}
