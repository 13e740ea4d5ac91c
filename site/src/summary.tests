import test_tabs { css, open_tab }
import ./pages { enter, is_in_view }

with test_tabs

test "with ten activities, all eleven tabs are in view on a laptop" {
  tab = open_tab("/")
  tab.resize(1366, 768)
  for index, name in ["Calls", "Games", "Reading", "Hotspot"] {
    tab.click("Add an activity")
    enter(tab, "Name of activity {7 + index}", name)
    enter(tab, "Time in {name}", "10")
  }

  tab.scroll_by(css("#schedule h2"), 0.0, -5000.0)
  expect tab.texts(css("[role=tab] b"))[6..]
    == ["Calls", "Games", "Reading", "Hotspot", "Whole day"]
  expect is_in_view(tab, css("[role=tab]"), 768.0)
  expect not tab.overflows_horizontally(css("[role=tablist], [role=tab], [role=tab] b"))
}
