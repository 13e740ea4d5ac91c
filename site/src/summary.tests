import test_tabs { css, open_tab }
import ./pages { enter, is_in_view, laptop_widths, open_design, sample_names }
import ./rules/samples { largest_design }

with test_tabs

test "with ten activities, all eleven tabs are in view on a laptop" {
  tab = open_tab("/")
  tab.resize(1366, 768)
  for index, name in ["Calls", "Games", "Reading", "Hotspot"] {
    tab.click("Add an activity")
    enter(tab, "Name of activity {7 + index}", name)
    enter(tab, "Time in {name}", "10")
  }

  tab.scroll_by(css("#schedule h2"), 0.0, -5000.0)
  expect tab.texts(css("[role=tab] b"))[6..]
    == ["Calls", "Games", "Reading", "Hotspot", "Whole day"]
  expect is_in_view(tab, css("[role=tab]"), 768.0)
  expect not tab.overflows_horizontally(css("[role=tablist], [role=tab], [role=tab] b"))
}

test "every tab is in view with its whole name, however long the names are" {
  set_time_limit(120s)
  var design = largest_design()
  names = each(sample_names[..3].list(), sample_names, sample_names[6..].list())
  for index, edit activity in design.activities { activity.name = names[index % names.size] }

  tab = open_design(design)
  for width in laptop_widths {
    tab.resize(width, 768)
    expect tab.count(css("[role=tab]")) == 11 and is_in_view(tab, css("[role=tab]"), 768.0)
    expect not tab.overflows_horizontally(css("[role=tablist], [role=tab], [role=tab] b"))
  }
}
