import test_tabs { css, open_tab }
import ./pages {
  enter, is_in_view, laptop_widths, life, open_design, open_project, open_small_phone, sample_names,
  show_activity,
}
import ./project { Project }
import ./rules/samples { largest_design, small_phone }

with test_tabs

test "each activity has its own figures, and the whole day has their average" {
  tab = open_small_phone()
  expect tab.texts(css("[role=tab] small"))
    == ["23 h", "14% of energy", "1 h", "86% of energy", "24 h", "on average"]
  show_activity(tab, "Photos")
  expect tab.texts(css("#balance dd")) == ["1.66 W", "700 mW", "950 mW", "5.20 mW"]
  expect tab.texts(css(".component .cost")) == ["251 µW", "1.25 W", "400 mW", "off"]
  show_activity(tab, "Whole day")
  expect tab.texts(css("#balance dd")) == ["80.2 mW", "33.1 mW", "41.9 mW", "5.20 mW"]
}

test "the life is compared with a baseline, which can be moved, undone and redone" {
  tab = open_project(Project { phone: small_phone(), baseline: 3000 })
  expect tab.texts(css("#since-baseline")) == ["−8 min on 50 h"] and tab.is_disabled("Undo")
  tab.click("Compare from here")
  expect tab.count(css("#since-baseline")) == 0
  tab.press("ctrl+z")
  expect tab.count(css("#since-baseline")) == 1
  tab.click("Redo")
  tab.reload()
  expect life(tab) == "49 h 52 min" and tab.count(css("#since-baseline")) == 0
}

test "with ten activities, all eleven tabs are in view on a laptop" {
  tab = open_tab("/")
  tab.resize(1366, 768)
  for index, name in ["Calls", "Games", "Reading", "Hotspot"] {
    tab.click("Add an activity")
    enter(tab, "Name of activity {7 + index}", name)
    enter(tab, "Time in {name}", "10")
  }

  tab.scroll_by(css("#schedule h2"), 0.0, -5000.0)
  expect tab.texts(css("[role=tab] b"))[6..]
    == ["Calls", "Games", "Reading", "Hotspot", "Whole day"]
  expect is_in_view(tab, css("[role=tab]"), 768.0)
  expect not tab.overflows_horizontally(css("[role=tablist], [role=tab], [role=tab] b"))
}

test "every tab is in view with its whole name, however long the names are" {
  set_time_limit(120s)
  var design = largest_design()
  names = each(sample_names[..3].list(), sample_names, sample_names[6..].list())
  for index, edit activity in design.activities { activity.name = names[index % names.size] }

  tab = open_design(design)
  for width in laptop_widths {
    tab.resize(width, 768)
    expect tab.count(css("[role=tab]")) == 11 and is_in_view(tab, css("[role=tab]"), 768.0)
    expect not tab.overflows_horizontally(css("[role=tablist], [role=tab], [role=tab] b"))
  }
}
