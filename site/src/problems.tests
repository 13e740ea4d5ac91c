import test_tabs { css }
import ./rules/samples { largest_design }
import ./pages { enter, open_design, open_small_phone, select, toasts }

with test_tabs

test "a figure that breaks a limit is kept, and flagged until it's put right" {
  tab = open_small_phone()
  expect tab.count(css("#problems")) == 0
  select(tab, "Buck")
  enter(tab, "Output", "3.3")
  enter(tab, "Current limit", "80")
  expect tab.texts(css("#problems button")) == [
    "Buck carries 100 mA in Photos, over its limit of 80 mA.",
    "Chip needs 1.8 to 2.5 V, and Buck gives 3.3 V.",
  ]
  expect tab.texts(css(".faulty b")) == ["Buck", "Chip"]

  // Moving the chip mends both, and fills the linear regulator to exactly its limit.
  tab.click("Chip needs 1.8 to 2.5 V, and Buck gives 3.3 V.")
  tab.click(css("#supply"))
  tab.click(css(".choice b", text: "Linear · 2.5 V"))
  expect tab.count(css("#problems, .faulty")) == 0
}

test "a supply below a regulator that can't run is refused, and says which one to put right" {
  tab = open_small_phone()
  select(tab, "Boost")
  enter(tab, "Output", "3")
  select(tab, "Chip")
  tab.click(css("#supply"))
  expect tab.texts(css(".choice small"))
    == ["Wired here", "Wrong voltage", "Not working", "Not working"]
  tab.click(css(".choice b", text: "Linear · 2.5 V"))
  expect toasts(tab)[0].starts_with(
    "Not moved. Linear isn't working. Boost needs less than 3 V, and Battery gives 4 V."
  )
}

test "a long list of problems scrolls, with each on lines of its own" {
  var design = largest_design()
  design.battery.voltage = 300
  tab = open_design(design)
  tab.resize(each(1366, 390), 768)
  rows = tab.bounding_boxes(css("#problems button"))
  expect rows.size >= 20
  for row in rows {
    expect row.height >= 14.0 and rows.count(other => other.overlaps(row)) == 1
  }
}
