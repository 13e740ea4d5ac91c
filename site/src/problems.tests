import test_tabs { css, open_tab, wait }
import ./hands { Hand, on_name }
import ./pages { enter, open_design, open_small_phone, select, toasts }
import ./rules/samples { largest_design }

with test_tabs

test "a figure that breaks a limit is kept, and flagged until it's put right" {
  tab = open_small_phone()
  expect tab.count(css("#problems")) == 0
  select(tab, "Buck")
  enter(tab, "Output", "3.3")
  enter(tab, "Current limit", "80")
  expect tab.texts(css("#problems button")) == [
    "Buck carries 100 mA in Photos, over its limit of 80 mA.",
    "Chip needs 1.8 to 2.5 V, and Buck gives 3.3 V.",
  ]
  expect tab.texts(css(".faulty b")) == ["Buck", "Chip"]

  // Moving the chip mends both, and fills the linear regulator to exactly its limit.
  tab.click("Chip needs 1.8 to 2.5 V, and Buck gives 3.3 V.")
  tab.click(css("#supply"))
  tab.click(css(".choice b", text: "Linear · 2.5 V"))
  expect tab.count(css("#problems, .faulty")) == 0
}

test "a supply below a regulator that can't run is refused, and says which one to put right" {
  tab = open_small_phone()
  select(tab, "Boost")
  enter(tab, "Output", "3")
  select(tab, "Chip")
  tab.click(css("#supply"))
  expect tab.texts(css(".choice small"))
    == ["Wired here", "Wrong voltage", "Not working", "Not working"]
  tab.click(css(".choice b", text: "Linear · 2.5 V"))
  expect toasts(tab)[0].starts_with(
    "Not moved. Linear isn't working. Boost needs less than 3 V, and Battery gives 4 V."
  )
}

test "a long list of problems scrolls, with each on lines of its own" {
  var design = largest_design()
  design.battery.voltage = 300
  tab = open_design(design)
  tab.resize(each(1366, 390), 768)
  rows = tab.bounding_boxes(css("#problems button"))
  expect rows.size >= 20
  for row in rows {
    expect row.height >= 14.0 and rows.count(other => other.overlaps(row)) == 1
  }
}

test "a regulator whose figures leave it no voltage says so, wherever it would say what it needs" {
  set_time_limit(120s)
  (name, field, figure, output, supply) = each(
    ("Media boost", "Lowest input", "5.2", "5", "Radio buck"),
    ("Radio buck", "Highest input", "3.3", "3.3", "Media boost"),
    ("Always-on LDO", "Highest input", "1.85", "1.8", "Radio buck"),
  )

  tab = open_tab("/")
  tab.resize(1366, 1000)
  select(tab, name)
  enter(tab, field, figure)
  expect tab.value(field) == figure and tab.texts(css(".faulty b")) == [name]
  var said = tab.texts(css("#problems button"))
  hand = Hand { tab }
  hand.press(on_name(name))
  for over in ["Wi-Fi", supply] {
    hand.slide(on_name(over))
    wait(100ms)
    said += tab.texts(css(".ghost-card p"))
  }

  hand.let_go()
  said += toasts(tab)
  expect said.size == 4
  for sentence in said {
    expect sentence.contains("no supply can run it") and not sentence.contains("needs")
    expect sentence.contains("{field} of {figure} V") and sentence.contains("output of {output} V")
  }
}

test "a regulator that has just one voltage left still asks for it" {
  tab = open_tab("/")
  select(tab, "Always-on LDO")
  enter(tab, "Highest input", "1.9")
  expect tab.texts(css("#problems button"))
    == ["Always-on LDO can't run from Battery's 3.85 V. It needs 1.9 V."]
}
