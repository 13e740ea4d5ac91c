// A part moves only to the supply that was pressed, whatever changes before the press is over.
import json
import test_tabs { css, open_tab, wait }
import ./example
import ./pages { life, outline, saved_design, select, slow_click, toasts }
import ./project { Project }
import ./rules/day { Day }
import ./rules/edits
import ./rules/model
import ./rules/order
import ./rules/phone { Phone }
import ./rules/samples { part_named, supply_named }
import ./rules/suggestions { suggest }

with test_tabs

test "a Move after typing tries the supply that it named, and says why if that's refused" {
  (current, is_allowed) = each(("250", false), ("200", true))
  tab = open_tab("/")
  tab.type("Storage's current in Photos", current)
  slow_click(tab, "Move Motion sensor to System buck")
  expect tab.value("Storage's current in Photos") == current
  if is_allowed {
    expect outline(tab).contains(".System buck ..Storage ..Proximity sensor ..Motion sensor")
    expect life(tab) == "37 h 30 min"
  } else {
    expect outline(tab).contains("..Camera LDO ...Camera ...Motion sensor")
    expect life(tab) == "36 h 19 min"
    expect toasts(tab)
      == ["Not moved. System buck would carry 251.2 mA in Photos, over its limit of 250 mA. ×"]
  }
}

// The example, with another current for one component in Photos.
fn with_photos_current(name: Str, milliamps: Int) -> Phone {
  phone = example.phone()
  :component(index) = part_named(phone, name) else panic("it's no component")
  photos = phone.activities.find_where(it => it.name == "Photos") else panic("no such activity")
  edits.changed(phone, it => it.components[index].draws[photos].current = milliamps * 1000)
}

// Each fills a supply that's suggested for something, or changes the order of the suggestions.
const loads = [
  ("Storage", 250), ("Motion sensor", 100), ("Memory", 890), ("Display", 400), ("GPS", 150),
]

test "after typing, each suggestion's Move does what the model does with the move that it named" {
  set_time_limit(120s)
  (name, milliamps) = loads[each(0..loads.size)]
  (phone, typed) = (example.phone(), with_photos_current(name, milliamps).design())
  for row, suggestion in suggest(Day(phone)).first_items(6) {
    tab = open_tab("/", browser: "row {row}")
    tab.type("{name}'s current in Photos", "{milliamps}")
    slow_click(tab, "Move {phone.part_name(suggestion.part)} to {phone.name_of(suggestion.to)}")
    expected = model.moved(typed, suggestion.part, suggestion.to)
    expect model.in_id_order(saved_design(tab)) == model.in_id_order(expected else typed)
    expect toasts(tab).map(it => it.starts_with("Not moved.")) == [expected is none]
    tab.close()
  }
}

// The example after one change, which another tab makes.
type Change = fuller_supply | regulators_reordered | part_removed

fn Change.phone(self) -> Phone {
  phone = example.phone()
  match self {
    :fuller_supply => with_photos_current("Storage", 250)
    :regulators_reordered => order.keep_regulators(phone, [0, 1, 8, 3, 4, 5, 6, 7, 2])
    :part_removed => edits.without_part(phone, part_named(phone, "Graphics"))
  }
}

test "if another tab changes the phone during a press, that move is made or none is" {
  set_time_limit(120s)
  changed = each(Change.fuller_supply, Change.regulators_reordered, Change.part_removed).phone()
  tab = open_tab("/")
  if each(true, false) {
    tab.hover("Move Motion sensor to System buck")
  } else {
    select(tab, "Motion sensor")
    tab.click(css("#supply"))
    tab.hover(css(".choice b", text: "System buck · 1.8 V"))
  }

  tab.pointer_down()
  tab.store(:local, "project", json.encode(Project(changed)))
  wait(100ms)
  tab.pointer_up()

  to = supply_named(changed, "System buck")
  moved = model.moved(changed.design(), part_named(changed, "Motion sensor"), to)
  saved = saved_design(tab)
  expect saved == changed.design() or saved == moved
}

test "the keyboard stays on its supply in the list, if another tab reorders the regulators" {
  tab = open_tab("/")
  select(tab, "Motion sensor")
  tab.click(css("#supply"))
  tab.focus(css("[role=option]", showing: "System buck · 1.8 V"))
  tab.store(:local, "project", json.encode(Project(Change.regulators_reordered.phone())))
  tab.press("enter")
  expect toasts(tab).map(it => it.cut(':').0) == ["Motion sensor is now on System buck"]
}
