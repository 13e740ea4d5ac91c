import test_tabs { BrowserTab, css, open_tab }
import ../pages {
  choose_supply, enter, life, open_design, outline, pinned, select, show_activity, toasts,
  toggle_pin,
}
import ../rules/phone { Design }
import ../rules/samples { hardest_design, small_design }

with test_tabs

fn plan(tab: BrowserTab, most_moves: Int) {
  tab.type("Most moves", "{most_moves}")
  tab.press_in("Plan", "enter")
}

// A line for each step, with its moves and its gain.
fn steps(tab: BrowserTab) -> List<Text> {
  gains = tab.texts(css("#plan li .gain"))
  List.filled_by(gains.size, at => {
    "{tab.texts(css("#plan li:nth-child({at + 1}) .move")).join(", ")}: {gains[at]}"
  })
}

fn total(tab: BrowserTab) -> Text { tab.texts(css("#plan-total > *")).join(": ") }

fn notes(tab: BrowserTab, step: Int) -> List<Text> {
  tab.texts(css("#plan li:nth-child({step}) .consequences span"))
}

fn has_plan(tab: BrowserTab) -> Bool { tab.count(css("#plan .answer > *")) > 0 }

const first_three: List<Text> = [
  "Camera LDO from Media boost to Battery: +1 h 22 min",
  "GPS from GPS LDO to Memory buck: +25 min",
  "Speaker from Media boost to Display boost: +18 min",
]

test "a plan changes nothing until it's applied, and is then one step to undo" {
  tab = open_tab("/")
  expect tab.value("Most moves") == "3" and not has_plan(tab)
  expect tab.texts(css("#most-moves option")).join("") == "12345678"
  tab.click("Plan")
  expect steps(tab) == first_three
  expect notes(tab, 1) == ["Media boost can now sleep in everything but Video and Maps."]
  expect total(tab) == "In all, for a life of 38 h 33 min: +2 h 5 min"
  expect tab.texts(css("#spare"))
    == ["Media boost and GPS LDO would have no component, and could come off the board."]
  expect life(tab) == "36 h 28 min" and tab.is_disabled("Undo") and tab.stored_keys(:local) == []

  tab.click("Apply plan")
  expect life(tab) == "38 h 33 min" and tab.count(css(".node.regulator")) == 9 and not has_plan(tab)
  tab.click("Undo")
  expect life(tab) == "36 h 28 min" and tab.is_disabled("Undo") and not has_plan(tab)
}

test "making a plan's moves by hand saves the same phone as applying it" {
  (applied, by_hand) = (open_tab("/"), open_tab("/", browser: "other"))
  plan(applied, 3)
  applied.click("Apply plan")
  choose_supply(by_hand, "Camera LDO", "Battery · 3.85 V")
  by_hand.click("Move GPS to Memory buck")
  choose_supply(by_hand, "Speaker", "Display boost · 4.6 V")
  expect by_hand.stored(:local, "project") == applied.stored(:local, "project")
}

test "a move reads the same in a plan, in the suggestions and once it's made" {
  tab = open_tab("/")
  plan(tab, 1)
  [note] = notes(tab, 1) else panic("there isn't just one note")
  expect tab.texts(css("#suggestions li:first-child .consequences span")) == [note]
  tab.click("Move Camera LDO to Battery")
  expect toasts(tab)[0].contains(note)
}

test "a plan stops when nothing gains, and a pin beside a move plans again" {
  tab = open_tab("/")
  plan(tab, 8)
  expect steps(tab)
    == first_three + [
      "Motion sensor from Camera LDO to System buck: +8 min",
      "Bluetooth from Radio buck to System buck: +8 min",
    ]
  expect total(tab) == "In all, for a life of 38 h 49 min: +2 h 21 min"

  tab.press_in("Pin Camera LDO", "enter")
  tab.press_in("Pin GPS", "enter")
  expect pinned(tab) == ["Camera LDO", "GPS"]
  expect steps(tab) == [
    "Motion sensor from Camera LDO to System buck: +1 h 6 min",
    "Speaker from Media boost to Display boost: +17 min",
    "GPS LDO from Battery to System buck: +18 min",
    "Bluetooth from Radio buck to System buck: +8 min",
  ]
  expect total(tab) == "In all, for a life of 38 h 17 min: +1 h 49 min"
  expect tab.texts(css("#spare")) == ["Every regulator would have a component."]

  tab.click("Undo")
  expect not has_plan(tab) and pinned(tab) == ["Camera LDO"]
  tab.click("Redo")
  expect not has_plan(tab)
}

test "a double click on Pin pins one part" {
  tab = open_tab("/")
  plan(tab, 8)
  tab.double_click("Pin GPS")
  expect pinned(tab) == ["GPS"]
}

fn open_with_two_sensors() -> BrowserTab {
  tab = open_tab("/")
  choose_supply(tab, "Proximity sensor", "Camera LDO · 2.8 V")
  toggle_pin(tab, "Camera LDO")
  tab
}

test "two sensors that keep a boost awake are moved together, if there's room and neither is pinned" {
  tab = open_with_two_sensors()
  expect life(tab) == "36 h 25 min"
  plan(tab, 1)
  expect steps(tab) == ["GPS from GPS LDO to Memory buck: +22 min"]
  plan(tab, 2)
  expect steps(tab) == [
    "Proximity sensor from Camera LDO to System buck, Motion sensor from Camera LDO to System buck: +1 h 9 min",
  ]
  expect total(tab) == "In all, for a life of 37 h 34 min: +1 h 9 min"
  expect notes(tab, 1) == [
    "Media boost can now sleep in Standby, Music and Browsing.",
    "Camera LDO can now sleep in everything but Photos.",
    "System buck has to wake in Standby.",
  ]

  toggle_pin(tab, "Proximity sensor")
  plan(tab, 2)
  expect steps(tab) == [
    "GPS from GPS LDO to Memory buck: +22 min",
    "Speaker from Media boost to Display boost: +11 min",
  ]
}

test "a group is split between supplies if one can't carry it all" {
  tab = open_with_two_sensors()
  select(tab, "System buck")
  enter(tab, "Current limit", "161")
  tab.click("Close")
  plan(tab, 2)
  expect steps(tab) == [
    "Proximity sensor from Camera LDO to System buck, Motion sensor from Camera LDO to Always-on LDO: +1 h 8 min",
  ]
  tab.click("Apply plan")
  expect life(tab) == "37 h 33 min" and tab.count(css("#problems")) == 0
}

test "a regulator is planned though all that it feeds is pinned" {
  tab = open_tab("/")
  for name in ["Motion sensor", "Camera"] { toggle_pin(tab, name) }

  tab.reload()
  plan(tab, 1)
  expect steps(tab) == [first_three[0]]
}

test "a plan can take a regulator off a supply that's outside its range" {
  tab = open_tab("/")
  select(tab, "Camera LDO")
  enter(tab, "Highest input", "4.5")
  tab.click("Close")
  plan(tab, 1)
  expect steps(tab) == [first_three[0]] and tab.count(css("#problems button")) == 1
  tab.click("Apply plan")
  expect tab.count(css("#problems")) == 0
}

test "an empty plan says that nothing was found, and can't be applied" {
  tab = open_design(Design { ..small_design(), components: [] })
  tab.click("Plan")
  expect tab.has_text(css("#plan"), "Nothing was found") and not tab.is_visible("Apply plan")
}

test "a plan outlasts whatever leaves the phone as it is" {
  tab = open_tab("/")
  tab.click("Move Bluetooth to System buck")
  plan(tab, 2)
  shown = steps(tab)
  select(tab, "Clock")
  tab.click("Close")
  show_activity(tab, "Maps")
  tab.type("Most moves", "5")
  tab.click("Compare from here")
  expect steps(tab) == shown and shown.size == 2
}

test "any change to the phone puts the plan away, and undoing that doesn't bring it back" {
  (tab, other) = (open_tab("/"), open_tab("/"))
  plan(tab, 3)
  editor = if each(true, false) { tab } else { other }
  match each(0..3) {
    0 => editor.click("Move Bluetooth to System buck")
    1 => enter(editor, "Name of activity 2", "Podcasts")
    else => editor.click("Camera is awake in Standby")
  }

  expect not has_plan(tab)
  editor.click("Undo")
  expect not has_plan(tab) and life(tab) == "36 h 28 min"
}

test "a click that saves a figure doesn't go on to use the plan from before it" {
  tab = open_tab("/")
  tab.click("Move Bluetooth to System buck")
  wiring = outline(tab)
  plan(tab, 3)
  tab.type("Time in Music", "100")
  (button, minutes) = each(("Apply plan", "100"), ("Undo", "90"))
  tab.hover(button)
  tab.pointer_down()
  tab.pointer_up()
  expect not has_plan(tab) and outline(tab) == wiring
  expect tab.value("Time in Music") == minutes
}

test "the hardest phone gets its longest plan, which gives the life that it promised" {
  set_time_limit(120s)
  tab = open_design(hardest_design())
  plan(tab, 8)
  promised = total(tab)
  expect steps(tab).size == 8
  tab.click("Apply plan")
  expect promised.starts_with("In all, for a life of {life(tab)}:")
}

test "a plan with the longest names fits its panel" {
  var design = small_design()
  for edit regulator in design.regulators { regulator.name = "W".repeat(60) }
  for edit component in design.components { component.name = "M".repeat(60) }

  tab = open_design(design)
  tab.resize(each(1366, 360), 768)
  tab.click("Plan")
  expect steps(tab).size == 2 and not tab.overflows_horizontally(css("html, #panel"))
}
