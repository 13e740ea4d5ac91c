// Reads the page back on grown phones, and compares it with the plain model. No claim reaches a
// view, and the small phone has too few parts, and none that's faint, to show every slip in one.
import test_tabs { BrowserTab, css }
import ./figures
import ./pages { life, node, open_design, saved_design, select, show_activity }
import ./rules/bill { bill_for }
import ./rules/model
import ./rules/phone { Design }
import ./rules/samples { checked, part_named, supply_named }
import ./rules/sketches { Sketch }

with test_tabs

fn full_design(seed: Int) -> Design { Sketch.full(u32(seed)).phone().design() }

fn power(nanowatts: Int) -> Text { figures.power(F64(nanowatts)) }

// A box's name and its figure, for each box of a kind.
fn boxes(tab: BrowserTab, kind: Str, figure: Str) -> List<(Text, Text)> {
  (names, shown) = (tab.texts(css(".node.{kind} b")), tab.texts(css(".node.{kind} {figure}")))
  List.filled_by(names.size, index => (names[index], shown[index])).sorted()
}

test "in each activity, the diagram has the model's sleep and losses, and the bill's costs" {
  set_time_limit(120s)
  (seed, has_leaks) = each((0, false), (1, true))
  design = full_design(seed)
  expect design.components.any(it => it.off_current > 0) == has_leaks
  tab = open_design(design)
  expect life(tab) == figures.life(model.life(design))
  for activity, shown in design.activities {
    show_activity(tab, shown.name)
    expect tab.texts(css("#balance dd"))[0] == power(model.demand(design, :battery, activity))

    states = List.filled_by(design.regulators.size, index => {
      output = model.demand(design, :regulator(index), activity)
      lost = model.conversion(design, index, output) + model.idle(design, index, activity)
      state = if model.sleeps(design, index, activity) { "Asleep" } else { "Loses {power(lost)}" }
      (Text(design.regulators[index].name), state)
    })

    expect boxes(tab, "regulator", ".state") == states.sorted()
    expect tab.count(css(".node.asleep")) == states.count(it => it.1 == "Asleep")

    bill = bill_for(checked(design), activity)
    costs = List.filled_by(design.components.size, index => {
      cost = if model.load(design, index, activity) > 0 { power(bill.costs[index]) } else { "off" }
      (Text(design.components[index].name), cost)
    })

    expect boxes(tab, "component", ".cost") == costs.sorted()
    off = design.components.filter(it => not it.draws[activity].is_awake).map(it => Text(it.name))
    expect tab.texts(css(".node.off b")).sorted() == off.sorted()
    expect tab.texts(css(".node.off :is(.leaking, .cost)")).count(it => it == "off") == off.size
    expect tab.texts(css("#charges td b")).sorted()
      == costs.map(it => it.1).filter(cost => cost != "off").sorted()
  }
}

test "a receipt has every regulator above its component, however long the chain" {
  set_time_limit(120s)
  var design = full_design(0)
  for index, edit regulator in design.regulators {
    regulator.supply = if index == 0 { :battery } else { :regulator(index - 1) }
  }

  design.components.truncate(3)
  design.components[2].supply = :regulator(design.regulators.size - 1)
  design.components[2].draws[0].is_awake = true
  bill = bill_for(checked(design), 0)
  tab = open_design(design)
  select(tab, "Part 2")
  tolls = bill.tolls.reversed().map(row => power(row[2].total()))
  expect tab.texts(css(".receipt .amount"))
    == [power(bill.flow.loads[2])].list() + tolls + [power(bill.costs[2])]
}

test "a regulator's move saves the model's phone, and gains the model's minutes" {
  set_time_limit(120s)
  before = full_design(2)

  // A move to a later regulator is one that has to reorder them.
  (index, to, after) = first_move_forward(before) else panic("this phone has no such move")
  tab = open_design(before)
  tab.click(node(before.regulators[index].name))
  tab.click(css("#supply"))
  supply = before.regulators[to]
  tab.click(css(".choice b", text: "{supply.name} · {figures.voltage(supply.voltage)}"))
  expect model.in_id_order(saved_design(tab)) == after
  expect life(tab) == figures.life(model.life(after))
  tab.click("Undo")
  expect saved_design(tab) == before
}

fn first_move_forward(design: Design) -> (Size, Size, Design)? {
  for index in 0..design.regulators.size {
    for to in index + 1..design.regulators.size {
      after = model.moved(design, :regulator(index), :regulator(to)) else continue
      if model.life(after) != model.life(design) { return (index, to, after) }
    }
  }

  none
}

test "each suggestion that's taken is one that the model allows, and gains what it says" {
  set_time_limit(120s)
  var design = full_design(3)
  tab = open_design(design)
  for _ in 0..4 {
    (name, some(supply_name)) =
      tab.texts(css("#suggestions b"))[0].cut_text(" → ") else panic("no arrow")
    phone = checked(design)
    (part, to) = (part_named(phone, name), supply_named(phone, supply_name))
    after = model.moved(design, part, to) else panic("the model refuses it")
    gain = model.gain(design, after)
    expect tab.texts(css("#suggestions .gain"))[0] == figures.gain(gain)
    tab.press_in("Move {name} to {supply_name}", "enter")
    design = saved_design(tab)
    expect model.in_id_order(design) == model.in_id_order(after)
  }
}

test "a plan shows the model's moves and gains, and applying it saves the model's phone" {
  set_time_limit(120s)
  var design = full_design(each(2, 3))
  expected = model.plan(design, 8)
  tab = open_design(design)
  tab.type("Most moves", "8")
  tab.click("Plan")

  // No part moves twice, so each starts from the supply that it has in this phone.
  phone = checked(design)
  moves = expected.flat_map(step => step.moves)
  expect moves.any(move => move.0 is :regulator(_))
  expect tab.texts(css("#plan .move")) == moves.map(((part, to)) => {
    "{phone.part_name(part)} from {phone.name_of(phone.supply_of(part))} to {phone.name_of(to)}"
  })

  for at, step in expected {
    gain = model.gain(design, step.after)
    expect tab.texts(css("#plan li .gain"))[at] == figures.gain(gain)
    design = step.after
  }

  tab.click("Apply plan")
  expect model.in_id_order(saved_design(tab)) == design
}
