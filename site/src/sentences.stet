// What the page says about moves and problems.
import ./figures
import ./rules/limits { Peak, Problem, can_ever_run, dropout }
import ./rules/moves { Obstacle, Outcome }
import ./rules/parts { Part, Regulator, Supply }
import ./rules/phone { Phone }
import ./rules/ranges { Crossing, End }
import ./rules/units { highest_voltage, lowest_voltage }

// The label of a range's field, which the sentences call it by too.
pub table end_name(part: Part, end: End) -> Str {
  :component(_) | :low  => "Lowest voltage"
  :component(_) | :high => "Highest voltage"
  :regulator(_) | :low  => "Lowest input"
  :regulator(_) | :high => "Highest input"
}

// The voltages that a part can run from.
fn needed_voltage(phone: Phone, part: Part) -> Text {
  proved require if part is :regulator(index) { can_ever_run(phone.regulators[index]) }

  match part {
    :component(index) => span(phone.components[index].range.low, phone.components[index].range.high)
    :regulator(index) => needed_input(phone.regulators[index])
  }
}

fn span(low: Int, high: Int) -> Text {
  if low == high {
    figures.voltage(low)
  } else {
    "{figures.decimal(low, 3)} to {figures.voltage(high)}"
  }
}

type Bound = at_least(Int) | more_than(Int) | at_most(Int) | less_than(Int)

fn Bound.words(self) -> Text {
  match self {
    :at_least(voltage) => "at least {figures.voltage(voltage)}"
    :more_than(voltage) => "more than {figures.voltage(voltage)}"
    :at_most(voltage) => "at most {figures.voltage(voltage)}"
    :less_than(voltage) => "less than {figures.voltage(voltage)}"
  }
}

// A regulator's kind bounds its input at one end, unless its range is stricter there.
fn needed_input(regulator: Regulator) -> Text {
  proved require can_ever_run(regulator)

  (output, range) = (regulator.voltage, regulator.input)
  var lower = range.low.map(low => Bound.at_least(low))
  var upper = range.high.map(high => Bound.at_most(high))
  match regulator.kind {
    :buck => if (range.low else output) <= output { lower = :more_than(output) }
    :boost => if (range.high else output) >= output { upper = :less_than(output) }
    :linear => lower = :at_least(max(output + dropout, range.low else 0))
  }

  if (lower, upper) is (some(:at_least(low)), some(:at_most(high))) { return span(low, high) }

  [lower, upper].filter_map(bound => bound?.words()).join(" and ")
}

// Names the two figures that leave a regulator no voltage. It's none for a part that has one.
fn clash(phone: Phone, part: Part) -> Text? {
  claim (result is not none) == (part is :regulator(at) and not can_ever_run(phone.regulators[at]))

  :regulator(index) = part else return none
  regulator = phone.regulators[index]
  if can_ever_run(regulator) { return none }

  low = match regulator.input.low {
    some(voltage) => "its {end_name(part, :low)} of {figures.voltage(voltage)}"
    none => "the page's lowest voltage of {figures.voltage(lowest_voltage)}"
  }

  high = match regulator.input.high {
    some(voltage) => "its {end_name(part, :high)} of {figures.voltage(voltage)}"
    none => "the page's highest voltage of {figures.voltage(highest_voltage)}"
  }

  conflict = match regulator.kind {
    :buck => "steps down, but {high} isn't above"
    :boost => "steps up, but {low} isn't below"
    :linear => "drops at least {figures.voltage(dropout)}, but {high} isn't that far above"
  }

  "{regulator.name} {conflict} its output of {figures.voltage(regulator.voltage)}, so no supply can run it."
}

pub fn where_to_drop(phone: Phone, part: Part) -> Text {
  clash(phone, part) else "Drop it on a supply of {needed_voltage(phone, part)}."
}

fn mismatch(phone: Phone, part: Part, supply: Supply) -> Text {
  if clash(phone, part) is some(reason) { return reason }

  (name, needs) = (phone.part_name(part), needed_voltage(phone, part))
  (source, voltage) = (phone.name_of(supply), phone.voltage_of(supply))
  if part is :regulator(index) and not phone.regulators[index].input.has(voltage) {
    return "{name} can't run from {source}'s {figures.voltage(voltage)}. It needs {needs}."
  }

  "{name} needs {needs}, and {source} gives {figures.voltage(voltage)}."
}

pub fn crossing(part: Part, crossed: Crossing) -> Text {
  (side, other) = if crossed.typed == :low { ("above", End.high) } else { ("below", End.low) }
  obstacle = "{end_name(part, other)} of {figures.voltage(crossed.other)}"
  "{end_name(part, crossed.typed)} can't be {side} the {obstacle}. Change that first."
}

// Such as "1.28 A in Photos, over its limit of 1 A".
fn excess(phone: Phone, peak: Peak) -> Text {
  (microamps, limit) = (peak.current(phone), phone.limit_of(peak.supply))

  // Three figures could make a current that's just over its limit look as if it weren't.
  is_close = microamps < F64(limit) * 1.01
  current = if is_close {
    figures.rating(microamps.ceil().to_int_clamped())
  } else {
    figures.current(microamps)
  }

  "{current} in {phone.activities[peak.activity].name}, over its limit of {figures.rating(limit)}"
}

pub fn problem(phone: Phone, found: Problem) -> Text {
  match found {
    :wrong_voltage(part) => mismatch(phone, part, phone.supply_of(part))
    :overload(peak) => "{phone.name_of(peak.supply)} carries {excess(phone, peak)}."
  }
}

pub fn pinned(phone: Phone, part: Part) -> Text {
  "{phone.part_name(part)} is pinned to {phone.name_of(phone.supply_of(part))}."
}

pub fn refusal(phone: Phone, part: Part, to: Supply, obstacle: Obstacle) -> Text {
  match obstacle {
    :already_there => "{phone.part_name(part)} is already on {phone.name_of(to)}."
    :pinned => pinned(phone, part)
    :feeds_itself => "{phone.part_name(part)} can't get its power from something that it feeds."
    :stalled(index) => {
      cause = mismatch(phone, :regulator(index), phone.regulators[index].supply)
      "{phone.name_of(to)} isn't working. {cause}"
    }
    :wrong_voltage => mismatch(phone, part, to)
    :overload(peak) => "{phone.name_of(peak.supply)} would carry {excess(phone, peak)}."
  }
}

pub fn short_refusal(obstacle: Obstacle) -> Str {
  match obstacle {
    :already_there => "Wired here"
    :pinned => "Part is pinned"
    :feeds_itself => "Would loop"
    :stalled(_) => "Not working"
    :wrong_voltage => "Wrong voltage"
    :overload(_) => "Over a limit"
  }
}

// A sentence for each regulator that can now sleep, and then for each that has to wake.
pub fn sleep_notes(outcome: Outcome) -> List<Text> {
  phone = outcome.after.phone
  var sleepers = List<Text>(), wakers = List<Text>()
  for change in outcome.sleep_changes {
    supply = phone.supply_at(:part(change.id)) else panic("a move keeps every regulator")
    sleeps = outcome.after.flows.map(flow => flow.delivered_by(supply) == 0)
    if not change.can_sleep_in.is_empty() {
      when = during(phone, change.can_sleep_in, sleeps)
      sleepers.push("{change.name} can now sleep {when}.")
    }

    if not change.must_wake_in.is_empty() {
      when = during(phone, change.must_wake_in, sleeps.map(it => not it))
      wakers.push("{change.name} has to wake {when}.")
    }
  }

  sleepers + wakers
}

// Names the activities in which something has become true, or if that's much shorter, those in
// which it still isn't. It may have been true in others already, so `is_true_in` has them all.
fn during(phone: Phone, changed: [Size], is_true_in: [Bool]) -> Text {
  var named = List<Text>(), exceptions = List<Text>()
  for index, activity in phone.activities {
    if changed.has(index) { named.push(activity.name) }
    if not is_true_in[index] { exceptions.push(activity.name) }
  }

  is_long = named.size > 3 or named.size == phone.activities.size
  if not is_long or exceptions.size > 2 { return "in {figures.listed(named)}" }
  if exceptions.is_empty() { "all day" } else { "in everything but {figures.listed(exceptions)}" }
}
