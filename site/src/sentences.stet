// What the page says about moves and problems.
import ./figures
import ./rules/limits { dropout }
import ./rules/moves { Obstacle, Outcome }
import ./rules/parts { Part, Supply }
import ./rules/phone { Phone }

// The voltages that a part can run from.
pub fn needed_voltage(phone: Phone, part: Part) -> Text {
  match part {
    :component(index) => {
      range = phone.components[index].range
      if range.low == range.high { return figures.voltage(range.low) }
      "{figures.decimal(range.low, 3)} to {figures.voltage(range.high)}"
    }
    :regulator(index) => {
      output = phone.regulators[index].voltage
      match phone.regulators[index].kind {
        :buck => "more than {figures.voltage(output)}"
        :boost => "less than {figures.voltage(output)}"
        :linear => "at least {figures.voltage(output + dropout)}"
      }
    }
  }
}

pub fn mismatch(phone: Phone, part: Part, supply: Supply) -> Text {
  needs = "{phone.part_name(part)} needs {needed_voltage(phone, part)}"
  "{needs}, and {phone.name_of(supply)} gives {figures.voltage(phone.voltage_of(supply))}."
}

pub fn overload(name: Str, activity: Str, microamps: F64, limit: Int, verb: Str) -> Text {
  // Three figures could make a current that's just over its limit look as if it weren't.
  is_close = microamps < F64(limit) * 1.01
  current = if is_close {
    figures.rating(microamps.ceil().to_int_clamped())
  } else {
    figures.current(microamps)
  }

  "{name} {verb} {current} in {activity}, over its limit of {figures.rating(limit)}."
}

pub fn refusal(phone: Phone, part: Part, to: Supply, obstacle: Obstacle) -> Text {
  match obstacle {
    :already_there => "{phone.part_name(part)} is already on {phone.name_of(to)}."
    :feeds_itself => "{phone.part_name(part)} can't get its power from something that it feeds."
    :stalled(index) => {
      cause = mismatch(phone, :regulator(index), phone.regulators[index].supply)
      "{phone.name_of(to)} isn't working. {cause}"
    }
    :wrong_voltage => mismatch(phone, part, to)
    :overload(worst) => {
      activity = phone.activities[worst.activity].name
      overload(worst.name, activity, worst.microamps, worst.limit, "would carry")
    }
  }
}

pub fn short_refusal(obstacle: Obstacle) -> Str {
  match obstacle {
    :already_there => "Wired here"
    :feeds_itself => "Would loop"
    :stalled(_) => "Not working"
    :wrong_voltage => "Wrong voltage"
    :overload(_) => "Over a limit"
  }
}

// A sentence for each regulator that can now sleep, and then for each that has to wake.
pub fn sleep_notes(outcome: Outcome) -> List<Text> {
  phone = outcome.after.phone
  var sleepers = List<Text>(), wakers = List<Text>()
  for change in outcome.sleep_changes {
    supply = phone.supply_at(:part(change.id)) else panic("a move keeps every regulator")
    sleeps = outcome.after.flows.map(flow => flow.delivered_by(supply) == 0)
    if not change.can_sleep_in.is_empty() {
      sleepers.push("{change.name} can now sleep {during(phone, change.can_sleep_in, sleeps)}.")
    }

    if not change.must_wake_in.is_empty() {
      wakes = sleeps.map(it => not it)
      wakers.push("{change.name} has to wake {during(phone, change.must_wake_in, wakes)}.")
    }
  }

  sleepers + wakers
}

// Names the activities in which something has become true, or if that's much shorter, those in
// which it still isn't. It may have been true in others already, so `is_true_in` has them all.
fn during(phone: Phone, changed: [Size], is_true_in: [Bool]) -> Text {
  var named = List<Text>(), exceptions = List<Text>()
  for index, activity in phone.activities {
    if changed.has(index) { named.push(activity.name) }
    if not is_true_in[index] { exceptions.push(activity.name) }
  }

  is_long = named.size > 3 or named.size == phone.activities.size
  if not is_long or exceptions.size > 2 { return "in {figures.listed(named)}" }
  if exceptions.is_empty() { "all day" } else { "in everything but {figures.listed(exceptions)}" }
}
