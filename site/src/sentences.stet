// What the page says about moves and problems.
import ./figures
import ./rules/limits { dropout }
import ./rules/moves { Obstacle, SleepChange }
import ./rules/parts { Part, Supply }
import ./rules/phone { Phone }

// The voltages that a part can run from.
pub fn needed_voltage(phone: Phone, part: Part) -> Text {
  match part {
    :component(index) => {
      range = phone.components[index].range
      if range.low == range.high { return figures.voltage(range.low) }
      "{figures.decimal(range.low, 3)} to {figures.voltage(range.high)}"
    }
    :regulator(index) => {
      output = phone.regulators[index].voltage
      match phone.regulators[index].kind {
        :buck => "more than {figures.voltage(output)}"
        :boost => "less than {figures.voltage(output)}"
        :linear => "at least {figures.voltage(output + dropout)}"
      }
    }
  }
}

pub fn mismatch(phone: Phone, part: Part, supply: Supply) -> Text {
  needs = "{phone.part_name(part)} needs {needed_voltage(phone, part)}"
  "{needs}, and {phone.name_of(supply)} gives {figures.voltage(phone.voltage_of(supply))}."
}

pub fn overload(name: Str, activity: Str, microamps: F64, limit: Int, verb: Str) -> Text {
  // Three figures could make a current that's just over its limit look as if it weren't.
  is_close = microamps < F64(limit) * 1.01
  current = if is_close {
    figures.rating(microamps.ceil().to_int_clamped())
  } else {
    figures.current(microamps)
  }

  "{name} {verb} {current} in {activity}, over its limit of {figures.rating(limit)}."
}

pub fn refusal(phone: Phone, part: Part, to: Supply, obstacle: Obstacle) -> Text {
  match obstacle {
    :already_there => "{phone.part_name(part)} is already on {phone.name_of(to)}."
    :feeds_itself => "{phone.part_name(part)} can't get its power from something that it feeds."
    :stalled(index) => {
      cause = mismatch(phone, :regulator(index), phone.regulators[index].supply)
      "{phone.name_of(to)} isn't working. {cause}"
    }
    :wrong_voltage => mismatch(phone, part, to)
    :overload(worst) => {
      activity = phone.activities[worst.activity].name
      overload(worst.name, activity, worst.microamps, worst.limit, "would carry")
    }
  }
}

pub fn short_refusal(obstacle: Obstacle) -> Str {
  match obstacle {
    :already_there => "Wired here"
    :feeds_itself => "Would loop"
    :stalled(_) => "Not working"
    :wrong_voltage => "Wrong voltage"
    :overload(_) => "Over a limit"
  }
}

// A sentence for each regulator that can now sleep, and then for each that has to wake.
pub fn sleep_notes(phone: Phone, changes: [SleepChange]) -> List<Text> {
  sleepers = changes.filter(change => not change.can_sleep_in.is_empty())
  wakers = changes.filter(change => not change.must_wake_in.is_empty())
  sleepers.map(it => "{it.name} can now sleep {during(phone, it.can_sleep_in)}.")
    + wakers.map(it => "{it.name} has to wake {during(phone, it.must_wake_in)}.")
}

// Names some of the phone's activities, or the others if that's much shorter.
pub fn during(phone: Phone, chosen: [Size]) -> Text {
  var named = List<Text>(), others = List<Text>()
  for index, activity in phone.activities {
    if chosen.has(index) { named.push(activity.name) } else { others.push(activity.name) }
  }

  if others.is_empty() { return "all day" }
  if named.size > 3 and others.size <= 2 { return "in everything but {figures.listed(others)}" }
  "in {figures.listed(named)}"
}
