// The voltage ranges and current limits that a phone's wiring has to respect.
import ./day { Day }
import ./parts { Part, Regulator, Supply }
import ./phone { Phone }
import ./units { InputRange, Millivolts, Nanowatts, highest_voltage, lowest_voltage }

// A linear regulator needs this many millivolts more than it puts out.
pub const dropout = 100

pub fn can_run_from(regulator: Regulator, input: Millivolts) -> Bool {
  claim if result and regulator.input.low is some(low) { input >= low }
  claim if result and regulator.input.high is some(high) { input <= high }

  // A regulator with no range, as in an older phone, goes by its kind alone.
  claim if regulator.input == InputRange {} {
    result == match regulator.kind {
      :buck => input > regulator.voltage
      :boost => input < regulator.voltage
      :linear => input - regulator.voltage >= 100
    }
  }

  regulator.input.has(input) and match regulator.kind {
    :buck => input > regulator.voltage
    :boost => input < regulator.voltage
    :linear => input >= regulator.voltage + dropout
  }
}

// Whether a regulator's kind, output and input range leave any voltage that it could run from.
pub fn can_ever_run(regulator: Regulator) -> Bool {
  claim result == any input: Millivolts { can_run_from(regulator, input) }

  can_run_from(regulator, regulator.input.low else lowest_voltage)
    or can_run_from(regulator, regulator.input.high else highest_voltage)
}

pub fn accepts(phone: Phone, part: Part, supply: Supply) -> Bool {
  match part {
    :component(index) => phone.components[index].range.has(phone.voltage_of(supply))
    :regulator(index) => can_run_from(phone.regulators[index], phone.voltage_of(supply))
  }
}

// A regulator that can't run from its input, and so leaves `supply` without its voltage. It may be
// `supply` itself. If there are several, it's the one nearest the battery.
pub fn stalled_above(phone: Phone, supply: Supply) -> Size? {
  for index, regulator in phone.regulators {
    is_stalled = not accepts(phone, :regulator(index), regulator.supply)
    if is_stalled and phone.feeds(:regulator(index), supply) { return index }
  }

  none
}

// Limits are compared as power, since dividing by the voltage would round a current.
pub fn rated_power(phone: Phone, supply: Supply) -> Nanowatts {
  phone.limit_of(supply) * phone.voltage_of(supply)
}

// The most that a supply is asked for, and the activity in which that happens.
pub data Peak { supply: Supply, activity: Size, power: Nanowatts }

pub fn Peak.current(self, phone: Phone) -> F64 { phone.current_of(@supply, F64(@power)) }

pub fn peak_of(day: Day, supply: Supply) -> Peak {
  claim result.supply == supply and result.activity < day.flows.size
  claim result.power == day.flows[result.activity].delivered_by(supply)
  claim every flow in day.flows { flow.delivered_by(supply) <= result.power }

  activity =
    day.flows.find_max_by(flow => flow.delivered_by(supply)) else panic("a day isn't empty")
  Peak { supply, activity, power: day.flows[activity].delivered_by(supply) }
}

// Something that's wrong with a phone as it stands. Typing a figure can cause one, since several
// figures often have to change together, but a move can't.
pub type Problem = wrong_voltage(Part) | overload(Peak)

spec fn is_real(day: Day, problem: Problem) -> Bool {
  match problem {
    :wrong_voltage(part) => not accepts(day.phone, part, day.phone.supply_of(part))
    :overload(peak) => peak.activity < day.flows.size
      and peak.power == day.flows[peak.activity].delivered_by(peak.supply)
      and peak.power > day.phone.limit_of(peak.supply) * day.phone.voltage_of(peak.supply)
  }
}

spec fn is_within_limit_or_flagged(day: Day, supply: Supply, problems: [Problem]) -> Bool {
  (every flow in day.flows {
    flow.delivered_by(supply) <= day.phone.limit_of(supply) * day.phone.voltage_of(supply)
  }) or any problem in problems { problem is :overload(peak) and peak.supply == supply }
}

pub fn problems_in(day: Day) -> List<Problem> {
  claim every problem in result { is_real(day, problem) }

  // None is missed.
  claim every supply in day.phone.supplies() { is_within_limit_or_flagged(day, supply, result) }
  claim every part in day.phone.parts() {
    accepts(day.phone, part, day.phone.supply_of(part)) or result.has(:wrong_voltage(part))
  }

  phone = day.phone
  (supplies, parts) = (phone.supplies(), phone.parts())
  var problems = List<Problem>()
  for rank, supply in supplies {
    invariant every done in supplies[..rank] { is_within_limit_or_flagged(day, done, problems) }

    peak = peak_of(day, supply)
    if peak.power > rated_power(phone, supply) { problems.push(:overload(peak)) }
  }

  for at, part in parts {
    invariant every done in parts[..at] {
      accepts(phone, done, phone.supply_of(done)) or problems.has(:wrong_voltage(done))
    }

    if not accepts(phone, part, phone.supply_of(part)) { problems.push(:wrong_voltage(part)) }
  }

  problems
}
