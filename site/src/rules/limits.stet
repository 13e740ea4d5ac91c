// The voltage ranges and current limits that a phone's wiring has to respect.
import ./day { Day }
import ./parts { Part, Regulator, Supply }
import ./phone { Phone }
import ./units { Millivolts, Nanowatts }

// A linear regulator needs this many millivolts more than it puts out.
pub const dropout = 100

pub fn can_run_from(regulator: Regulator, input: Millivolts) -> Bool {
  match regulator.kind {
    :buck => input > regulator.voltage
    :boost => input < regulator.voltage
    :linear => input >= regulator.voltage + dropout
  }
}

pub fn accepts(phone: Phone, part: Part, supply: Supply) -> Bool {
  match part {
    :component(index) => phone.components[index].range.has(phone.voltage_of(supply))
    :regulator(index) => can_run_from(phone.regulators[index], phone.voltage_of(supply))
  }
}

// Limits are compared as power, since dividing by the voltage would round a current.
pub fn rated_power(phone: Phone, supply: Supply) -> Nanowatts {
  phone.limit_of(supply) * phone.voltage_of(supply)
}

// The most that a supply is asked for, and the activity in which that happens.
pub data Peak { supply: Supply, activity: Size, power: Nanowatts }

pub fn peak_of(day: Day, supply: Supply) -> Peak {
  activity =
    day.flows.find_max_by(flow => flow.delivered_by(supply)) else panic("a day isn't empty")
  Peak { supply, activity, power: day.flows[activity].delivered_by(supply) }
}

// Something that's wrong with a phone as it stands. Typing a figure can cause one, since several
// figures often have to change together, but a move can't.
pub type Problem = wrong_voltage(Part) | overload(Peak)

pub fn problems_in(day: Day) -> List<Problem> {
  phone = day.phone
  var problems = List<Problem>()
  for supply in phone.supplies() {
    peak = peak_of(day, supply)
    if peak.power > rated_power(phone, supply) { problems.push(:overload(peak)) }
  }

  for part in phone.parts() {
    if not accepts(phone, part, phone.supply_of(part)) { problems.push(:wrong_voltage(part)) }
  }

  problems
}
