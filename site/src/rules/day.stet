// A phone's typical day, and how long its battery lasts on such days.
import ./flow { Flow, is_solution, solve }
import ./phone { Phone }
import ./units { NanowattMinutes, minutes_a_day }

// A phone, with the flow in each of its activities.
pub type Day { pub readonly phone: Phone, pub readonly flows: List<Flow> }
  claim @flows.size == @phone.activities.size
  claim every activity, flow in @flows { flow == solve(@phone, activity) }
  claim every activity, flow in @flows { is_solution(@phone, activity, flow) }

pub fn Day.new(take phone: Phone) -> Day {
  claim result.phone == phone

  flows = List.filled_by(phone.activities.size, activity => solve(phone, activity))
  Day { phone, flows }
}

pub fn Day.energy_in(self, activity: Size) -> NanowattMinutes {
  @flows[activity].battery * @phone.activities[activity].minutes
}

pub fn Day.energy(self) -> NanowattMinutes {
  List.filled_by(@flows.size, activity => @energy_in(activity)).sum()
}

// A milliamp-hour times a millivolt is a microwatt-hour.
pub fn Day.stored_energy(self) -> NanowattMinutes {
  @phone.battery.capacity * @phone.battery.voltage * 1000 * 60
}

// The whole minutes that a full battery lasts at the day's average power. It's none if the phone
// draws nothing.
pub fn Day.life(self) -> Int? { @minutes_at(@energy()) }

// The same for a phone that's left in one activity.
pub fn Day.life_in(self, activity: Size) -> Int? {
  @minutes_at(@flows[activity].battery * minutes_a_day)
}

fn Day.minutes_at(self, energy_a_day: NanowattMinutes) -> Int? {
  if energy_a_day == 0 { return none }
  @stored_energy() * minutes_a_day / energy_a_day
}

pub fn Day.minutes_asleep(self, regulator: Size) -> Int {
  var minutes = 0
  for activity, flow in @flows {
    if flow.is_asleep(regulator) { minutes += @phone.activities[activity].minutes }
  }

  minutes
}
