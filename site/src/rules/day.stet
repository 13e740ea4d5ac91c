// A phone's typical day, and how long its battery lasts on such days.
import ./flow { Flow, is_solution, solve }
import ./phone { Phone }
import ./units { NanowattMinutes, minutes_a_day }

// A phone, with the flow in each of its activities.
pub type Day { pub readonly phone: Phone, pub readonly flows: List<Flow> }
  claim @flows.size == @phone.activities.size
  claim every activity, flow in @flows { flow == solve(@phone, activity) }
  claim every activity, flow in @flows { is_solution(@phone, activity, flow) }

pub fn Day.new(take phone: Phone) -> Day {
  claim result.phone == phone

  flows = List.filled_by(phone.activities.size, activity => solve(phone, activity))
  Day { phone, flows }
}

pub fn Day.energy_in(self, activity: Size) -> NanowattMinutes {
  @flows[activity].battery * @phone.activities[activity].minutes
}

// What the battery gives in a day, in nanowatt-minutes.
pub spec fn daily_energy(day: Day) -> Int {
  range_list(0, day.flows.size).sum(it => day.flows[it].battery * day.phone.activities[it].minutes)
}

// The days that the battery's nanowatt-minutes last, in minutes. It's 0 if the phone draws nothing.
pub spec fn minutes_of_life(day: Day) -> Int {
  nanowatt_hours = day.phone.battery.capacity * 1000 * day.phone.battery.voltage
  if daily_energy(day) <= 0 { 0 } else { nanowatt_hours * 60 * 24 * 60 / daily_energy(day) }
}

pub fn Day.energy(self) -> NanowattMinutes {
  claim result == daily_energy(self)

  List.filled_by(@flows.size, activity => @energy_in(activity)).sum()
}

// A milliamp-hour times a millivolt is a microwatt-hour.
pub fn Day.stored_energy(self) -> NanowattMinutes {
  @phone.battery.capacity * @phone.battery.voltage * 1000 * 60
}

// The whole minutes that a full battery lasts at the day's average power. It's none if the phone
// draws nothing.
pub fn Day.life(self) -> Int? {
  claim (result is none) == (daily_energy(self) == 0)
  claim if result is some(minutes) { minutes == minutes_of_life(self) }

  @minutes_at(@energy())
}

// The same for a phone that's left in one activity.
pub fn Day.life_in(self, activity: Size) -> Int? {
  @minutes_at(@flows[activity].battery * minutes_a_day)
}

fn Day.minutes_at(self, energy_a_day: NanowattMinutes) -> Int? {
  if energy_a_day == 0 { return none }
  @stored_energy() * minutes_a_day / energy_a_day
}

pub fn Day.minutes_asleep(self, regulator: Size) -> Int {
  var minutes = 0
  for activity, flow in @flows {
    if flow.is_asleep(regulator) { minutes += @phone.activities[activity].minutes }
  }

  minutes
}
