// Adding to a phone, and taking things out of it. Each edit makes a new phone through `Phone.of`,
// so none can leave it unsound.
import ./curve { Curve, Point }
import ./limits { can_run_from }
import ./order
import ./parts { Activity, Battery, Component, Draw, Id, Part, Regulator, Supply }
import ./phone { Design, Phone }
import ./units { InputRange, Minutes, VoltageRange, highest_voltage, lowest_voltage, minutes_a_day }

const new_draw = Draw { is_awake: false, current: 1000 }

const typical_curve = Curve {
  points: [
    Point { current: 100, efficiency: 6000 },
    Point { current: 10_000, efficiency: 8500 },
    Point { current: 1_000_000, efficiency: 9000 },
  ],
}

pub fn changed(phone: Phone, change: fn(edit Design)) -> Phone {
  var design = phone.design()
  change(edit design)
  Phone.of(design) else panic("an edit left the phone unsound")
}

pub fn bare_phone() -> Phone {
  design = Design {
    battery: Battery { capacity: 4000, voltage: 3850, limit: 5_000_000 },
    regulators: [],
    components: [],
    activities: [Activity { id: 0, name: "Standby", minutes: minutes_a_day }],
  }

  Phone.of(design) else panic("a bare phone is sound")
}

// The id that the next thing to be added will get.
pub fn free_id(phone: Phone) -> Id {
  taken = phone.design().ids()
  var id: Id = 0
  while taken.has(id) { id += 1 }

  id
}

fn free_name(stem: Str, taken: [Text]) -> Text {
  var number = 1
  while taken.has("{stem} {number}") { number += 1 }

  "{stem} {number}"
}

// A new component suits its supply, and is off with no leak, so adding it breaks no limit.
pub fn with_component(phone: Phone, supply: Supply) -> Phone {
  claim result.components.last() is some(added)
    and result.design() == Design { ..phone.design(), components: phone.components + [added] }
    and added.supply == supply
    and added.range.has(phone.voltage_of(supply))
    and added.off_current == 0
    and every draw in added.draws { not draw.is_awake }

  voltage = phone.voltage_of(supply)
  component = Component {
    id: free_id(phone),
    name: free_name("Component", phone.components.map(it => it.name)),
    supply,
    range: VoltageRange {
      low: max(voltage * 9 / 10, lowest_voltage),
      high: min(voltage * 11 / 10, highest_voltage),
    },
    draws: List.filled(phone.activities.size, new_draw),
  }

  changed(phone, design => design.components.push(component))
}

pub fn with_regulator(phone: Phone, supply: Supply) -> Phone {
  claim result.regulators.last() is some(added)
    and result.design() == Design { ..phone.design(), regulators: phone.regulators + [added] }
    and added.supply == supply
    and can_run_from(added, phone.voltage_of(supply))
    and added.input == InputRange {}

  steps_down = phone.voltage_of(supply) > 1800
  regulator = Regulator {
    id: free_id(phone),
    name: free_name("Regulator", phone.regulators.map(it => it.name)),
    supply,
    kind: if steps_down { :buck } else { :boost },
    voltage: if steps_down { 1800 } else { 3300 },
    limit: 500_000,
    idle: 30,
    curve: typical_curve,
  }

  changed(phone, design => design.regulators.push(regulator))
}

pub fn with_pin(phone: Phone, part: Part, is_pinned: Bool) -> Phone {
  claim result.is_pinned(part) == is_pinned

  changed(phone, design => match part {
    :component(index) => design.components[index].is_pinned = is_pinned
    :regulator(index) => design.regulators[index].is_pinned = is_pinned
  })
}

// A regulator that feeds something stays, since that would be left without a supply.
pub fn can_remove(phone: Phone, part: Part) -> Bool {
  :regulator(index) = part else return true
  phone.parts_on(:regulator(index)).is_empty()
}

spec fn all_but(gone: Size, count: Size) -> List<Size> {
  List<Size>.filled_by(max(count - 1, 0), index => if index < gone { index } else { index + 1 })
}

pub fn without_part(phone: Phone, part: Part) -> Phone {
  require can_remove(phone, part)

  // Only that part goes. The rest keep their figures, their order and their supplies.
  claim match part {
    :component(index) => result.design()
      == Design { ..phone.design(), components: phone.components.without(index) }
    :regulator(index) => order.is_rearranged(phone, result, all_but(index, phone.regulators.size))
  }

  match part {
    :component(index) => changed(phone, design => { design.components.remove(index) })
    :regulator(index) => {
      var positions = List<Size>.filled_by(phone.regulators.size, position => position)
      positions.remove(index)
      order.keep_regulators(phone, positions)
    }
  }
}

pub fn with_activity(phone: Phone) -> Phone {
  name = free_name("Activity", phone.activities.map(it => it.name))
  changed(phone, design => {
    design.activities.push(Activity { id: free_id(phone), name, minutes: 0 })

    // It starts out like the first activity, since what's awake on standby is usually always awake.
    for edit component in design.components { component.draws.push(component.draws[0]) }
  })
}

// The first activity has whatever is left of the day, so it gives and takes the others' minutes.
pub fn most_minutes(phone: Phone, activity: Size) -> Minutes {
  require activity > 0

  phone.activities[0].minutes + phone.activities[activity].minutes
}

pub fn with_minutes(phone: Phone, activity: Size, minutes: Minutes) -> Phone {
  require 0 < activity < phone.activities.size and minutes <= most_minutes(phone, activity)

  changed(phone, design => {
    design.activities[0].minutes = most_minutes(phone, activity) - minutes
    design.activities[activity].minutes = minutes
  })
}

pub fn without_activity(phone: Phone, activity: Size) -> Phone {
  changed(with_minutes(phone, activity, 0), design => {
    design.activities.remove(activity)
    for edit component in design.components { component.draws.remove(activity) }
  })
}
