// Phones for the tests of the other modules.
import ./curve { Curve, Point, max_points }
import ./parts { Activity, Battery, Component, Draw, Kind, Part, Regulator, Supply }
import ./phone { Design, Phone, max_activities, max_components, max_regulators }
import ./units { Microamps, Millivolts, VoltageRange }

// These are positions in the lists of `small_design`.
pub const boost = 0
pub const linear = 1
pub const buck = 2
pub const sensor = 0
pub const camera = 1
pub const chip = 2
pub const radio = 3
pub const standby = 0
pub const photos = 1

// Its numbers are round, so that every answer can be worked out by hand.
//
//     Battery 4 V ─┬─ Boost 5 V, 80% ── Linear 2.5 V ─┬─ Sensor
//                  │                                  └─ Camera
//                  ├─ Buck 2 V, 50% ── Chip
//                  └─ Radio
pub fn small_design() -> Design {
  Design {
    battery: Battery { capacity: 1000, voltage: 4000, limit: 2_000_000 },
    regulators: [
      regulator(1, "Boost", :battery, :boost, 5000, limit: 500_000, idle: 1000, percent: 80),
      regulator(2, "Linear", :regulator(0), :linear, 2500, limit: 300_000, idle: 200, percent: 90),
      regulator(3, "Buck", :battery, :buck, 2000, limit: 150_000, idle: 50, percent: 50),
    ],
    components: [
      component(4, "Sensor", :regulator(1), (1800, 3600), [40, 40]),
      component(5, "Camera", :regulator(1), (2000, 2800), [0, 199_960]),
      component(6, "Chip", :regulator(2), (1800, 2500), [1000, 100_000]),
      component(7, "Radio", :battery, (3000, 5000), [500, 0]),
    ],
    activities: [
      Activity { id: 8, name: "Standby", minutes: 1380 },
      Activity { id: 9, name: "Photos", minutes: 60 },
    ],
  }
}

pub fn small_phone() -> Phone { checked(small_design()) }

// Nothing is ever awake, and the radio leaks 2 mW from the battery, which lasts 2,000 hours.
pub fn leaking_design() -> Design {
  var design = small_design()
  for edit component in design.components {
    for edit draw in component.draws { draw.is_awake = false }
  }

  design.components[radio].off_current = 500
  design
}

pub fn checked(design: Design) -> Phone { Phone.of(design) else panic("the sample is unsound") }

pub fn part_named(phone: Phone, name: Str) -> Part {
  phone.parts().first_where(it => phone.part_name(it) == name) else panic("no such part")
}

pub fn supply_named(phone: Phone, name: Str) -> Supply {
  phone.supplies().first_where(it => phone.name_of(it) == name) else panic("no such supply")
}

fn regulator(
  id: Int,
  name: Str,
  supply: Supply,
  kind: Kind,
  voltage: Millivolts,
  limit: Microamps = 1,
  idle: Int = 0,
  percent: Int = 100,
) -> Regulator {
  curve = Curve { points: [Point { current: 1000, efficiency: percent * 100 }] }
  Regulator { id, name, supply, kind, voltage, limit, idle, curve }
}

fn component(id: Int, name: Str, supply: Supply, range: (Int, Int), currents: [Int]) -> Component {
  draws = currents.map(current => Draw { is_awake: current > 0, current: max(current, 1) })
  Component { id, name, supply, range: VoltageRange { low: range.0, high: range.1 }, draws }
}

// As many parts as a phone can have, each of which could go on any supply.
pub fn largest_design() -> Design {
  activities = List.filled_by(max_activities, index => {
    Activity { id: 300 + index, name: "Activity {index}", minutes: 1440 / max_activities }
  })

  Design {
    battery: Battery { capacity: 5000, voltage: 4000, limit: 10_000_000 },
    regulators: List.filled_by(max_regulators, index => {
      regulator(
        100 + index,
        "Buck {index}",
        :battery,
        :buck,
        3900 - 100 * index,
        limit: 10_000_000,
        idle: 50,
        percent: 90,
      )
    }),
    components: List.filled_by(max_components, index => {
      currents = List.filled_by(max_activities, activity => (index + activity) % 4 * 3000)
      component(
        200 + index,
        "Part {index}",
        :regulator(index % max_regulators),
        (1000, 5000),
        currents,
      )
    }),
    activities,
  }
}

// Planning has the most to try here. The regulators are in pairs with four or five components each,
// of which a different three are awake in each activity, so nearly 200 groups could go anywhere.
// Single moves gain most, so there's a step for each move.
pub fn hardest_design() -> Design {
  var design = largest_design()
  design.battery.capacity = 50_000
  points =
    List.filled_by(max_points, at => Point { current: 3.pow(at + 3), efficiency: 7000 + 200 * at })
  for index, edit regulator in design.regulators {
    regulator.curve = Curve { points }
    if index % 2 == 1 { regulator.supply = :regulator(index - 1) }
  }

  asleep = [(0, 1), (0, 2), (0, 3), (0, 4), (1, 2), (1, 3), (1, 4), (2, 3), (2, 4), (3, 4)]
  for index, edit component in design.components {
    component.supply = :regulator(index / 5 * 2 + 1)
    component.draws = List.filled_by(max_activities, activity => Draw {
      is_awake: index % 5 != asleep[activity].0 and index % 5 != asleep[activity].1,
      current: if index % 5 == 0 { 200_000 } else { 1000 },
    })
  }

  design
}
