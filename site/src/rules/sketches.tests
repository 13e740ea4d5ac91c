// Generated phones, of every size that the page allows.
import random { Rng }
import ./curve { Curve, Point }
import ./day { Day }
import ./limits { peak_of }
import ./parts { Activity, Battery, Component, Draw, BackgroundCurrent, Kind, Regulator, Supply }
import ./phone { Design, Phone, max_activities, max_components, max_regulators }
import ./samples { checked }
import ./units {
  InputRange, Microamps, Millivolts, Minutes, VoltageRange, highest_current, minutes_a_day,
}

// The generator seldom hits on a sound phone, so it makes one of these, and `phone()` wires it up.
// Its own figures are extreme, but its lists are short and few of its parts could be moved. So the
// other two kinds are grown from a seed, and `full` has as much of everything as a phone can.
pub type Sketch = extreme(Pieces) | likely(seed: u32) | full(seed: u32)

pub fn Sketch.phone(self) -> Phone {
  match self {
    :extreme(pieces) => pieces.phone()
    :likely(seed) => {
      var rng = random.new(seed)
      regulators = rng.below(max_regulators + 1)
      components = rng.below(max_components + 1)
      activities = 1 + rng.below(max_activities)
      grow(edit rng, regulators, components, activities)
    }
    :full(seed) => {
      var rng = random.new(seed)
      grow(edit rng, max_regulators, max_components, max_activities)
    }
  }
}

// Few enough parts for the model to plan quickly, with idle draws that make a group worth moving.
pub fn plannable(seed: u32) -> Phone {
  var rng = random.new(seed)
  (regulators, components, activities) = (2 + rng.below(4), 4 + rng.below(7), 1 + rng.below(3))
  var design = grow(edit rng, regulators, components, activities).design()
  for edit regulator in design.regulators { regulator.idle *= 30 }
  for edit component in design.components {
    component.range = VoltageRange { low: 300, high: if rng.chance(0.5) { 3300 } else { 12_000 } }
    for edit draw in component.draws { draw.current = 1 + draw.current / 100 }
    component.off_current = component.off_current.ceil_div(10)
  }

  checked(design)
}

pub data Pieces {
  battery: Battery,
  regulators: List<(u8, Regulator)>,
  components: List<(u8, VoltageRange, Draw, List<Draw>, BackgroundCurrent)>,
  later_activities: List<Minutes>,
}

fn Pieces.phone(self) -> Phone {
  activities = day_of(@later_activities.first_items(max_activities - 1))
  var design = Design { battery: @battery, regulators: [], components: [], activities }
  for index, (pick, drawn) in @regulators.first_items(max_regulators) {
    design.regulators.push(Regulator { ..drawn, id: 100 + index, supply: pick_supply(pick, index) })
  }

  for index, (pick, range, usual, draws, off_current) in @components.first_items(max_components) {
    design.components.push(Component {
      id: 200 + index,
      name: "Part {index}",
      supply: pick_supply(pick, design.regulators.size),
      range,
      draws: List.filled_by(activities.size, activity => draws.get(activity) else usual),
      off_current,
    })
  }

  checked(design)
}

pub fn pick_supply(pick: u8, regulator_count: Size) -> Supply {
  index = Int(pick) % (regulator_count + 1)
  if index == regulator_count { :battery } else { :regulator(index) }
}

// Each later activity gets what it wants while the day lasts, and the first has the rest.
fn day_of(wanted: [Minutes]) -> List<Activity> {
  var activities: List<Activity> = [Activity { id: 300, name: "Standby", minutes: minutes_a_day }]
  for index, most in wanted {
    minutes = min(most, activities[0].minutes)
    activities[0].minutes -= minutes
    activities.push(Activity { id: 301 + index, name: "Activity {index + 1}", minutes })
  }

  activities
}

const rails = [300, 900, 1200, 1800, 2800, 3300, 5000, 12_000]

// A phone on which many moves are allowed, and many others just miss.
fn grow(edit rng: Rng, regulators: Size, components: Size, activities: Size) -> Phone {
  var design = Design {
    battery: Battery { capacity: 1 + rng.below(50_000), voltage: 3850, limit: highest_current },
    regulators: [],
    components: [],
    activities: day_of(List<Minutes>.filled_by(activities - 1, _ => rng.below(4) * rng.below(100))),
  }

  for index in 0..regulators {
    design.regulators.push(grow_regulator(edit rng, design, index))
  }

  // Some activities have nearly everything off, so that whole branches sleep.
  busyness = List.filled_by(activities, _ => rng.float().pow(2.0))
  for index in 0..components {
    supply = pick_supply(u8(rng.below(256)), regulators)
    (own, other) = (voltage_in(design, supply), rails[rng.below(rails.size)])
    design.components.push(Component {
      id: 200 + index,
      name: "Part {index}",
      supply,
      range: VoltageRange { low: min(own, other), high: max(own, other) },
      draws: busyness.map(odds => Draw { is_awake: rng.chance(odds), current: current(edit rng) }),
    })
  }

  // A third of the phones have no leaks, as an older one has none.
  leakiness = F64(rng.below(3)) * 0.3
  for edit component in design.components {
    if rng.chance(leakiness) { component.off_current = 1 + current(edit rng) / 30 }
  }

  day = Day(checked(design))
  design.battery.limit = limit_near_peak(edit rng, day, :battery)
  for index, edit regulator in design.regulators {
    regulator.limit = limit_near_peak(edit rng, day, :regulator(index))
  }

  for edit regulator in design.regulators {
    regulator.input = range_near(edit rng, day.phone.voltage_of(regulator.supply))
    regulator.is_pinned = rng.chance(0.1)
  }

  for edit component in design.components { component.is_pinned = rng.chance(0.1) }

  checked(design)
}

fn grow_regulator(edit rng: Rng, design: Design, index: Size) -> Regulator {
  is_chained = index > 0 and rng.chance(0.3)
  supply: Supply = if is_chained {
    :regulator(index - 1)
  } else {
    pick_supply(u8(rng.below(256)), index)
  }

  voltage = rails[rng.below(rails.size)]
  steps_down = voltage <= voltage_in(design, supply)
  kind: Kind = if not steps_down { :boost } else if rng.chance(0.5) { :buck } else { :linear }
  points = rng.sample([1, 30, 1000, 20_000, 500_000, 10_000_000], 1 + rng.below(4))
    .map(at => { Point { current: at, efficiency: 5000 + rng.below(5001) } })

  Regulator {
    id: 100 + index,
    name: "Rail {index}",
    supply,
    kind,
    voltage,
    limit: highest_current,
    idle: rng.below(4) * rng.below(300),
    curve: Curve { points },
  }
}

fn voltage_in(design: Design, supply: Supply) -> Millivolts {
  :regulator(index) = supply else return design.battery.voltage
  design.regulators[index].voltage
}

// From 1 µA to 100 mA, with each tenfold step as likely as the next.
fn current(edit rng: Rng) -> Microamps { (10.0).pow(5.0 * rng.float()).to_int_clamped(1, 100_000) }

// Most ends are blank, and a few ranges miss the voltage that their regulator gets.
fn range_near(edit rng: Rng, input: Millivolts) -> InputRange {
  one = if rng.chance(0.9) { input } else { rails[rng.below(rails.size)] }
  other = rails[rng.below(rails.size)]
  InputRange {
    low: if rng.chance(0.3) { min(one, other) } else { none },
    high: if rng.chance(0.3) { max(one, other) } else { none },
  }
}

// A few supplies are overloaded, a few are just full, and the rest have room.
fn limit_near_peak(edit rng: Rng, day: Day, supply: Supply) -> Microamps {
  peak = peak_of(day, supply).power.ceil_div(day.phone.voltage_of(supply))
  limit = match rng.below(10) {
    0 => peak / 2
    1 => peak
    2..=4 => peak * 2
    else => highest_current
  }

  limit.clamp(1, highest_current)
}

test "the grown phones have long chains, faint loads, and activities with no minutes" {
  days = List.filled_by(10, seed => Day(Sketch.full(u32(seed)).phone()))
  expect days.any(day => day.phone.components.any(it => day.phone.path_up(it.supply).size >= 8))
  expect days.any(day => day.flows.any(flow => flow.outputs.any(output => 0 < output < 1000)))
  expect days.any(day => day.phone.activities.any(activity => activity.minutes == 0))
}

test "some have no leaks, and others have leaks that flow and leaks that a sleeping supply stops" {
  days = List.filled_by(10, seed => Day(Sketch.full(u32(seed)).phone()))
  expect days.any(day => day.phone.components.all(it => it.off_current == 0))

  var leaks = List<Int>()
  for day in days {
    for index, component in day.phone.components {
      if component.off_current == 0 or component.draws[0].is_awake { continue }
      leaks.push(day.flows[0].loads[index])
    }
  }

  expect leaks.count(it => it > 0) >= 10 and leaks.count(it => it == 0) >= 10
}
