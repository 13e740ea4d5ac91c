// The power in every wire during one activity, worked out from the loads back to the battery.
import ./loss { Loss, loss_in }
import ./parts { Component, Supply }
import ./phone { Phone, feeds_through }
import ./units { Nanowatts }

pub data Flow {
  // What each component uses, or leaks.
  loads: List<Nanowatts>,
  // What each regulator delivers, and what it wastes in doing so.
  outputs: List<Nanowatts>,
  losses: List<Loss>,
  battery: Nanowatts,
}

pub fn Flow.delivered_by(self, supply: Supply) -> Nanowatts {
  match supply {
    :battery => @battery
    :regulator(index) => @outputs[index]
  }
}

pub fn Flow.is_asleep(self, regulator: Size) -> Bool { @outputs[regulator] == 0 }

fn Flow.draw_from(edit self, supply: Supply, power: Nanowatts) {
  match supply {
    :battery => @battery += power
    :regulator(index) => @outputs[index] += power
  }
}

// Whether anything that `source` feeds is awake.
pub spec fn is_needed(phone: Phone, source: Supply, activity: Size) -> Bool {
  any component in phone.components {
    component.draws[activity].is_awake and phone.feeds(source, component.supply)
  }
}

// Whether a supply gives its voltage. A leak wakes no regulator, and one that's asleep gives none.
pub spec fn is_powered(phone: Phone, supply: Supply, activity: Size) -> Bool {
  supply == :battery or is_needed(phone, supply, activity)
}

// A component draws the same current at any voltage in its range, and so it does when it leaks.
pub spec fn load_of(phone: Phone, index: Size, activity: Size) -> Int {
  component = phone.components[index]
  (draw, voltage) = (component.draws[activity], phone.voltage_of(component.supply))
  if draw.is_awake { return voltage * draw.current }
  if is_powered(phone, component.supply, activity) { voltage * component.off_current } else { 0 }
}

// Whether a component is awake, or has a leak and a voltage to drive it.
pub spec fn draws_power(phone: Phone, component: Component, activity: Size) -> Bool {
  component.draws[activity].is_awake
    or (component.off_current > 0 and is_powered(phone, component.supply, activity))
}

// Whether `flow` has power in just the components that are on or leaking, and in the regulators
// that those which are on need.
pub spec fn shows_sleep(phone: Phone, activity: Size, flow: Flow) -> Bool {
  flow.loads.size == phone.components.size
    and flow.outputs.size == phone.regulators.size
    and every index, load in flow.loads {
      (load > 0) == draws_power(phone, phone.components[index], activity)
    }
    and every index, output in flow.outputs {
      (output > 0) == is_needed(phone, :regulator(index), activity)
    }
}

// What the first `count` components draw straight from `supply`.
pub spec fn loads_on(phone: Phone, loads: [Nanowatts], supply: Supply, count: Int) -> Int {
  require count <= phone.components.size == loads.size

  range_list(0, count).sum(index => {
    if phone.components[index].supply == supply { loads[index] } else { 0 }
  })
}

// What the regulators from `first` onward draw straight from `supply`.
pub spec fn inputs_on(phone: Phone, flow: Flow, supply: Supply, first: Int) -> Int {
  require first >= 0 and flow.outputs.size == flow.losses.size == phone.regulators.size
  decreases phone.regulators.size - first

  if first >= phone.regulators.size { return 0 }
  input_on(phone, flow, supply, first) + inputs_on(phone, flow, supply, first + 1)
}

pub spec fn input_on(phone: Phone, flow: Flow, supply: Supply, index: Int) -> Int {
  if phone.regulators.get(index)?.supply != supply { return 0 }
  loss = flow.losses.get(index) else Loss {}
  (flow.outputs.get(index) else 0) + loss.conversion + loss.idle
}

// Each supply delivers just what's wired to it, and each loss is the one for that output.
pub spec fn is_solution(phone: Phone, activity: Size, flow: Flow) -> Bool {
  activity < phone.activities.size
    and flow.loads.size == phone.components.size
    and flow.outputs.size == flow.losses.size == phone.regulators.size
    and (every index, load in flow.loads { load == load_of(phone, index, activity) })
    and (every supply: Supply {
      if supply.is_before(phone.regulators.size) {
        flow.delivered_by(supply)
          == loads_on(phone, flow.loads, supply, phone.components.size)
            + inputs_on(phone, flow, supply, 0)
      }
    })
    and every index, regulator in phone.regulators {
      flow.losses[index]
        == loss_in(regulator, phone.voltage_of(regulator.supply), flow.outputs[index])
    }
}

pub fn solve(phone: Phone, activity: Size) -> Flow {
  require activity < phone.activities.size
  claim is_solution(phone, activity, result)

  // Battery power always equals the loads plus the losses.
  claim result.battery == result.loads.sum() + result.losses.sum(it => it.conversion + it.idle)

  // A regulator sleeps exactly when everything below it is off, and then it costs nothing.
  claim every index in 0..phone.regulators.size {
    result.is_asleep(index) == not is_needed(phone, :regulator(index), activity)
  }

  claim every index, loss in result.losses {
    if result.is_asleep(index) { loss == Loss {} }
  }

  // Nothing gets power through a regulator that's asleep, whatever it would leak.
  claim every index in 0..phone.regulators.size {
    every other, component in phone.components {
      if result.is_asleep(index) and phone.feeds(:regulator(index), component.supply) {
        result.loads[other] == 0
      }
    }
  }

  // A component with no off current, as in an older phone, draws nothing while it's off.
  claim every index, component in phone.components {
    if component.off_current == 0 and not component.draws[activity].is_awake {
      result.loads[index] == 0
    }
  }

  loads = loads_in(phone, activity)
  var flow = Flow {
    loads,
    outputs: List.filled(phone.regulators.size, 0),
    losses: List.filled(phone.regulators.size, Loss {}),
    battery: 0,
  }

  for index, component in phone.components {
    invariant flow.battery + flow.outputs.sum() == loads[..index].sum()
    invariant every supply: Supply {
      if supply.is_before(phone.regulators.size) {
        flow.delivered_by(supply) == loads_on(phone, loads, supply, index)
      }
    }

    flow.draw_from(component.supply, loads[index])
  }

  // A regulator comes after its supply, so going backward finishes each one before it's needed.
  for index, regulator in reverse phone.regulators {
    // The power that's still on its way up is the loads and the losses so far.
    invariant flow.battery + flow.outputs[..index].sum()
      == loads.sum() + flow.losses[index..].sum(it => it.conversion + it.idle)

    // Each supply has its components' loads, and the inputs of its regulators that are finished.
    invariant every supply: Supply {
      if supply.is_before(phone.regulators.size) {
        flow.delivered_by(supply)
          == loads_on(phone, loads, supply, phone.components.size)
            + inputs_on(phone, flow, supply, index)
      }
    }

    // A supply carries at least what each part on it draws, so it's awake if any of them is.
    invariant every done in index..phone.regulators.size {
      flow.delivered_by(phone.regulators[done].supply) >= flow.outputs[done]
    }

    invariant every other, load in loads {
      flow.delivered_by(phone.components[other].supply) >= load
    }

    // And only something that's awake below a regulator can wake it.
    invariant every other, output in flow.outputs {
      if output > 0 { is_needed(phone, :regulator(other), activity) }
    }

    loss = loss_in(regulator, phone.voltage_of(regulator.supply), flow.outputs[index])
    flow.losses[index] = loss
    prove every component in phone.components {
      if phone.feeds(:regulator(index), component.supply) {
        phone.feeds(regulator.supply, component.supply)
      }
    } by {
      feeds_through(phone, index, component.supply)
    }

    flow.draw_from(regulator.supply, flow.outputs[index] + loss.total())
  }

  prove every index in 0..phone.regulators.size {
    every component in phone.components {
      if phone.feeds(:regulator(index), component.supply) {
        flow.outputs[index] >= flow.delivered_by(component.supply)
      }
    }
  } by {
    carries_all_below(phone, flow, index, component.supply)
  }

  flow
}

fn loads_in(phone: Phone, activity: Size) -> List<Nanowatts> {
  require activity < phone.activities.size
  claim result.size == phone.components.size
  claim every index, load in result { load == load_of(phone, index, activity) }

  // A plan solves many thousands of flows, so this is only worked out if a leak depends on it.
  has_leaks = phone.components.any(it => it.off_current > 0)
  powered = if has_leaks { powered_supplies(phone, activity) } else { [] }
  phone.components.map(component => {
    (draw, voltage) = (component.draws[activity], phone.voltage_of(component.supply))
    if draw.is_awake { return voltage * draw.current }
    if has_leaks and powered[component.supply.rank()] { voltage * component.off_current } else { 0 }
  })
}

// Whether each supply gives its voltage, by rank.
fn powered_supplies(phone: Phone, activity: Size) -> List<Bool> {
  require activity < phone.activities.size
  claim result.size == phone.regulators.size + 1 and result[0]
  claim every index in 0..phone.regulators.size {
    result[index + 1] == is_needed(phone, :regulator(index), activity)
  }

  var powered = List.filled(phone.regulators.size + 1, false)
  powered[0] = true
  for at, component in phone.components {
    invariant every done in phone.components[..at] {
      if done.draws[activity].is_awake { powered[done.supply.rank()] }
    }

    if component.draws[activity].is_awake { powered[component.supply.rank()] = true }
  }

  for index, regulator in reverse phone.regulators {
    invariant powered[0] and marks_only_needed(phone, activity, powered)
    invariant every component in phone.components {
      if component.draws[activity].is_awake { powered[component.supply.rank()] }
    }

    invariant every done in index..phone.regulators.size {
      if powered[done + 1] { powered[phone.regulators[done].supply.rank()] }
    }

    prove every component in phone.components {
      if phone.feeds(:regulator(index), component.supply) {
        phone.feeds(regulator.supply, component.supply)
      }
    } by {
      feeds_through(phone, index, component.supply)
    }

    if powered[index + 1] { powered[regulator.supply.rank()] = true }
  }

  prove every index in 0..phone.regulators.size {
    every component in phone.components {
      if component.draws[activity].is_awake and phone.feeds(:regulator(index), component.supply) {
        powered[index + 1]
      }
    }
  } by {
    marks_all_above(phone, powered, index, component.supply)
  }

  powered
}

spec fn marks_only_needed(phone: Phone, activity: Size, powered: [Bool]) -> Bool {
  powered.size == phone.regulators.size + 1 and every index in 0..phone.regulators.size {
    if powered[index + 1] { is_needed(phone, :regulator(index), activity) }
  }
}

// If each powered regulator's supply is powered, so is every supply further up.
proof fn marks_all_above(phone: Phone, powered: [Bool], source: Size, supply: Supply) {
  require powered.size == phone.regulators.size + 1 and source < phone.regulators.size
  require every index, regulator in phone.regulators {
    if powered[index + 1] { powered[regulator.supply.rank()] }
  }

  require supply.is_before(phone.regulators.size) and powered[supply.rank()]
  require phone.feeds(:regulator(source), supply)
  claim powered[source + 1]
  decreases supply.rank()

  if supply is :regulator(below) and below != source {
    marks_all_above(phone, powered, source, phone.regulators[below].supply)
  }
}

// If each regulator's supply carries at least its output, so does every supply further up.
proof fn carries_all_below(phone: Phone, flow: Flow, source: Size, supply: Supply) {
  require flow.outputs.size == phone.regulators.size and source < phone.regulators.size
  require every index, regulator in phone.regulators {
    flow.delivered_by(regulator.supply) >= flow.outputs[index]
  }

  require phone.feeds(:regulator(source), supply)
  claim flow.outputs[source] >= flow.delivered_by(supply)
  decreases supply.rank()

  if supply is :regulator(below) and below != source {
    carries_all_below(phone, flow, source, phone.regulators[below].supply)
  }
}
