// Charges each regulator's loss in one activity to the components below it.
import ./flow { Flow, draws_power, shows_sleep, solve }
import ./loss { Loss }
import ./phone { Phone }
import ./units { Nanowatts }

pub type Bill {
  pub readonly flow: Flow,
  // `tolls[r][c]` is component c's share of regulator r's loss.
  pub readonly tolls: List<List<Loss>>,
  // What each component costs the battery, which is its load and all of its tolls.
  pub readonly costs: List<Nanowatts>,
}
  claim @flow.battery == @flow.loads.sum() + @flow.losses.sum(it => it.conversion + it.idle)
  claim @flow.loads.size == @costs.size and @flow.outputs.size == @flow.losses.size == @tolls.size
  // Between them, the components are charged for just what the battery gives.
  claim @costs.sum() == @flow.battery
  claim every index, tolls in @tolls {
    tolls.size == @costs.size and adds_up_to(tolls, @flow.losses[index])
  }

// A regulator's loss is shared in proportion to the power that each component takes through it.
// That includes the component's tolls further down, since the regulator has to supply those too.
pub fn bill_for(phone: Phone, activity: Size) -> Bill {
  require activity < phone.activities.size
  claim result.flow == solve(phone, activity)
  claim result.costs.size == phone.components.size and result.tolls.size == phone.regulators.size

  claim shows_sleep(phone, activity, result.flow)

  // Nothing is charged unless it's awake or leaking, or for a regulator that doesn't feed it.
  claim every index, tolls in result.tolls { is_fair(phone, activity, index, tolls) }
  claim every index, cost in result.costs { (cost == 0) == (result.flow.loads[index] == 0) }

  flow = solve(phone, activity)
  var costs = flow.loads
  var tolls = List.filled(phone.regulators.size, List<Loss>())
  for index in reverse 0..phone.regulators.size {
    invariant costs.sum()
      == flow.loads.sum() + flow.losses[index..].sum(it => it.conversion + it.idle)
    invariant every other, cost in costs { (cost == 0) == (flow.loads[other] == 0) }

    through = List<Nanowatts>.filled_by(costs.size, other => {
      if phone.feeds(:regulator(index), phone.components[other].supply) { costs[other] } else { 0 }
    })

    tolls[index] = share(flow.losses[index], through)
    add_tolls(edit costs, tolls[index])
  }

  Bill { flow, tolls, costs }
}

pub spec fn adds_up_to(tolls: [Loss], loss: Loss) -> Bool {
  tolls.sum(toll => toll.conversion) == loss.conversion
    and tolls.sum(toll => toll.idle) == loss.idle
}

spec fn is_fair(phone: Phone, activity: Size, regulator: Size, tolls: [Loss]) -> Bool {
  tolls.size == phone.components.size and every index, component in phone.components {
    tolls[index] == Loss {}
      or (draws_power(phone, component, activity)
        and phone.feeds(:regulator(regulator), component.supply))
  }
}

fn add_tolls(edit costs: List<Nanowatts>, tolls: [Loss]) {
  require costs.size == tolls.size
  claim costs.size == tolls.size
  claim every index, toll in tolls { costs[index] == (old costs)[index] + toll.total() }
  claim costs.sum() == (old costs).sum() + tolls.sum(it => it.conversion) + tolls.sum(it => it.idle)

  for index, toll in tolls { costs[index] += toll.total() }
}

fn share(loss: Loss, weights: [Nanowatts]) -> List<Loss> {
  proved require loss == Loss {} or weights.any(weight => weight > 0)
  claim result.size == weights.size and adds_up_to(result, loss)
  claim every index, weight in weights {
    if weight == 0 { result[index] == Loss {} }
  }

  if loss == Loss {} { return List.filled(weights.size, Loss {}) }
  (conversion, idle) = (split(loss.conversion, weights), split(loss.idle, weights))
  List.filled_by(weights.size, index => Loss { conversion: conversion[index], idle: idle[index] })
}

// What's left over from one share is carried into the next, so rounding loses nothing.
fn split(power: Nanowatts, weights: [Nanowatts]) -> List<Nanowatts> {
  proved require weights.sum() > 0
  claim result.size == weights.size and result.sum() == power

  // Each share is within a nanowatt of its exact proportion.
  claim every index, weight in weights {
    -weights.sum() < result[index] * weights.sum() - power * weight < weights.sum()
  }

  claim every index, weight in weights {
    if weight == 0 { result[index] == 0 }
  }

  whole = i128(weights.sum())
  var shares = List<Nanowatts>(), carry: i128 = 0
  for index, weight in weights {
    invariant shares.size == index and 0 <= carry < whole
    invariant shares.sum() * whole + carry == power * weights[..index].sum()

    due = i128(power) * weight + carry
    shares.push(Int(due / whole))
    carry = due % whole
  }

  shares
}
