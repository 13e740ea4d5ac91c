// The figures that the page shows for one activity, or as averages over the whole day.
import ./bill { adds_up_to, bill_for }
import ./day { Day }
import ./flow { Flow, draws_power, is_needed }
import ./loss { Loss }
import ./parts { Component, Part }
import ./phone { Phone }
import ./totals { Balance, Totals }
import ./units { NanowattMinutes, minutes_a_day }

pub type Period = whole_day | activity(Size)

// Energy, split by where it goes.
pub data Energy { used: NanowattMinutes, conversion: NanowattMinutes, idle: NanowattMinutes }

// Average power in nanowatts, split in the same way.
pub data Spending { used: F64 = 0.0, conversion: F64 = 0.0, idle: F64 = 0.0 }

pub fn Spending.lost(self) -> F64 { @conversion + @idle }
pub fn Spending.total(self) -> F64 { @used + @lost() }

// What a component costs the battery, over its own load.
pub fn Spending.markup(self) -> F64 { @total() / @used }

// A ledger is kept in whole numbers, so that its sums are exact, and is averaged as it's read.
pub type Ledger {
  pub readonly balance: Balance,
  pub readonly charges: List<Energy>,
  // `tolls[r][c]` is component c's share of regulator r's loss, over all of the minutes.
  tolls: List<List<Loss>>,
  // For a regulator, `used` is what it delivers.
  regulators: List<Energy>,
  // Whether each component is awake for any of the minutes. One that isn't may still leak.
  awake: List<Bool>,
}
  claim @balance.minutes > 0 and @awake.size == @charges.size
  claim @tolls.size == @regulators.size and every tolls in @tolls { tolls.size == @charges.size }
  // Between them, the components are charged for just what the battery gives, column by column.
  claim @charges.sum(it => it.used + it.conversion + it.idle) == @balance.battery
  claim @charges.sum(it => it.used) == @balance.loads
  claim @charges.sum(it => it.conversion) == @balance.conversion
  claim @charges.sum(it => it.idle) == @balance.idle
  // A component's tolls add up to the losses that it's charged.
  claim every index, charge in @charges {
    charge.conversion == @tolls.sum(tolls => tolls[index].conversion)
      and charge.idle == @tolls.sum(tolls => tolls[index].idle)
  }
  // A regulator's tolls add up to its loss.
  claim every index, regulator in @regulators {
    adds_up_to(@tolls[index], Loss { conversion: regulator.conversion, idle: regulator.idle })
  }

// Whether `power` is `energy` over `minutes`, to twelve digits.
spec fn is_mean(power: F64, energy: F64, minutes: Int) -> Bool {
  (power * F64(minutes) - energy).abs() <= 1e-12 * (energy + 1.0)
}

spec fn Ledger.averages(self, spending: Spending, energy: Energy) -> Bool {
  (used, conversion, idle) = (F64(energy.used), F64(energy.conversion), F64(energy.idle))
  is_mean(spending.used, used, @balance.minutes)
    and is_mean(spending.conversion, conversion, @balance.minutes)
    and is_mean(spending.idle, idle, @balance.minutes)
    and is_mean(spending.lost(), conversion + idle, @balance.minutes)
    and is_mean(spending.total(), used + conversion + idle, @balance.minutes)
}

pub fn Ledger.battery(self) -> Spending {
  claim @averages(result, Energy {
    used: @balance.loads,
    conversion: @balance.conversion,
    idle: @balance.idle,
  })

  @average(Energy { used: @balance.loads, conversion: @balance.conversion, idle: @balance.idle })
}

pub fn Ledger.battery_power(self) -> F64 {
  claim is_mean(result, F64(@balance.battery), @balance.minutes)

  F64(@balance.battery) / F64(@balance.minutes)
}

// What a component costs the battery.
pub fn Ledger.charge(self, component: Size) -> Spending {
  require component < @charges.size
  claim @averages(result, @charges[component])

  @average(@charges[component])
}

pub fn Ledger.toll(self, regulator: Size, component: Size) -> Spending {
  require regulator < @tolls.size and component < @charges.size
  spec paid = @tolls[regulator][component]
  claim @averages(result, Energy { used: 0, conversion: paid.conversion, idle: paid.idle })

  toll = @tolls[regulator][component]
  @average(Energy { used: 0, conversion: toll.conversion, idle: toll.idle })
}

pub fn Ledger.regulator(self, index: Size) -> Spending {
  require index < @regulators.size
  claim @averages(result, @regulators[index])

  @average(@regulators[index])
}

fn Ledger.average(self, energy: Energy) -> Spending {
  minutes = F64(@balance.minutes)
  Spending {
    used: F64(energy.used) / minutes,
    conversion: F64(energy.conversion) / minutes,
    idle: F64(energy.idle) / minutes,
  }
}

// The power in the wire that leads to a part.
pub fn Ledger.drawn_by(self, part: Part) -> F64 {
  match part {
    :component(index) => @charge(index).used
    :regulator(index) => @regulator(index).total()
  }
}

pub fn Ledger.is_asleep(self, regulator: Size) -> Bool { @regulators[regulator].used == 0 }

pub fn Ledger.is_off(self, component: Size) -> Bool { not @awake[component] }

// Whether a component draws anything, awake or by leaking.
pub fn Ledger.has_load(self, component: Size) -> Bool { @charges[component].used > 0 }

// The minutes that an activity counts for. On its own, it has its power whether or not the day has
// any time for it.
spec fn weight(phone: Phone, period: Period, activity: Int) -> Int {
  require 0 <= activity < phone.activities.size

  match period {
    :whole_day => phone.activities[activity].minutes
    :activity(chosen) => if chosen == activity { 1 } else { 0 }
  }
}

// The energy that `power` comes to in the first `count` activities of a period.
spec fn energy_of(day: Day, period: Period, count: Int, power: fn(Flow) -> Int) -> Int {
  require count <= day.flows.size

  range_list(0, count).sum(it => power(day.flows[it]) * weight(day.phone, period, it))
}

pub fn ledger_for(phone: Phone, period: Period) -> Ledger {
  require if period is :activity(chosen) { chosen < phone.activities.size }
  claim result.charges.size == phone.components.size
  claim result.regulators.size == phone.regulators.size

  // The energy is that of the period's activities, each for its minutes.
  spec day = Day(phone)
  claim result.balance.minutes == if period == :whole_day { minutes_a_day } else { 1 }
  claim result.balance.battery == energy_of(day, period, day.flows.size, flow => flow.battery)
  claim every index, charge in result.charges {
    charge.used == energy_of(day, period, day.flows.size, flow => flow.loads[index])
  }

  claim every index, regulator in result.regulators {
    regulator.used == energy_of(day, period, day.flows.size, flow => flow.outputs[index])
      and regulator.conversion
        == energy_of(day, period, day.flows.size, flow => flow.losses[index].conversion)
      and regulator.idle == energy_of(day, period, day.flows.size, flow => flow.losses[index].idle)
  }

  // Nobody pays without a load, or for a regulator that isn't on their receipt.
  claim every regulator, tolls in result.tolls {
    every index, toll in tolls {
      toll == Loss {}
        or (result.has_load(index)
          and phone.feeds(:regulator(regulator), phone.components[index].supply))
    }
  }

  // A regulator is called asleep just when everything below it is off for the whole period, and a
  // component is called off just when it is.
  claim every index in 0..phone.regulators.size {
    result.is_asleep(index) == every activity in 0..phone.activities.size {
      weight(phone, period, activity) == 0 or not is_needed(phone, :regulator(index), activity)
    }
  }

  claim every index, component in phone.components {
    result.is_off(index) == every activity in 0..phone.activities.size {
      weight(phone, period, activity) == 0 or not component.draws[activity].is_awake
    }
  }

  // It has a load just when it's awake, or leaks from a supply that's giving a voltage.
  claim every index, component in phone.components {
    (not result.has_load(index)) == every activity in 0..phone.activities.size {
      weight(phone, period, activity) == 0 or not draws_power(phone, component, activity)
    }
  }

  var totals = Totals(phone)
  for index, activity in phone.activities {
    invariant totals.loads.size == phone.components.size
      and totals.tolls.size == phone.regulators.size
    invariant totals.balance.minutes == match period {
      :whole_day => phone.activities[..index].sum(it => it.minutes)
      :activity(chosen) => if chosen < index { 1 } else { 0 }
    }

    invariant totals.balance.battery == energy_of(day, period, index, flow => flow.battery)
    invariant every component, load in totals.loads {
      load == energy_of(day, period, index, flow => flow.loads[component])
    }

    invariant every regulator, output in totals.outputs {
      output == energy_of(day, period, index, flow => flow.outputs[regulator])
    }

    invariant every regulator, loss in totals.losses {
      loss.conversion == energy_of(day, period, index, flow => flow.losses[regulator].conversion)
    }

    invariant every regulator, loss in totals.losses {
      loss.idle == energy_of(day, period, index, flow => flow.losses[regulator].idle)
    }

    invariant every regulator, tolls in totals.tolls {
      every component, toll in tolls {
        toll == Loss {}
          or (totals.loads[component] > 0
            and phone.feeds(:regulator(regulator), phone.components[component].supply))
      }
    }

    invariant every regulator, output in totals.outputs {
      (output == 0) == every done in 0..index {
        weight(phone, period, done) == 0 or not is_needed(phone, :regulator(regulator), done)
      }
    }

    invariant every component, load in totals.loads {
      (load == 0) == every done in 0..index {
        weight(phone, period, done) == 0
          or not draws_power(phone, phone.components[component], done)
      }
    }

    if period is :activity(chosen) and chosen != index { continue }
    bill = bill_for(phone, index)
    prove identical(bill.flow, day.flows[index])
    totals.add(bill, if period == :whole_day { activity.minutes } else { 1 })
  }

  ledger_from(totals, phone.components.map(it => is_awake_during(phone, it, period)))
}

fn is_awake_during(phone: Phone, component: Component, period: Period) -> Bool {
  if period is :activity(chosen) { return component.draws[chosen].is_awake }
  for index, activity in phone.activities {
    if activity.minutes > 0 and component.draws[index].is_awake { return true }
  }

  false
}

fn ledger_from(totals: Totals, take awake: List<Bool>) -> Ledger {
  proved require totals.balance.minutes > 0 and awake.size == totals.loads.size
  claim result.balance == totals.balance

  charges = List.filled_by(totals.loads.size, index => Energy {
    used: totals.loads[index],
    conversion: totals.tolls.sum(tolls => tolls[index].conversion),
    idle: totals.tolls.sum(tolls => tolls[index].idle),
  })

  regulators = List.filled_by(totals.outputs.size, index => Energy {
    used: totals.outputs[index],
    conversion: totals.losses[index].conversion,
    idle: totals.losses[index].idle,
  })

  proof columns_add_up(
    totals.tolls,
    totals.losses,
    charges,
    it => it.conversion,
    it => it.conversion,
  )
  proof columns_add_up(totals.tolls, totals.losses, charges, it => it.idle, it => it.idle)
  prove charges.sum(it => it.used) == totals.balance.loads
  Ledger { balance: totals.balance, charges, tolls: totals.tolls, regulators, awake }
}

// The awake component whose losses are the most times its own load. It's none if none has any.
pub fn Ledger.most_marked_up(self) -> Size? {
  claim if result is some(index) { not @is_off(index) }

  var worst: Size? = none, highest = 0.0
  for index in 0..@charges.size {
    if @is_off(index) { continue }
    charge = @charge(index)
    ratio = charge.lost() / charge.used
    if ratio > highest { (worst, highest) = (index, ratio) }
  }

  worst
}

// The most that any one component costs the battery.
pub fn Ledger.highest_cost(self) -> F64 { @charges.map(it => @average(it).total()).max() else 0.0 }

// The tolls come to the same whether they're added up by component or by regulator.
proof fn columns_add_up(
  tolls: [List<Loss>],
  losses: [Loss],
  charges: [Energy],
  lost: fn(Loss) -> Int,
  charged: fn(Energy) -> Int,
) {
  require tolls.size == losses.size
  require every index, row in tolls {
    row.size == charges.size and row.sum(lost) == lost(losses[index])
  }

  require every index, charge in charges { charged(charge) == tolls.sum(row => lost(row[index])) }
  claim charges.sum(charged) == losses.sum(lost)

  columns = range_list(0, charges.size)
  sum_by_rows_or_columns(
    tolls,
    columns,
    (row, index) => lost(row.get(index) else Loss {}),
    row => row.sum(lost),
    index => tolls.sum(row => lost(row.get(index) else Loss {})),
  )
}
