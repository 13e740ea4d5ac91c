// The figures that the page shows for one activity, or as averages over the whole day.
import ./bill { Bill, bill_for }
import ./flow { Flow }
import ./parts { Part, Supply }
import ./phone { Phone }
import ./units { Minutes, NanowattMinutes }

pub type Period = whole_day | activity(Size)

// Where the battery's energy goes over some minutes.
pub type Balance {
  pub readonly minutes: Int = 0,
  pub readonly battery: NanowattMinutes = 0,
  pub readonly loads: NanowattMinutes = 0,
  pub readonly conversion: NanowattMinutes = 0,
  pub readonly idle: NanowattMinutes = 0,
}
  claim @battery == @loads + @conversion + @idle

fn Balance.add(edit self, flow: Flow, minutes: Minutes) {
  proved require flow.battery == flow.loads.sum() + flow.losses.sum(it => it.conversion + it.idle)

  @minutes += minutes
  @battery += flow.battery * minutes
  @loads += flow.loads.sum() * minutes
  @conversion += flow.losses.sum(loss => loss.conversion) * minutes
  @idle += flow.losses.sum(loss => loss.idle) * minutes
}

// Average power in nanowatts, split by where it goes.
pub data Spending { used: F64 = 0.0, conversion: F64 = 0.0, idle: F64 = 0.0 }

pub fn Spending.lost(self) -> F64 { @conversion + @idle }
pub fn Spending.total(self) -> F64 { @used + @lost() }

// `tolls` has the component's share of each regulator's loss.
pub data Charge { spending: Spending, tolls: List<Spending> }

pub data Ledger {
  balance: Balance,
  charges: List<Charge>,
  // For a regulator, `used` is what it delivers.
  regulators: List<Spending>,
}

pub fn Ledger.battery(self) -> Spending {
  minutes = F64(@balance.minutes)
  Spending {
    used: F64(@balance.loads) / minutes,
    conversion: F64(@balance.conversion) / minutes,
    idle: F64(@balance.idle) / minutes,
  }
}

pub fn Ledger.battery_power(self) -> F64 { F64(@balance.battery) / F64(@balance.minutes) }

pub fn Ledger.delivered_by(self, supply: Supply) -> F64 {
  match supply {
    :battery => @battery_power()
    :regulator(index) => @regulators[index].used
  }
}

// The power in the wire that leads to a part.
pub fn Ledger.drawn_by(self, part: Part) -> F64 {
  match part {
    :component(index) => @charges[index].spending.used
    :regulator(index) => @regulators[index].total()
  }
}

pub fn Ledger.is_asleep(self, regulator: Size) -> Bool { @regulators[regulator].used == 0.0 }

// An activity's bill, and the minutes that it counts for.
data Stretch { bill: Bill, minutes: Minutes }

pub fn ledger_for(phone: Phone, period: Period) -> Ledger {
  var balance = Balance {}, stretches = List<Stretch>()
  for index, activity in phone.activities {
    if period is :activity(chosen) and chosen != index { continue }

    // An activity on its own has its power whether or not the day has any time for it.
    minutes = if period == :whole_day { activity.minutes } else { 1 }
    bill = bill_for(phone, index)
    balance.add(bill.flow, minutes)
    stretches.push(Stretch { bill, minutes })
  }

  Ledger {
    balance,
    charges: List.filled_by(phone.components.size, index => charge(phone, stretches, index)),
    regulators: List.filled_by(phone.regulators.size, index => Spending {
      used: average(stretches, bill => bill.flow.outputs[index]),
      conversion: average(stretches, bill => bill.flow.losses[index].conversion),
      idle: average(stretches, bill => bill.flow.losses[index].idle),
    }),
  }
}

fn charge(phone: Phone, stretches: [Stretch], component: Size) -> Charge {
  tolls = List.filled_by(phone.regulators.size, index => Spending {
    conversion: average(stretches, bill => bill.tolls[index][component].conversion),
    idle: average(stretches, bill => bill.tolls[index][component].idle),
  })

  spending = Spending {
    used: average(stretches, bill => bill.flow.loads[component]),
    conversion: tolls.sum(toll => toll.conversion),
    idle: tolls.sum(toll => toll.idle),
  }

  Charge { spending, tolls }
}

fn average(stretches: [Stretch], power: fn(Bill) -> Int) -> F64 {
  energy = stretches.sum(stretch => power(stretch.bill) * stretch.minutes)
  F64(energy) / F64(stretches.sum(stretch => Int(stretch.minutes)))
}

// The component whose losses are the most times its own load. It's none if nothing is lost.
pub fn Ledger.most_marked_up(self) -> Size? {
  markup = @charges.map(it => if it.spending.used > 0.0 {
    it.spending.lost() / it.spending.used
  } else {
    0.0
  })

  var worst: Size? = none, highest = 0.0
  for index, ratio in markup {
    if ratio > highest { (worst, highest) = (index, ratio) }
  }

  worst
}
