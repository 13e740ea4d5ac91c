// Adding up the bills of several activities, in nanowatt-minutes.
import ./bill { Bill, adds_up_to }
import ./flow { Flow }
import ./loss { Loss }
import ./phone { Phone }
import ./units { Minutes, NanowattMinutes, Nanowatts }

// Where the battery's energy goes over some minutes.
pub type Balance {
  pub readonly minutes: Int = 0,
  pub readonly battery: NanowattMinutes = 0,
  pub readonly loads: NanowattMinutes = 0,
  pub readonly conversion: NanowattMinutes = 0,
  pub readonly idle: NanowattMinutes = 0,
}
  claim @battery == @loads + @conversion + @idle

fn Balance.add(edit self, flow: Flow, minutes: Minutes) {
  proved require flow.battery == flow.loads.sum() + flow.losses.sum(it => it.conversion + it.idle)

  @minutes += minutes
  @battery += flow.battery * minutes
  @loads += flow.loads.sum() * minutes
  @conversion += flow.losses.sum(loss => loss.conversion) * minutes
  @idle += flow.losses.sum(loss => loss.idle) * minutes
}

// Some activities' bills, each multiplied by its minutes and then added up.
pub type Totals {
  pub readonly balance: Balance,
  pub readonly loads: List<NanowattMinutes>,
  pub readonly outputs: List<NanowattMinutes>,
  pub readonly losses: List<Loss>,
  pub readonly tolls: List<List<Loss>>,
}
  claim @outputs.size == @losses.size == @tolls.size
  claim @loads.sum() == @balance.loads
  claim adds_up_to(@losses, Loss { conversion: @balance.conversion, idle: @balance.idle })
  claim every index, tolls in @tolls {
    tolls.size == @loads.size and adds_up_to(tolls, @losses[index])
  }

pub fn Totals.new(phone: Phone) -> Totals {
  (regulators, components) = (phone.regulators.size, phone.components.size)
  Totals {
    balance: Balance {},
    loads: List.filled(components, 0),
    outputs: List.filled(regulators, 0),
    losses: List.filled(regulators, Loss {}),
    tolls: List.filled(regulators, List.filled(components, Loss {})),
  }
}

pub fn Totals.add(edit self, bill: Bill, minutes: Minutes) {
  require bill.costs.size == @loads.size and bill.tolls.size == @tolls.size
  claim @loads.size == old @loads.size and @tolls.size == old @tolls.size
  claim @balance.minutes == old @balance.minutes + minutes
  claim @balance.battery == old @balance.battery + bill.flow.battery * minutes
  claim every index, load in @loads {
    load == (old @loads)[index] + bill.flow.loads[index] * minutes
  }

  claim every index, output in @outputs {
    output == (old @outputs)[index] + bill.flow.outputs[index] * minutes
  }

  claim every index, loss in @losses {
    loss.conversion
        == (old @losses)[index].conversion + bill.flow.losses[index].conversion * minutes
      and loss.idle == (old @losses)[index].idle + bill.flow.losses[index].idle * minutes
  }

  claim every regulator, tolls in @tolls {
    every index, toll in tolls {
      if minutes == 0 or bill.tolls[regulator][index] == Loss {} {
        toll == (old @tolls)[regulator][index]
      }
    }
  }

  @balance.add(bill.flow, minutes)
  add_powers(edit @loads, bill.flow.loads, minutes)
  add_powers(edit @outputs, bill.flow.outputs, minutes)
  add_losses(edit @losses, bill.flow.losses, minutes)
  for index, tolls in bill.tolls { add_losses(edit @tolls[index], tolls, minutes) }
}

fn add_powers(edit totals: List<NanowattMinutes>, powers: [Nanowatts], minutes: Minutes) {
  require totals.size == powers.size
  claim totals.size == powers.size and totals.sum() == (old totals).sum() + powers.sum() * minutes
  claim every index, power in powers { totals[index] == (old totals)[index] + power * minutes }

  for index, power in powers { totals[index] += power * minutes }
}

fn add_losses(edit totals: List<Loss>, losses: [Loss], minutes: Minutes) {
  require totals.size == losses.size
  claim totals.size == losses.size
  claim totals.sum(it => it.conversion)
    == (old totals).sum(it => it.conversion) + losses.sum(it => it.conversion) * minutes
  claim totals.sum(it => it.idle)
    == (old totals).sum(it => it.idle) + losses.sum(it => it.idle) * minutes
  claim every index, loss in losses {
    totals[index].conversion == (old totals)[index].conversion + loss.conversion * minutes
      and totals[index].idle == (old totals)[index].idle + loss.idle * minutes
  }

  for index, loss in losses {
    totals[index].conversion += loss.conversion * minutes
    totals[index].idle += loss.idle * minutes
  }
}
