// Why a component costs what it does, from its own load up to the battery.
import ../bar { SpendingBar }
import ../figures
import ../on_show
import ../rules/ledger { Spending }
import ../workbench

pub view Receipt(index: Size) {
  phone = workbench.phone
  component = phone.components.get(index) else return
  charge = on_show.ledger.charge(index)
  cost = charge.total()

  <ol class="receipt">
    <Line label="Its own load" spending={Spending { used: charge.used }} scale={cost}>
      microamps = phone.current_of(component.supply, charge.used)
      "{figures.current(microamps)} at {figures.voltage(phone.voltage_of(component.supply))}"
    </Line>
    for regulator in phone.path_up(component.supply) {
      toll = on_show.ledger.toll(regulator, index)
      <Line label={phone.regulators[regulator].name} spending={toll} scale={cost}>
        "{figures.power(toll.conversion)} conversion + {figures.power(toll.idle)} idle"
        if is_alone_below(index, regulator) { <em>"Nothing else keeps it awake."</em> }
      </Line>
    }
    <li class="total"><b>"Cost to the battery"</b><b class="amount">{figures.power(cost)}</b></li>
  </ol>
}

// Whether a component is all that's awake below a regulator, which one that's leaking isn't.
fn is_alone_below(component: Size, regulator: Size) -> Bool {
  :activity(activity) = on_show.period else return false
  workbench.phone.awake_below(:regulator(regulator), activity)
    == [workbench.phone.components[component]]
}

view Line(label: Str, spending: Spending, scale: F64, children: view()) {
  <li>
    <span class="label">{label}</span>
    <span class="amount">{figures.power(spending.total())}</span>
    <SpendingBar class="across" spending={spending} scale={scale}/>
    <small>children()</small>
  </li>
}
