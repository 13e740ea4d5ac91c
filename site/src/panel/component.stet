// A selected component: what it costs, where it's wired, and when it's awake.
import ../draws { DrawInput }
import ../inputs { NumberField }
import ../rules/units { Millivolts, VoltageRange }
import ../workbench
import ./header { PartHeader }
import ./receipt { Receipt }
import ./supply { PinSwitch, SupplyPicker }

pub view ComponentPanel(index: Size) {
  fn set_range(low: Millivolts, high: Millivolts) {
    workbench.change(design => design.components[index].range = VoltageRange { low, high })
  }

  component = workbench.phone.components.get(index) else return
  range = component.range

  <PartHeader part={:component(index)}/>
  <section>
    <h3>"Cost {workbench.during}"</h3>
    if workbench.ledger.is_off(index) {
      <p class="hint">"It's off, so it costs nothing and keeps no regulator awake."</p>
    } else {
      <Receipt index={index}/>
    }
  </section>
  <section>
    <h3>"Supply"</h3>
    <SupplyPicker part={:component(index)}/>
    <PinSwitch part={:component(index)}/>
    // One end of the range pushes the other along, so they can be entered in either order.
    <div class="field-row">
      <NumberField
        name="Lowest voltage"
        quantity={:voltage}
        amount={range.low}
        on.change={set_range(value, max(value, range.high))}
      />
      <NumberField
        name="Highest voltage"
        quantity={:voltage}
        amount={range.high}
        on.change={set_range(min(value, range.low), value)}
      />
    </div>
  </section>
  <section>
    <h3>"Awake in"</h3>
    <div class="draws">
      for position, activity in workbench.phone.activities key activity.id {
        <span>{activity.name}</span>
        <DrawInput component={index} activity={position}/>
      }
    </div>
  </section>
}
