import ../inputs { NumberField }
import ../figures
import ../workbench
import ./header { Header }
import ./source { AddHere, Fact, Headroom }

pub view BatteryPanel() {
  battery = workbench.phone.battery

  <Header><h2>"Battery"</h2></Header>
  <section>
    <h3>"Ratings"</h3>
    <div class="field-row">
      <NumberField
        name="Capacity"
        quantity={:capacity}
        amount={battery.capacity}
        on.change={workbench.change(it => it.battery.capacity = value)}
      />
      <NumberField
        name="Voltage"
        quantity={:voltage}
        amount={battery.voltage}
        on.change={workbench.change(it => it.battery.voltage = value)}
      />
      <NumberField
        name="Current limit"
        quantity={:current}
        amount={battery.limit}
        on.change={workbench.change(it => it.battery.limit = value)}
      />
    </div>
    <Headroom supply={:battery}/>
  </section>
  <section>
    <h3>"Life on one activity alone"</h3>
    <dl class="facts">
      for index, activity in workbench.phone.activities key activity.id {
        <Fact label={activity.name} figure={figures.life(workbench.day.life_in(index))}/>
      }
    </dl>
  </section>
  <AddHere supply={:battery}/>
}
