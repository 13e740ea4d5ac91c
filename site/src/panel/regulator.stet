// A selected regulator: what it loses, what keeps it awake, and its ratings.
import ../inputs { NumberField }
import ../figures
import ../on_show
import ../rules/parts { Kind, Regulator }
import ../workbench
import ./efficiency { Efficiency }
import ./header { PartHeader }
import ./range { RangeFields }
import ./source { AddHere, Fact, Headroom }
import ./supply { PinSwitch, SupplyPicker }

pub view RegulatorPanel(index: Size) {
  if index >= workbench.phone.regulators.size { return }

  <PartHeader part={:regulator(index)}/>
  <Losses index={index}/>
  <Ratings index={index}/>
  <Efficiency index={index}/>
  <AddHere supply={:regulator(index)}/>
}

view Losses(index: Size) {
  spending = on_show.ledger.regulator(index)

  <section>
    <h3>"Power {on_show.during}"</h3>
    <p id="wakefulness">{wakefulness(index)}</p>
    if not on_show.ledger.is_asleep(index) {
      <dl class="facts">
        <Fact label="Delivers" figure={figures.power(spending.used)}/>
        <Fact label="Conversion loss" figure={figures.power(spending.conversion)}/>
        <Fact label="Idle draw" figure={figures.power(spending.idle)}/>
        <Fact
          label="Efficiency, counting both"
          figure={figures.percent(spending.used / spending.total())}
        />
      </dl>
    }
  </section>
}

fn wakefulness(index: Size) -> Text {
  :activity(activity) = on_show.period
    else return "It sleeps for {figures.duration(workbench.day.minutes_asleep(index))} of the day."

  awake = workbench.phone.awake_below(:regulator(index), activity)
  if awake.is_empty() { return "It's asleep, since nothing below it is on." }
  "It's kept awake by {figures.listed(awake.map(it => it.name))}."
}

view Ratings(index: Size) {
  fn change(make_change: fn(edit Regulator)) {
    workbench.change(design => make_change(edit design.regulators[index]))
  }

  regulator = workbench.phone.regulators[index]

  <section>
    <h3>"Supply and ratings"</h3>
    <div class="wiring">
      <SupplyPicker part={:regulator(index)}/>
      <select aria-label="Kind" value={regulator.kind} on.change={change(it => it.kind = value)}>
        for kind in Kind.all { <option value={kind.name}>{kind.label}</option> }
      </select>
    </div>
    <PinSwitch part={:regulator(index)}/>
    <RangeFields part={:regulator(index)}/>
    <div class="field-row">
      <NumberField
        name="Output"
        quantity={:voltage}
        amount={regulator.voltage}
        on.change={change(it => it.voltage = value)}
      />
      <NumberField
        name="Current limit"
        quantity={:current}
        amount={regulator.limit}
        on.change={change(it => it.limit = value)}
      />
      <NumberField
        name="Idle current"
        quantity={:background}
        amount={regulator.idle}
        on.change={change(it => it.idle = value)}
      />
    </div>
    <Headroom supply={:regulator(index)}/>
  </section>
}
