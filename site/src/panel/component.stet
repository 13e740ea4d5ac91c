// A selected component: what it costs, where it's wired, and when it's awake.
import ../draws { DrawInput }
import ../figures
import ../inputs { NumberField }
import ../on_show
import ../workbench
import ./header { PartHeader }
import ./range { RangeFields }
import ./receipt { Receipt }
import ./supply { PinSwitch, SupplyPicker }

pub view ComponentPanel(index: Size) {
  component = workbench.phone.components.get(index) else return

  <PartHeader part={:component(index)}/>
  <section>
    <h3>"Cost {on_show.during}"</h3>
    if state_note(index) is some(note) { <p class="hint" id="state">{note}</p> }
    if on_show.ledger.has_load(index) { <Receipt index={index}/> }
  </section>
  <section>
    <h3>"Supply"</h3>
    <SupplyPicker part={:component(index)}/>
    <PinSwitch part={:component(index)}/>
    <RangeFields part={:component(index)}/>
  </section>
  <section>
    <h3>"Awake in"</h3>
    <div class="draws">
      for position, activity in workbench.phone.activities key activity.id {
        <span>{activity.name}</span>
        <DrawInput component={index} activity={position}/>
      }
    </div>
  </section>
  <section>
    <h3>"Leakage"</h3>
    <div class="field-row">
      <NumberField
        name="Off current"
        quantity={:background}
        amount={component.off_current}
        on.change={workbench.change(design => design.components[index].off_current = value)}
      />
    </div>
    <p class="hint">"It leaks this whenever it's off, unless its supply is asleep."</p>
  </section>
}

// What being off does to a component's cost. It's none if there's nothing to explain.
fn state_note(index: Size) -> Text? {
  component = workbench.phone.components[index]
  is_whole_day = on_show.period == :whole_day
  if not on_show.ledger.is_off(index) {
    if not is_whole_day or component.off_current == 0 { return none }
    return "This includes anything that it leaks while it's off."
  }

  if component.off_current == 0 {
    return "It's off, so it costs nothing and keeps no regulator awake."
  }

  supply = workbench.phone.name_of(component.supply)
  if not on_show.ledger.has_load(index) {
    return "It's off, and costs nothing, since {supply} is asleep and gives it no voltage."
  }

  leak = figures.rating(component.off_current)
  if component.supply == :battery { return "It's off, but it's leaking {leak}." }
  "It's off, but it's leaking {leak} while something else keeps {supply} awake."
}
