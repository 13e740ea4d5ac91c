// The panel beside the diagram, which is about whatever is selected.
import ../selection
import ./battery { BatteryPanel }
import ./component { ComponentPanel }
import ./overview { Overview }
import ./regulator { RegulatorPanel }

pub view Panel() {
  <aside
    class="panel sheet"
    class.inspecting={selection.selected is not none}
    id="panel"
    aria-label="Details"
    tabindex="-1"
    key={selection.selected}
  >
    match selection.selected_part {
      some(:component(index)) => <ComponentPanel index={index}/>
      some(:regulator(index)) => <RegulatorPanel index={index}/>
      none => if selection.selected == :battery { <BatteryPanel/> } else { <Overview/> }
    }
  </aside>
}
