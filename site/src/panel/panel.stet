// The panel beside the diagram, which is about whatever is selected.
import ../workbench
import ./battery { BatteryPanel }
import ./component { ComponentPanel }
import ./overview { Overview }
import ./regulator { RegulatorPanel }

pub view Panel() {
  <aside
    class="panel sheet"
    class.inspecting={workbench.selected is not none}
    id="panel"
    aria-label="Details"
    tabindex="-1"
    key={workbench.selected}
  >
    match workbench.selected_part {
      some(:component(index)) => <ComponentPanel index={index}/>
      some(:regulator(index)) => <RegulatorPanel index={index}/>
      none => if workbench.selected == :battery { <BatteryPanel/> } else { <Overview/> }
    }
  </aside>
}
