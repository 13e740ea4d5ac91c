// The power tree. Its boxes are HTML, over an SVG of the wires.
import browser
import icons { Icon }
import ../bar { SpendingBar, percent_of }
import ../figures
import ../on_show
import ../problems { has_problem }
import ../rewiring
import ../rules/parts { Part }
import ../rules/phone { Node }
import ../selection
import ../workbench
import ./boxes { button_id }
import ./drag
import ./ghost { Ghost }
import ./layout { Place, Spot, lay_out }
import ./offer { Offer }

live layout = lay_out(workbench.phone)
live highest_cost = on_show.ledger.highest_cost()

pub view Diagram() {
  <div
    class="scroller"
    id="diagram"
    class.trying={rewiring.tried is not none}
    on.mount={drag.watch(element)}
    on.touchmove={if drag.gesture.is_lifted { event.prevent_default() }}
  >
    <div
      class="tree"
      class.tight={@layout.spacing == :tight}
      style.--width="{@layout.width}px"
      style.--height="{@layout.height}px"
    >
      <Wires/>
      <Box spot={@layout.battery} depth={0}><BatteryNode/><Offer supply={:battery}/></Box>
      for place in @layout.places {
        <Box
          spot={place.spot}
          depth={place.depth}
          class="movable"
          class.held={rewiring.tried == place.part}
          on.pointerdown={drag.begin(:part(place.id), event)}
        >
          match place.part {
            :regulator(index) => {
              <RegulatorNode index={index}/>
              <Offer supply={:regulator(index)}/>
            }
            :component(index) => <ComponentNode index={index}/>
          }
        </Box>
      }
      if @layout.places.is_empty() {
        <p class="invitation">
          "Nothing is wired to the battery yet. Add a regulator or a component to begin."
        </p>
      }
    </div>
    if drag.gesture.is_lifted { <Ghost pointer={drag.gesture.pointer}/> }
  </div>
}

// Whether the wire to `part` is on the way from the battery to the selected part.
fn is_traced(part: Part) -> Bool {
  selected = selection.selected_part else return false
  :regulator(index) = part else return part == selected
  part == selected or workbench.phone.feeds(:regulator(index), workbench.phone.supply_of(selected))
}

view Wires() {
  <svg viewBox="0 0 {@layout.width} {@layout.height}" preserveAspectRatio="none" aria-hidden="true">
    for wire in @layout.wires(workbench.phone, on_show.ledger) {
      <g class="wire" class.live={wire.is_live} class.traced={is_traced(wire.part)}>
        <path d={wire.path} stroke-width={wire.thickness}/>
        if wire.is_live { <path class="current" d={wire.path}/> }
      </g>
    }
  </svg>
}

view Box(spot: Spot, depth: Int, children: view(), ...div) {
  <div
    class="box"
    data-depth={depth}
    style.--x="{percent_of(spot.x, @layout.width)}%"
    style.--y="{spot.y}px"
    style.--share="{percent_of(spot.width, @layout.width)}%"
    style.--depth="{depth}"
    ...
  >
    children()
  </div>
}

view NodeButton(node: Node, children: view(), ...button) {
  <button
    id={button_id(node)}
    class="plain node"
    class.faulty={has_problem(node)}
    aria-pressed={selection.selected == node}
    on.click={drag.click(node, event)}
    ...
  >
    children()
  </button>
}

view BatteryNode() {
  live left =
    max(0.0, 100.0 - percent_of(F64(workbench.day.energy()), F64(workbench.day.stored_energy())))

  battery = workbench.phone.battery

  <NodeButton node={:battery} class="battery" style.--charge="{@left}%">
    <b>"Battery"</b>
    <small>"{battery.capacity.with_commas()} mAh"</small>
    <small>{figures.voltage(battery.voltage)}</small>
    <span class="left">
      <strong>{figures.percent(@left / 100.0)}</strong> <small>"left after 24 h"</small>
    </span>
  </NodeButton>
}

view Pin() {
  <span class="pin" role="img" aria-label="Pinned"><Icon name={icons.pin}/></span>
}

view RegulatorNode(index: Size) {
  regulator = workbench.phone.regulators.get(index) else return
  spending = on_show.ledger.regulator(index)
  is_asleep = on_show.ledger.is_asleep(index)

  <NodeButton node={:part(regulator.id)} class="regulator" class.asleep={is_asleep}>
    <b>{regulator.name}</b>
    if regulator.is_pinned { <Pin/> }
    <span class="volts">{figures.voltage(regulator.voltage)}</span>
    if is_asleep {
      <small class="state"><Icon name={icons.moon}/>"Asleep"</small>
    } else {
      <small class="state">"Loses {figures.power(spending.lost())}"</small>
      <SpendingBar spending={spending} scale={spending.total()}/>
    }
  </NodeButton>
}

view ComponentNode(index: Size) {
  component = workbench.phone.components.get(index) else return
  spending = on_show.ledger.charge(index)
  (is_off, has_load) = (on_show.ledger.is_off(index), on_show.ledger.has_load(index))

  <NodeButton node={:part(component.id)} class="component" class.off={is_off}>
    <b>{component.name}</b>
    if component.is_pinned { <Pin/> }
    if not is_off {
      <SpendingBar spending={spending} scale={@highest_cost}/>
      markup = spending.markup()
      <span class="markup" class.high={markup >= 3.0}>{figures.multiple(markup)}</span>
    } else if has_load {
      <span class="leaking">"off"</span>
    }
    <span class="cost">
      if has_load { {figures.power(spending.total())} } else { "off" }
    </span>
  </NodeButton>
}
