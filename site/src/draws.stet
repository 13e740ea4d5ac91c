import ./inputs { NumberInput }
import ./workbench

// Whether a component is awake in an activity, and the current that it draws if so.
pub view DrawInput(component: Size, activity: Size) {
  fn set_awake(is_awake: Bool) {
    workbench.change(design => design.components[component].draws[activity].is_awake = is_awake)
  }

  fn set_current(current: Int) {
    workbench.change(design => design.components[component].draws[activity].current = current)
  }

  owner = workbench.phone.components.get(component) else return
  draw = owner.draws.get(activity) else return
  during = workbench.phone.activities[activity].name

  <div class="draw">
    <input
      type="checkbox"
      aria-label="{owner.name} is awake in {during}"
      checked={draw.is_awake}
      on.change={set_awake(checked)}
    />
    if draw.is_awake {
      <NumberInput
        name="{owner.name}'s current in {during}"
        quantity={:current}
        amount={draw.current}
        on.change={set_current(value)}
      />
    } else {
      <span class="off">"off"</span>
    }
  </div>
}
