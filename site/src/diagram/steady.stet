import page
import ./drag

// What's above the diagram keeps its height during a drag, so that no supply slides from its place.
pub view Steady(id: HtmlName, children: view()) {
  var height = 0.0

  task measure {
    run while drag.gesture.is_pressed

    @height = (page.rect("#{id}") else return).height
  }

  <div id={id} class="steady" class.fixed={drag.gesture.is_lifted} style.--kept="{@height}px">
    children()
  </div>
}
