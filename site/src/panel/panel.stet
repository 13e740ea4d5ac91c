// The panel beside the diagram.
import ./overview { Overview }

pub view Panel() {
  <aside class="panel sheet" id="panel" aria-label="Details">
    <Overview/>
  </aside>
}
