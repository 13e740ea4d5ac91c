// Dragging a part to another supply, and what the diagram shows meanwhile.
import browser { HTMLElement }
import icons { Icon }
import page
import extra/sortable/dragging
import ../gain { Gain }
import ../outcome { Consequences }
import ../press
import ../rewiring
import ../rules/parts { Supply }
import ../rules/phone { Node }
import ../sentences
import ../workbench

// A drop counts this many pixels outside a supply's box.
const reach = 4.0

var scroller: HTMLElement? = none

// The card keeps to the components' column, where it hides none of the supplies.
var card_left = 0.0

pub live gesture = dragging.drag<Node>(
  on.lift: rewiring.hold(value),
  on.follow: aim(),
  on.drop: rewiring.drop(),
  on.cancel: rewiring.let_go(),
)

pub fn set_scroller(element: HTMLElement) { @scroller = element }

pub fn begin(node: Node, event: PointerEvent) { @gesture.begin(node, event.handle) }

fn aim() {
  pointer = @gesture.pointer
  @card_left = max(pointer.x + 40.0, page.rect(".node.component")?.x else 0.0)
  under = browser.document.element_from_point(pointer.x, pointer.y)

  // Once the pointer has left the part's own box, this is no click that slipped.
  own_box = workbench.button_id(:part(workbench.phone.id_of(rewiring.tried else return)))
  if under?.closest("#{own_box}") is none { press.end() }

  // A supply keeps its box when it's behind the panel, or scrolled past the diagram's edge.
  if under?.closest("#diagram") is none { return rewiring.aim_at(none) }

  spot = page.Rect {
    x: pointer.x - reach,
    y: pointer.y - reach,
    width: 2.0 * reach,
    height: 2.0 * reach,
  }

  rewiring.aim_at(workbench.phone.supplies().first_where(supply => {
    page.rect("#{workbench.button_id(workbench.phone.node_of(supply))}")?.overlaps(spot) else false
  }))
}

// A tree can be taller than the window, and scrolling changes what's under a pointer that's still.
task scroll_while_dragging {
  run while @gesture.is_lifted

  var last_frame = await Window.next_frame()
  loop {
    now = await Window.next_frame()
    if @scroller is some(element) { @gesture.scroll_near_edges(element, now - last_frame) }
    last_frame = now
    aim()
  }
}

task cancel_at_escape {
  run while @gesture.is_lifted

  await Window.wait_for_key("Escape")
  rewiring.let_go()
  @gesture.stop()
}

// What's above the diagram keeps its height during a drag, so that no supply slides from its place.
pub view Steady(id: HtmlName, children: view()) {
  var height = 0.0

  task measure {
    run while @gesture.is_pressed

    @height = (page.rect("#{id}") else return).height
  }

  <div id={id} class="steady" class.fixed={@gesture.is_lifted} style.--kept="{@height}px">
    children()
  </div>
}

// The tag on a supply that says what the tried part would gain there.
pub view Offer(supply: Supply) {
  verdict = rewiring.verdicts.get(supply.rank()) else return

  if supply is :regulator(index) and rewiring.tried == :regulator(index) { return }

  if would_sleep(supply) {
    <span class="offer sleeper"><Icon name={icons.moon}/>"Can sleep"</span>
  } else {
    is_barred = verdict is :refused(obstacle) and obstacle != :already_there
    is_long = verdict is :allowed(found) and found.gain is :from_endless(_)
    <span
      class="offer"
      class.aimed={rewiring.target == supply}
      class.barred={is_barred}
      class.long={is_long}
    >
      match verdict {
        :allowed(outcome) => <Gain change={outcome.gain}/>
        :refused(reason) => "{sentences.short_refusal(reason)}"
      }
    </span>
  }
}

fn would_sleep(supply: Supply) -> Bool {
  some(:allowed(outcome)) = rewiring.verdict else return false
  node = workbench.phone.node_of(supply)
  outcome.sleep_changes.any(
    change => node == :part(change.id) and not change.can_sleep_in.is_empty()
  )
}

// The part's name follows the pointer, and a card beside it says what a drop would do.
pub view Ghost() {
  part = rewiring.tried else return

  if not @gesture.is_lifted { return }

  (phone, pointer) = (workbench.phone, @gesture.pointer)

  <div class="chip-in-hand" style.left="{pointer.x}px" style.top="{pointer.y}px">
    {phone.part_name(part)}
  </div>
  <div class="ghost-card" role="status" style.--x="{@card_left}px" style.--y="{pointer.y}px">
    if rewiring.target is some(to) and rewiring.verdict is some(verdict) {
      <header>
        <b>"{phone.part_name(part)} → {phone.name_of(to)}"</b>
        if verdict is :allowed(outcome) { <Gain change={outcome.gain}/> }
      </header>
      match verdict {
        :allowed(allowed) => <Consequences outcome={allowed}/>
        :refused(obstacle) => <p>{sentences.refusal(phone, part, to, obstacle)}</p>
      }
    } else if phone.is_pinned(part) {
      <p>{sentences.pinned(phone, part)}</p>
    } else {
      <p>"Drop it on a supply of {sentences.needed_voltage(phone, part)}."</p>
    }
  </div>
}
