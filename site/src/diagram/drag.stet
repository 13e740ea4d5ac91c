// Dragging a part to another supply.
import browser { HTMLElement }
import page
import extra/sortable/dragging
import ../press
import ../rewiring
import ../rules/phone { Node }
import ../workbench
import ./ghost

// A drop counts this many pixels outside a supply's box.
const reach = 4.0

// A hand can slip this many pixels, even out of the box that it pressed, and still be clicking.
const slack = 12.0

// A press that keeps to its box and this many pixels is an ordinary click, unless a finger rests.
const tremor = 4.0

// A finger's click can come a moment after it's let go.
const click_delay = 60ms

// The gesture lifts a part after a few pixels, which is too soon to tell a drag from a click.
data Press { node: Node, pointer: Int, x: F64, y: F64, has_lifted: Bool = false }

fn Press.distance_to(self, x: F64, y: F64) -> F64 { (x - @x).hypot(y - @y) }

fn Press.is_drag_at(self, x: F64, y: F64) -> Bool {
  @distance_to(x, y) > slack and not is_on_box(@node, x, y)
}

fn is_on_box(node: Node, x: F64, y: F64) -> Bool {
  browser.document.element_from_point(x, y)?.closest("#{workbench.button_id(node)}") is not none
}

// The press on a part, until it's let go or becomes a drag.
var undecided: Press? = none

// Whether the latest press has become a drag. Until it has, nothing scrolls or is aimed at.
var is_dragging = false

// The part whose press slipped and was let go, until it's selected.
var slipped: Node? = none

var scroller: HTMLElement? = none

pub live gesture = dragging.drag<Node>(
  on.lift: lift(value),
  on.follow: aim(),
  on.drop: rewiring.drop(),
  on.cancel: cancel(),
)

pub fn watch(element: HTMLElement) {
  @scroller = element
  window.on_pointerup(event => release(event))
}

pub fn begin(node: Node, event: PointerEvent) {
  if not @gesture.begin(node, event.handle) { return }
  @undecided = Press { node, pointer: event.id, x: event.client_x, y: event.client_y }
  @is_dragging = false
}

fn lift(node: Node) {
  rewiring.hold(node)
  if edit @undecided is some(pressed) { pressed.has_lifted = true }
}

fn cancel() {
  rewiring.let_go()
  @undecided = none
}

fn release(event: browser.PointerEvent) {
  if event.pointer_id != @undecided?.pointer { return }
  pressed = @undecided.take() else return
  (x, y) = (event.client_x, event.client_y)
  if pressed.is_drag_at(x, y) { return }
  if pressed.has_lifted or pressed.distance_to(x, y) > tremor or not is_on_box(pressed.node, x, y) {
    @slipped = pressed.node
  }
}

// A box calls this when it's clicked. It's true if that click slipped.
pub fn end_slip() -> Bool { @slipped.take() is not none }

// The browser may send the box no click after a slip, or after a finger has rested.
task select_without_click {
  run while @slipped is not none

  await sleep(click_delay)
  node = @slipped else return

  // A field has to lose the focus, and be saved, before its panel goes.
  browser.document.get_element_by_id(workbench.button_id(node))?.focus(prevent_scroll: true)
  await sleep(0ms)
  workbench.select(node)
  @slipped = none
}

fn start_drag() {
  (@undecided, @is_dragging) = (none, true)
  press.end()

  // Otherwise a drop back on the part's own box would click it.
  if @scroller is some(element) { @gesture.capture_in(element) }
}

fn aim() {
  pointer = @gesture.pointer
  ghost.place_card(pointer)
  if @undecided?.is_drag_at(pointer.x, pointer.y) == true { start_drag() }

  own = Node.part(workbench.phone.id_of(rewiring.tried else return))
  if not @is_dragging or is_on_box(own, pointer.x, pointer.y) { return rewiring.aim_at(none) }

  // A supply keeps its box when it's behind the panel, or scrolled past the diagram's edge.
  under = browser.document.element_from_point(pointer.x, pointer.y)
  if under?.closest("#diagram") is none { return rewiring.aim_at(none) }

  spot = page.Rect {
    x: pointer.x - reach,
    y: pointer.y - reach,
    width: 2.0 * reach,
    height: 2.0 * reach,
  }

  rewiring.aim_at(workbench.phone.supplies().first_where(supply => {
    node = workbench.phone.node_of(supply)
    node != own and (page.rect("#{workbench.button_id(node)}")?.overlaps(spot) else false)
  }))
}

// A tree can be taller than the window, and scrolling changes what's under a pointer that's still.
task scroll_while_dragging {
  run while @gesture.is_lifted

  var last_frame = await Window.next_frame()
  loop {
    now = await Window.next_frame()
    if @is_dragging and @scroller is some(element) {
      @gesture.scroll_near_edges(element, now - last_frame)
    }

    last_frame = now
    aim()
  }
}

task cancel_at_escape {
  run while @gesture.is_lifted

  await Window.wait_for_key("Escape")
  cancel()
  @gesture.stop()
}
