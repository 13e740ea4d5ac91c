// A press on a part's box, which ends as a click, a slip or a drag to another supply.
import browser { HTMLElement }
import extra/sortable/dragging { Point }
import ../pending_click
import ../rewiring
import ../rules/phone { Node }
import ../selection
import ../workbench
import ./boxes { button_id, drop_target, is_on_box }
import ./ghost

// A hand can slip this many pixels, even out of the box that it pressed, and still be clicking.
const slack = 12.0

// A press that keeps to its box and this many pixels is an ordinary click, unless a finger rests.
const tremor = 4.0

// A finger's click can come a moment after it's let go.
const click_delay = 60ms

// The box that a pointer went down on, and where.
data Grip { node: Node, pointer: Int, start: Point }

fn Grip.distance_to(self, point: Point) -> F64 { (point.x - @start.x).hypot(point.y - @start.y) }

fn Grip.is_steady_at(self, point: Point) -> Bool {
  @distance_to(point) <= tremor and is_on_box(@node, point)
}

fn Grip.is_drag_at(self, point: Point) -> Bool {
  @distance_to(point) > slack and not is_on_box(@node, point)
}

// A press goes through these in order, and can end at any of them.
type Press =
  | idle
  // Letting go is a click if the hand was steady, and otherwise a slip.
  | down(Grip)
  // The gesture lifts a part after a few pixels or a finger's rest, which is too soon to tell a
  // drag from a click. Its card shows, but letting go is a slip.
  | lifted(Grip)
  // Only now is anything scrolled or aimed at. Letting go is a drop.
  | dragging

var press = Press.idle
var scroller: HTMLElement? = none

pub live gesture = dragging.drag<Node>(
  on.lift: lift(value),
  on.follow: follow(),
  on.drop: drop(),
  on.cancel: cancel(),
)

pub fn watch(element: HTMLElement) {
  @scroller = element
  window.on_pointerup(event => release(event))
}

pub fn begin(node: Node, event: PointerEvent) {
  if not @gesture.begin(node, event.handle) { return }
  start = Point { x: event.client_x, y: event.client_y }
  @press = :down(Grip { node, pointer: event.id, start })
}

fn lift(node: Node) {
  rewiring.hold(node)
  if @press is :down(grip) { @press = :lifted(grip) }
}

fn follow() {
  pointer = @gesture.pointer
  ghost.place_card(pointer)
  if @press is :lifted(grip) and grip.is_drag_at(pointer) { start_drag() }
  if @press == :dragging { aim(pointer) }
}

fn start_drag() {
  @press = :dragging
  pending_click.end()

  // Otherwise a drop back on the part's own box would click it.
  if @scroller is some(element) { @gesture.capture_in(element) }
}

fn aim(pointer: Point) {
  held = Node.part(workbench.phone.id_of(rewiring.tried else return))
  rewiring.aim_at(drop_target(workbench.phone, held, pointer))
}

// A part that was only lifted is dropped too, on nothing. `release` ends that press.
fn drop() {
  if @press == :dragging { @press = :idle }
  rewiring.drop()
}

fn cancel() {
  @press = :idle
  rewiring.let_go()
}

// Ends a press that hasn't become a drag.
fn release(event: browser.PointerEvent) {
  :down(grip) | :lifted(grip) = copy @press else return
  if event.pointer_id != grip.pointer { return }
  point = Point { x: event.client_x, y: event.client_y }
  is_click = @press is :down(_) and grip.is_steady_at(point)
  @press = :idle
  if not is_click and not grip.is_drag_at(point) { select_after_slip(grip.node) }
}

// The browser may send the box no click after a slip, so this selects it unless one comes first.
// It's no stage of `Press`, since the next press may begin while it waits.
action select_after_slip(node: Node) {
  restart if running

  await sleep(click_delay)

  // A field has to lose the focus, and be saved, before its panel goes.
  browser.document.get_element_by_id(button_id(node))?.focus(prevent_scroll: true)
  await sleep(0ms)
  selection.select(node)
}

// A click selects its box. On the one that's selected it closes the panel, unless it slipped.
pub fn click(node: Node, event: PointerEvent) {
  has_slipped = select_after_slip.running
  select_after_slip.stop()
  if selection.selected == node and not has_slipped { return selection.select(none) }
  selection.select(node)

  // By the keyboard, the rest of the diagram would be between this button and its panel.
  if event.click_count == 0 { Window.focus("panel") }
}

// A tree can be taller than the window, and scrolling changes what's under a pointer that's still.
task scroll_while_dragging {
  run while @gesture.is_lifted

  var last_frame = await Window.next_frame()
  loop {
    now = await Window.next_frame()
    if @press == :dragging and @scroller is some(element) {
      @gesture.scroll_near_edges(element, now - last_frame)
    }

    last_frame = now
    follow()
  }
}

task cancel_at_escape {
  run while @gesture.is_lifted

  await Window.wait_for_key("Escape")
  cancel()
  @gesture.stop()
}
