// Pressing, sliding and letting go, for the page tests. No time passes unless a finger rests.
import test_tabs { BoundingBox, BrowserTab, css, wait }
import ./pages { box_named, node }

// Pixels from the top left of a target, or with no target, of the window.
pub data Spot { target: Text?, x: F64, y: F64 }

pub fn on_target(target: Str, x: F64, y: F64) -> Spot { Spot { target: Text(target), x, y } }

pub fn on_name(name: Str) -> Spot { on_target(node(name), 5.0, 5.0) }

pub fn in_box(name: Str, x: F64, y: F64) -> Spot { on_target(box_named(name), x, y) }

pub fn in_window(x: F64, y: F64) -> Spot { Spot { target: none, x, y } }

// This stays where it is in the window, whatever is there later.
pub fn middle_of(box: BoundingBox) -> Spot {
  in_window(box.x + box.width / 2.0, box.y + box.height / 2.0)
}

pub fn Spot.shifted(self, right: F64, down: F64) -> Spot {
  Spot { ..self, x: @x + right, y: @y + down }
}

// The mouse, or a finger that rests before it moves.
pub data Hand { tab: BrowserTab, is_finger: Bool = false }

// A tab only takes a place by its distance from a target.
fn Hand.locate(self, spot: Spot) -> (Text, F64, F64) {
  if spot.target is some(target) { return (target, spot.x, spot.y) }
  body = @tab.bounding_box(css("body"))
  (css("body"), spot.x - body.x, spot.y - body.y)
}

pub fn Hand.press(self, spot: Spot) {
  (target, x, y) = @locate(spot)
  if @is_finger {
    @tab.finger_down(target, x, y)
    wait(500ms)
  } else {
    @tab.point_at(target, x, y)
    @tab.pointer_down()
  }
}

pub fn Hand.slide(self, spot: Spot) {
  (target, x, y) = @locate(spot)
  if @is_finger { @tab.finger_move(target, x, y) } else { @tab.point_at(target, x, y) }
}

pub fn Hand.let_go(self) {
  if @is_finger { @tab.finger_up() } else { @tab.pointer_up() }
}

// Presses a part, and slides far enough within its box for its card to show.
pub fn Hand.pick_up(self, name: Str) {
  @press(on_name(name))
  @slide(on_name(name).shifted(15.0, 0.0))
}

pub fn Hand.hold_over(self, part: Str, supply: Str) {
  @pick_up(part)
  @slide(on_name(supply))
}

// Presses at `start`, slides to each of these offsets from there, and lets go.
pub fn Hand.stroke(self, start: Spot, offsets: [(F64, F64)]) {
  @press(start)
  for (right, down) in offsets { @slide(start.shifted(right, down)) }
  @let_go()
}
