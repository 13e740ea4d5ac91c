// A press takes the focus from a field well before it ends in a click. Saving the field just then
// could slide another control under the pointer, so the field waits while a click may be coming.
import browser

pub var is_awaited = false

// Lets a field that's waiting be saved.
pub fn end() { @is_awaited = false }

// A select opens at the press, and its list may keep the release from the page.
fn begin(event: browser.MouseEvent) {
  @is_awaited = event.button == 0 and event.target?.as<HTMLSelectElement>() is none
}

// These hear each event before its control does, so a click acts on the phone as it's just been
// saved. A finger moves the focus only as it lifts, with a mousedown.
pub fn watch() {
  window.on_pointerdown(event => begin(event), capture: true)
  window.on_mousedown(event => begin(event), capture: true)
  window.on_click(_ => end(), capture: true)
}

task end_without_click {
  run while @is_awaited

  await Window.wait_for(["pointerup", "mouseup", "pointercancel", "contextmenu", "blur"])

  // A click would come before any timer.
  await sleep(0ms)
  end()
}
