// Helpers for the page tests. Most use the small phone, whose figures can be worked out by hand.
import json
import test_tabs { BoundingBox, BrowserTab, css, open_blank_tab, open_tab, wait }
import ./project { Project }
import ./rules/phone { Design }
import ./rules/samples { checked, small_design }

// A window as narrow as a phone's has a touch screen.
pub fn open_window(width: Int, height: Int) -> BrowserTab {
  tab = open_blank_tab()
  if width < 700 { tab.add_touch_screen() }
  tab.visit("/")
  tab.resize(width, height)
  wait(1s)
  tab
}

pub fn open_laptop() -> BrowserTab { open_window(1366, 768) }

pub fn open_project(project: Project) -> BrowserTab {
  tab = open_tab("/")
  tab.store(:local, "project", json.encode(project))
  tab.reload()
  tab
}

pub fn open_design(design: Design) -> BrowserTab { open_project(Project(checked(design))) }

pub fn open_small_phone() -> BrowserTab { open_design(small_design()) }

// The example in a wide window, with Core buck selected.
pub fn open_core_buck(height: Int = 900, browser: Str = "tab") -> BrowserTab {
  tab = open_tab("/", browser: browser)
  tab.resize(1440, height)
  select(tab, "Core buck")
  tab
}

pub fn saved_design(tab: BrowserTab) -> Design {
  text = tab.stored(:local, "project") else panic("nothing was saved")
  (json.decode<Project>(text) catch _ { panic("it doesn't read back") }).phone.design()
}

pub fn show_activity(tab: BrowserTab, name: Str) { tab.click(css("[role=tab] b", text: name)) }

pub fn life(tab: BrowserTab) -> Text { tab.texts(css("#life"))[0] }

// The diagram's boxes from top to bottom, each with a dot for every level below the battery.
pub fn outline(tab: BrowserTab) -> Text {
  names = tab.texts(css(".box b"))
  lines = List.filled_by(names.size, index => {
    depth = tab.attribute(css(".box:nth-of-type({index + 1})"), "data-depth")?.to_int() else 0
    "{".".repeat(depth)}{names[index]}"
  })

  lines.join(" ")
}

pub fn node(name: Str) -> Text { css(".node b", text: name) }

// The whole of a box in the diagram, where `node` is just its name.
pub fn box_named(name: Str) -> Text { css(".node", showing: name) }

pub fn box_of(tab: BrowserTab, name: Str) -> BoundingBox { tab.bounding_box(box_named(name)) }

pub fn scrolled(tab: BrowserTab) -> F64 { -tab.bounding_box(css("body")).y }

pub fn toasts(tab: BrowserTab) -> List<Text> { tab.texts(css(".toast")) }

pub fn enter(tab: BrowserTab, field: Str, text: Str) {
  tab.type(field, text)
  tab.press("enter")
}

pub fn choose(tab: BrowserTab, item: Str) {
  tab.click("More")
  tab.click(item)
}

// Offers the page a file, which it then asks about.
pub fn open_text(tab: BrowserTab, text: Str) {
  tab.add_file("phone.json", "application/json", text.bytes)
  tab.type(css("input[type=file]"), "phone.json")
}

// This goes by the keyboard, since a press that may become a drag needs Chromium, which is slower.
pub fn select(tab: BrowserTab, name: Str) { tab.press_in(box_named(name), "enter") }

pub fn selected(tab: BrowserTab) -> List<Text> { tab.texts(css(".node[aria-pressed=true] b")) }

// This clicks, since one part's name may be the start of another's. It leaves nothing selected.
pub fn toggle_pin(tab: BrowserTab, name: Str) {
  tab.click(node(name))
  tab.click("Pinned to its supply")
  tab.click("Close")
}

// The names of the boxes that the diagram marks as pinned.
pub fn pinned(tab: BrowserTab) -> List<Text> { tab.texts(css(".node:has(.pin) b")) }

// `supply` is as the Supply list has it, such as "Buck · 2 V". It leaves nothing selected.
pub fn choose_supply(tab: BrowserTab, name: Str, supply: Str) {
  select(tab, name)
  tab.click(css("#supply"))
  tab.click(css(".choice b", text: supply))
  tab.click("Close")
}

// A person's click lasts long enough for the page to be drawn again in the middle of it.
pub fn slow_click(tab: BrowserTab, target: Str) {
  tab.hover(target)
  tab.pointer_down()
  wait(100ms)
  tab.pointer_up()
}

pub fn width(tab: BrowserTab, selector: Str) -> Text {
  (tab.attribute(css(selector), "style") else "").replace("width: ", "").replace(";", "")
}

pub fn bar(tab: BrowserTab, within: Str) -> List<Text> {
  ["used", "conversion", "idle"].map(part => width(tab, "{within} .bar .{part}"))
}

pub fn is_within(inner: BoundingBox, outer: BoundingBox) -> Bool {
  outer.x <= inner.x
    and inner.x + inner.width <= outer.x + outer.width
    and outer.y <= inner.y
    and inner.y + inner.height <= outer.y + outer.height
}

// Whether every match can be seen in the diagram's sheet, in a window of this height.
pub fn is_in_view(tab: BrowserTab, target: Str, height: F64) -> Bool {
  sheet = tab.bounding_box(css("[aria-label='Power tree']"))
  tab.bounding_boxes(target).all(box => is_within(box, BoundingBox { ..sheet, y: 0.0, height }))
}

// Names from the shortest to the longest, with and without places to break a line.
pub const sample_names: List<Text> = [
  "A",
  "Always-on LDO",
  "Proximity sensor",
  "MAIN WWAN MODEM",
  "Ambient light and color sensor",
  "Ultrawideband transceiver",
  "Rear wide-angle camera's optical image stabilization driver",
  "W".repeat(60),
]

// The panel widens at 1421. A test's window has no scroll bar, so 1344 stands for those that do.
pub const laptop_widths = [1344, 1366, 1421, 1920]
