// Finding the diagram's boxes on the page.
import browser
import page
import extra/sortable/dragging { Point }
import ../rules/parts { Supply }
import ../rules/phone { Node, Phone }

// A drop counts this many pixels outside a supply's box.
const reach = 4.0

// The id of a node's button in the diagram.
pub fn button_id(node: Node) -> HtmlName {
  :part(id) = node else return "node-battery"
  "node-{id}"
}

pub fn is_on_box(node: Node, point: Point) -> Bool { is_over("#{button_id(node)}", point) }

fn is_over(selector: Str, point: Point) -> Bool {
  browser.document.element_from_point(point.x, point.y)?.closest(selector) is not none
}

// The supply that `held` would be dropped on at this point. There's none over its own box.
pub fn drop_target(phone: Phone, held: Node, point: Point) -> Supply? {
  if is_on_box(held, point) { return none }

  // A supply keeps its box when it's behind the panel, or scrolled past the diagram's edge.
  if not is_over("#diagram", point) { return none }

  spot = page.Rect {
    x: point.x - reach,
    y: point.y - reach,
    width: 2.0 * reach,
    height: 2.0 * reach,
  }

  phone.supplies().first_where(supply => {
    node = phone.node_of(supply)
    node != held and (page.rect("#{button_id(node)}")?.overlaps(spot) else false)
  })
}
