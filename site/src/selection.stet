// The box that's selected in the diagram, which the panel is about.
import ./rules/parts { Part }
import ./rules/phone { Node }
import ./workbench

// The box that was last chosen. It isn't `selected` while it's missing from the phone.
var chosen: Node? = none

pub live selected_part: Part? = if @chosen is some(node) {
  workbench.phone.part_at(node)
} else {
  none
}

pub live selected: Node? = if @chosen == :battery or @selected_part is not none {
  @chosen
} else {
  none
}

pub fn select(node: Node?) { @chosen = node }
