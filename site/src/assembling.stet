// Adding parts and removing them, and saying what came of it.
import widgets/toasts
import ./rules/edits
import ./rules/parts { Part, Supply }
import ./rules/phone { Phone, max_components, max_regulators }
import ./selection
import ./workbench

pub fn add_component(supply: Supply) {
  if workbench.phone.components.size == max_components {
    return say_full(max_components, "components")
  }

  add(edits.with_component(workbench.phone, supply))
}

pub fn add_regulator(supply: Supply) {
  if workbench.phone.regulators.size == max_regulators {
    return say_full(max_regulators, "regulators")
  }

  add(edits.with_regulator(workbench.phone, supply))
}

// Selects the part that `next` adds, ready to be named.
fn add(next: Phone) {
  selection.select(:part(edits.free_id(workbench.phone)))
  workbench.set_phone(next)
  Window.focus("part-name")
}

fn say_full(limit: Int, things: Str) {
  toasts.show("A phone can have at most {limit} {things}.", kind: :warning)
}

pub fn remove(part: Part) {
  name = workbench.phone.part_name(part)
  if not edits.can_remove(workbench.phone, part) {
    toasts.show("{name} still feeds something. Move or remove that first.", kind: :warning)
    return
  }

  workbench.set_phone(edits.without_part(workbench.phone, part))
  toasts.show("Removed {name}. Undo brings it back.")
}
