// The phone that's being worked on, and what's worked out from it.
import widgets/toasts
import ./project { Project }
import ./rules/day { Day }
import ./rules/edits
import ./rules/ledger { Period, ledger_for }
import ./rules/parts { Id, Part, Supply }
import ./rules/phone { Design, Node, Phone, max_components, max_regulators }
import ./saving

pub live phone = saving.project.phone

// The activity that's on show, or none for the whole day.
pub var shown_activity: Id? = @phone.activities[0].id

// The box that was last chosen. It isn't `selected` while it's missing from the phone.
var chosen: Node? = none

pub live selected_part: Part? = if @chosen is some(node) { @phone.part_at(node) } else { none }

pub live selected: Node? = if @chosen == :battery or @selected_part is not none {
  @chosen
} else {
  none
}

pub live day = Day(@phone)

pub live period: Period = match @phone.activities.find_where(it => it.id == @shown_activity) {
  some(index) => :activity(index)
  none => :whole_day
}

pub live ledger = ledger_for(@phone, @period)

// Finishes a sentence about the figures on show.
pub live during = match @period {
  :whole_day => "over the whole day"
  :activity(index) => "in {@phone.activities[index].name}"
}

pub fn show_activity(id: Id?) { @shown_activity = id }

pub fn select(node: Node?) { @chosen = node }

// Another project's ids mean other things, so nothing stays selected.
pub fn open(next: Project) {
  saving.set_project(next)
  (@chosen, @shown_activity) = (none, next.phone.activities[0].id)
}

pub fn set_phone(next: Phone) {
  saving.set_project(Project { ..saving.project, phone: next })
}

pub fn change(make_change: fn(edit Design)) { set_phone(edits.changed(@phone, make_change)) }

pub fn set_pinned(part: Part, is_pinned: Bool) {
  set_phone(edits.with_pin(@phone, part, is_pinned))
}

pub fn add_component(supply: Supply) {
  if @phone.components.size == max_components { return say_full(max_components, "components") }
  add(edits.with_component(@phone, supply))
}

pub fn add_regulator(supply: Supply) {
  if @phone.regulators.size == max_regulators { return say_full(max_regulators, "regulators") }
  add(edits.with_regulator(@phone, supply))
}

// Selects the part that `next` adds, ready to be named.
fn add(next: Phone) {
  select(:part(edits.free_id(@phone)))
  set_phone(next)
  Window.focus("part-name")
}

fn say_full(limit: Int, things: Str) {
  toasts.show("A phone can have at most {limit} {things}.", kind: :warning)
}

pub fn remove(part: Part) {
  name = @phone.part_name(part)
  if not edits.can_remove(@phone, part) {
    toasts.show("{name} still feeds something. Move or remove that first.", kind: :warning)
    return
  }

  set_phone(edits.without_part(@phone, part))
  toasts.show("Removed {name}. Undo brings it back.")
}

pub fn set_baseline() { saving.set_project(Project(@phone)) }
