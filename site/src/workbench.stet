// The phone that's being worked on, and the ways to change it. Each is one step to undo.
import ./project { Project }
import ./rules/day { Day }
import ./rules/edits
import ./rules/parts { Part }
import ./rules/phone { Design, Phone }
import ./saving

pub live phone = saving.project.phone
pub live day = Day(@phone)

pub fn set_phone(next: Phone) {
  saving.set_project(Project { ..saving.project, phone: next })
}

pub fn change(make_change: fn(edit Design)) { set_phone(edits.changed(@phone, make_change)) }

pub fn set_pinned(part: Part, is_pinned: Bool) {
  set_phone(edits.with_pin(@phone, part, is_pinned))
}

pub fn set_baseline() { saving.set_project(Project(@phone)) }
