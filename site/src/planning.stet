// The plan that's on show, which lasts until the phone is changed.
import widgets/toasts
import ./figures
import ./rules/parts { Id }
import ./rules/plans { MoveCount, Plan }
import ./workbench

pub var most_moves: MoveCount = 3
var latest: Plan? = none

pub live plan: Plan? = if @latest?.start == workbench.phone { @latest } else { none }

// Otherwise undoing the change would bring the plan back.
task put_away {
  restart on workbench.phone

  if @plan is none { @latest = none }
}

pub fn set_most_moves(count: MoveCount) { @most_moves = count }

pub fn make_plan() { @latest = plans.plan(workbench.day, @most_moves) }

pub fn pin(id: Id) {
  workbench.set_pinned(workbench.phone.part_at(:part(id)) else return, true)
  make_plan()
}

pub fn apply() {
  // Only a plan that was made for the phone as it stands can replace it.
  claim before workbench.set_phone(next) {
    @latest is some(planned) and planned.start == workbench.phone and next == planned.after.phone
  }

  made = copy @plan else return
  workbench.set_phone(made.after.phone)
  toasts.show(
    "Applied the plan: {figures.gain(made.gain)}. Undo takes it all back.",
    kind: :success,
  )
}
