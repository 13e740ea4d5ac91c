// The activity that's on show, and its figures.
import ./rules/ledger { Period, ledger_for }
import ./rules/parts { Id }
import ./workbench

// This is none for the whole day.
pub var activity_id: Id? = workbench.phone.activities[0].id

pub live period: Period = match workbench.phone.activities.find_where(it => it.id == @activity_id) {
  some(index) => :activity(index)
  none => :whole_day
}

pub live ledger = ledger_for(workbench.phone, @period)

// Finishes a sentence about the figures on show.
pub live during = match @period {
  :whole_day => "over the whole day"
  :activity(index) => "in {workbench.phone.activities[index].name}"
}

pub fn show_activity(id: Id?) { @activity_id = id }
