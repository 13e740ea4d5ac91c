// The phone that's being worked on, and what's worked out from it.
import ./example
import ./rules/day { Day }
import ./rules/ledger { Period, ledger_for }
import ./rules/parts { Id }

pub var phone = example.phone()

// The activity that's on show, or none for the whole day.
pub var shown_activity: Id? = @phone.activities[0].id

pub live day = Day(@phone)
pub live period: Period = match @phone.activities.find_where(it => it.id == @shown_activity) {
  some(index) => :activity(index)
  none => :whole_day
}
pub live ledger = ledger_for(@phone, @period)

// Finishes a sentence about the figures on show.
pub live during = match @period {
  :whole_day => "over the whole day"
  :activity(index) => "in {@phone.activities[index].name}"
}

pub fn show_activity(id: Id?) { @shown_activity = id }
