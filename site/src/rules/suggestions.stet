// The moves that the page suggests.
import ./day { Day }
import ./flow { solve }
import ./moves { Outcome, judge }
import ./parts { Supply }
import ./phone { Phone }

pub data Suggestion { component: Size, to: Supply, outcome: Outcome }

// No move is suggested outside the component's voltage range or the supply's current limit. This is
// worded from the phone that the move would leave, and not from the checks that `judge` makes.
spec fn is_safe(before: Phone, suggestion: Suggestion) -> Bool {
  after = suggestion.outcome.after.phone
  component = after.components[suggestion.component]
  voltage = after.voltage_of(component.supply)

  after == before.rewired(:component(suggestion.component), suggestion.to)
    and component.supply == suggestion.to
    and component.range.low <= voltage <= component.range.high
    and every activity in 0..after.activities.size {
      solve(after, activity).delivered_by(component.supply)
        <= after.limit_of(component.supply) * voltage
    }
}

// Each component's best move, if it has one that gains a minute or more. The largest gain is first.
pub fn suggest(day: Day) -> List<Suggestion> {
  claim every suggestion in result {
    is_safe(day.phone, suggestion) and suggestion.outcome.gain > 0
  }

  var found = List<Suggestion>()
  for component in 0..day.phone.components.size {
    if best_move(day, component) is some(suggestion) { found.push(suggestion) }
  }

  found.sorted_by(suggestion => -suggestion.outcome.gain)
}

fn best_move(day: Day, component: Size) -> Suggestion? {
  require component < day.phone.components.size
  claim if result is some(best) { is_safe(day.phone, best) and best.outcome.gain > 0 }

  var best: Suggestion? = none
  for to in day.phone.supplies() {
    :allowed(outcome) = judge(day, :component(component), to) else continue
    if outcome.gain > (best?.outcome.gain else 0) { best = Suggestion { component, to, outcome } }
  }

  best
}
