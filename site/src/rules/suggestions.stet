// The moves that the page suggests.
import ./day { Day }
import ./flow { solve }
import ./moves { Outcome, try_move }
import ./parts { Supply }
import ./phone { Phone }
import ./promises { gain_between, gives_its_voltage, is_just_that_move, keeps_every_limit }

pub data Suggestion { component: Size, to: Supply, outcome: Outcome }

// No move is suggested outside the component's voltage range or the supply's current limit. This is
// worded from the phone that the move would leave, and not from the checks that `try_move` makes.
spec fn is_safe(before: Phone, suggestion: Suggestion) -> Bool {
  after = suggestion.outcome.after.phone
  component = after.components[suggestion.component]
  voltage = after.voltage_of(component.supply)

  after == before.rewired(:component(suggestion.component), suggestion.to)
    and component.supply == suggestion.to
    and gives_its_voltage(before, suggestion.to)
    and component.range.low <= voltage <= component.range.high
    and every activity in 0..after.activities.size {
      solve(after, activity).delivered_by(component.supply)
        <= after.limit_of(component.supply) * voltage
    }
}

// Taking a suggestion lengthens the battery's life by what it says, and harms nothing else.
spec fn is_worth_taking(before: Day, suggestion: Suggestion) -> Bool {
  after = suggestion.outcome.after
  suggestion.outcome.gain == gain_between(before, after)
    and is_just_that_move(
      before.phone,
      after.phone,
      :component(suggestion.component),
      suggestion.to,
    )
    and keeps_every_limit(before, after, suggestion.to)
}

// Whether no allowed move of a component gains more than `minutes`.
spec fn gains_at_most(day: Day, component: Size, minutes: Int) -> Bool {
  every to: Supply {
    if to.is_before(day.phone.regulators.size) { gains_at_most_on(day, component, to, minutes) }
  }
}

spec fn gains_at_most_on(day: Day, component: Size, to: Supply, minutes: Int) -> Bool {
  if try_move(day, :component(component), to) returns :allowed(outcome) { outcome.gain <= minutes }
}

// Each component's best move, if it has one that gains a minute or more. The largest gain is first.
pub fn suggest(day: Day) -> List<Suggestion> {
  claim every suggestion in result {
    is_safe(day.phone, suggestion) and suggestion.outcome.gain > 0
  }

  claim every suggestion in result { is_worth_taking(day, suggestion) }

  // Each is its component's best, and no component that could gain a minute is missed.
  claim every suggestion in result {
    gains_at_most(day, suggestion.component, suggestion.outcome.gain)
  }

  claim every component in 0..day.phone.components.size {
    gains_at_most(day, component, 0)
      or any suggestion in result { suggestion.component == component }
  }

  claim every at in 1..result.size { result[at - 1].outcome.gain >= result[at].outcome.gain }

  var found = List<Suggestion>()
  for component in 0..day.phone.components.size {
    invariant every done in 0..component {
      gains_at_most(day, done, 0) or any suggestion in found { suggestion.component == done }
    }

    if best_move(day, component) is some(suggestion) { found.push(suggestion) }
  }

  found.sorted_by(suggestion => -suggestion.outcome.gain)
}

fn best_move(day: Day, component: Size) -> Suggestion? {
  require component < day.phone.components.size
  claim if result is some(best) { is_safe(day.phone, best) and best.outcome.gain > 0 }
  claim if result is some(best) { best.component == component and is_worth_taking(day, best) }
  claim gains_at_most(day, component, result?.outcome.gain else 0)

  var best: Suggestion? = none
  for rank, to in day.phone.supplies() {
    invariant every tried: Supply {
      if tried.rank() < rank {
        gains_at_most_on(day, component, tried, best?.outcome.gain else 0)
      }
    }

    :allowed(outcome) = try_move(day, :component(component), to) else continue
    if outcome.gain > (best?.outcome.gain else 0) { best = Suggestion { component, to, outcome } }
  }

  best
}
