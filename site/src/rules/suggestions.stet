// The moves that the page suggests.
import ./day { Day }
import ./flow { solve }
import ./gains { LifeChange, no_change }
import ./limits { can_run_from }
import ./moves { Outcome, try_move }
import ./parts { Part, Supply }
import ./phone { Phone }
import ./promises {
  gives_its_voltage, is_gain_between, is_just_that_move, keeps_every_limit, keeps_pins,
}

// `part` and `to` are positions in the phone before the move.
pub data Suggestion { part: Part, to: Supply, outcome: Outcome }

// No move is suggested for a pinned part, or outside the part's voltage range.
spec fn is_safe(before: Phone, suggestion: Suggestion) -> Bool {
  keeps_pins(before, suggestion.outcome.after.phone)
    and gives_its_voltage(before, suggestion.to)
    and match suggestion.part {
      :component(index) => before.components.get(index)?.is_pinned == false
        and suits_component(before, index, suggestion.to, suggestion.outcome.after.phone)
      :regulator(index) => before.regulators.get(index) is some(regulator)
        and not regulator.is_pinned
        and can_run_from(regulator, before.voltage_of(suggestion.to))
    }
}

// A component's move is within its voltage range and the supply's current limit. This is worded
// from the phone that the move would leave, and not from the checks that `try_move` makes.
spec fn suits_component(before: Phone, index: Size, to: Supply, after: Phone) -> Bool {
  component = after.components[index]
  voltage = after.voltage_of(component.supply)

  after == before.rewired(:component(index), to)
    and component.supply == to
    and component.range.low <= voltage <= component.range.high
    and every activity in 0..after.activities.size {
      solve(after, activity).delivered_by(component.supply)
        <= after.limit_of(component.supply) * voltage
    }
}

// Taking a suggestion lengthens the battery's life by what it says, and harms nothing else.
spec fn is_worth_taking(before: Day, suggestion: Suggestion) -> Bool {
  after = suggestion.outcome.after
  is_gain_between(suggestion.outcome.gain, before, after)
    and is_just_that_move(before.phone, after.phone, suggestion.part, suggestion.to)
    and keeps_every_limit(before, after, suggestion.to)
}

// Whether no allowed move of a part gains more than `most`.
spec fn gains_at_most(day: Day, part: Part, most: LifeChange) -> Bool {
  every to: Supply {
    if to.is_before(day.phone.regulators.size) { gains_at_most_on(day, part, to, most) }
  }
}

spec fn gains_at_most_on(day: Day, part: Part, to: Supply, most: LifeChange) -> Bool {
  if try_move(day, part, to) returns :allowed(outcome) { not outcome.gain.beats(most) }
}

// Each part's best move, if it has one that gains a minute or more. The largest gain is first.
pub fn suggest(day: Day) -> List<Suggestion> {
  claim every suggestion in result {
    is_safe(day.phone, suggestion) and suggestion.outcome.gain.is_a_gain()
  }

  claim every suggestion in result { is_worth_taking(day, suggestion) }

  // Each is its part's best, and no part that could gain a minute is missed.
  claim every suggestion in result { gains_at_most(day, suggestion.part, suggestion.outcome.gain) }
  claim every part in day.phone.parts() {
    gains_at_most(day, part, no_change) or any suggestion in result { suggestion.part == part }
  }

  claim every at in 1..result.size {
    not result[at].outcome.gain.beats(result[at - 1].outcome.gain)
  }

  var found = List<Suggestion>()
  for part in day.phone.parts() {
    invariant every suggestion in found {
      is_safe(day.phone, suggestion) and suggestion.outcome.gain.is_a_gain()
    }

    if most_minutes_move(day, part) is some(suggestion) { found.push(suggestion) }
  }

  found.sorted_by(suggestion => suggestion.outcome.gain.ranking())
}

// The move of a part that gains the most whole minutes, if any gains one. A tie goes to the supply
// that's first in the phone's list. steps.stet's `least_energy_move` has to go on choosing
// differently, so don't merge them.
fn most_minutes_move(day: Day, part: Part) -> Suggestion? {
  claim if result is some(best) { is_safe(day.phone, best) and best.outcome.gain.is_a_gain() }
  claim if result is some(best) { best.part == part and is_worth_taking(day, best) }
  claim gains_at_most(day, part, result?.outcome.gain else no_change)

  var best: Suggestion? = none
  for rank, to in day.phone.supplies() {
    invariant every tried: Supply {
      if tried.rank() < rank {
        gains_at_most_on(day, part, tried, best?.outcome.gain else no_change)
      }
    }

    :allowed(outcome) = try_move(day, part, to) else continue
    if outcome.gain.beats(best?.outcome.gain else no_change) {
      best = Suggestion { part, to, outcome }
    }
  }

  best
}
