// What an allowed move promises, in terms of the phone before it and the phone after it.
import ./day { Day, daily_energy, minutes_of_life }
import ./gains { LifeChange }
import ./limits { can_run_from }
import ./moves { Outcome, SleepChange, keeps_limits }
import ./order { follows, is_an_order, is_rearranged }
import ./parts { Component, Id, Part, Regulator, Supply }
import ./phone { Phone, is_rewired }
import ./reordering { keeps_the_day }

// Whether `after` is `before` with `part` on `to`, and nothing else changed. A move may reorder the
// regulators, so this goes by their ids, as the diagram does.
pub spec fn is_just_that_move(before: Phone, after: Phone, part: Part, to: Supply) -> Bool {
  after.battery == before.battery
    and after.activities == before.activities
    and after.components.size == before.components.size
    and after.regulators.size == before.regulators.size
    and (every index, was in before.components {
      now = after.components[index]
      supply = if part == :component(index) { to } else { was.supply }
      now == Component { ..was, supply: now.supply }
        and is_same_supply(before, supply, after, now.supply)
    })
    and every index, was in before.regulators {
      supply = if part == :regulator(index) { to } else { was.supply }
      any now in after.regulators {
        now == Regulator { ..was, supply: now.supply }
          and is_same_supply(before, supply, after, now.supply)
      }
    }
}

spec fn is_same_supply(before: Phone, was: Supply, after: Phone, now: Supply) -> Bool {
  match (was, now) {
    (:battery, :battery) => true
    (:regulator(one), :regulator(other)) => one < before.regulators.size
      and other < after.regulators.size
      and before.regulators[one].id == after.regulators[other].id
    else => false
  }
}

// Whether each part that was pinned still is, and is on the same supply.
pub spec fn keeps_pins(before: Phone, after: Phone) -> Bool {
  after.components.size == before.components.size
    and (every index, was in before.components {
      now = after.components[index]
      if was.is_pinned {
        now.is_pinned and is_same_supply(before, was.supply, after, now.supply)
      }
    })
    and every was in before.regulators {
      if was.is_pinned {
        any now in after.regulators {
          now.id == was.id
            and now.is_pinned
            and is_same_supply(before, was.supply, after, now.supply)
        }
      }
    }
}

// A supply only has the voltage that's entered for it if it can run, and so can every regulator
// above it.
pub spec fn gives_its_voltage(phone: Phone, supply: Supply) -> Bool {
  every index, regulator in phone.regulators {
    if phone.feeds(:regulator(index), supply) {
      can_run_from(regulator, phone.voltage_of(regulator.supply))
    }
  }
}

// The same as `keeps_limit`, for every supply, wherever the move has put it in the list.
pub spec fn keeps_every_limit(before: Day, after: Day, to: Supply) -> Bool {
  every was: Supply {
    every now: Supply {
      if is_same_supply(before.phone, was, after.phone, now) {
        every activity, flow in after.flows {
          power = flow.delivered_by(now)
          power <= before.phone.limit_of(was) * before.phone.voltage_of(was)
            or (was != to and power <= before.flows[activity].delivered_by(was))
        }
      }
    }
  }
}

pub spec fn is_gain_between(gain: LifeChange, before: Day, after: Day) -> Bool {
  (was_endless, is_endless) = (daily_energy(before) == 0, daily_energy(after) == 0)
  match gain {
    :minutes(minutes) =>
      was_endless == is_endless and minutes == minutes_of_life(after) - minutes_of_life(before)
    :to_endless => is_endless and not was_endless
    :from_endless(life) => was_endless and not is_endless and life == minutes_of_life(after)
  }
}

// Whether `changes` names a regulator for just the activities in which its sleep changes.
pub spec fn tells_of(
  changes: [SleepChange],
  id: Id,
  before: Day,
  was: Size,
  after: Day,
  now: Size,
) -> Bool {
  every activity in 0..before.flows.size {
    (slept, sleeps) =
      (before.flows[activity].outputs[was] == 0, after.flows[activity].outputs[now] == 0)
    (any change in changes { change.id == id and change.can_sleep_in.has(activity) })
        == (sleeps and not slept)
      and (any change in changes { change.id == id and change.must_wake_in.has(activity) })
        == (slept and not sleeps)
  }
}

pub spec fn tells_of_all_sleep(before: Day, outcome: Outcome) -> Bool {
  every was, regulator in before.phone.regulators {
    every now, other in outcome.after.phone.regulators {
      if other.id == regulator.id {
        tells_of(outcome.sleep_changes, regulator.id, before, was, outcome.after, now)
      }
    }
  }
}

// A regulator's move is judged once the regulators are reordered. What that promises of the
// reordered phone is true of the one on the page too.
pub proof fn survive_reordering(
  day: Day,
  arranged: Day,
  positions: [Size],
  moved: Size,
  to: Supply,
  supply: Supply,
  outcome: Outcome,
) {
  require is_an_order(positions, day.phone.regulators.size)
  require is_rearranged(day.phone, arranged.phone, positions)
  require moved < positions.size and follows(positions, to, supply)
  require is_rewired(arranged.phone, outcome.after.phone, :regulator(moved), supply)
  require keeps_limits(arranged, outcome.after, supply)
  require is_gain_between(outcome.gain, arranged, outcome.after)
  require every index, regulator in arranged.phone.regulators {
    tells_of(outcome.sleep_changes, regulator.id, arranged, index, outcome.after, index)
  }

  claim is_just_that_move(day.phone, outcome.after.phone, :regulator(positions[moved]), to)
  claim keeps_every_limit(day, outcome.after, to) and tells_of_all_sleep(day, outcome)
  claim is_gain_between(outcome.gain, day, outcome.after)

  keeps_the_day(day, arranged, positions)
  prove every was, regulator in day.phone.regulators {
    every now, other in outcome.after.phone.regulators {
      if other.id == regulator.id { positions[now] == was }
    }
  }
}
