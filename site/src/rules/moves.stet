// Moving a part to another supply: whether that's allowed, and what it would gain.
import ./day { Day }
import ./flow { Flow }
import ./gains { LifeChange }
import ./limits { Peak, accepts, rated_power, stalled_above }
import ./order
import ./parts { Id, Name, Part, Supply }
import ./phone { Phone, is_rewired }
import ./promises {
  gives_its_voltage, is_gain_between, is_just_that_move, keeps_every_limit, keeps_pins,
  survive_reordering, tells_of, tells_of_all_sleep,
}

// `stalled` names a regulator that can't run, and that the new supply depends on. `overload` has
// the worst that the move would do to a supply. Both go by positions in the phone before the move.
pub type Obstacle =
  | already_there
  | pinned
  | feeds_itself
  | stalled(Size)
  | wrong_voltage
  | overload(Peak)

// A regulator whose sleep a move changes, and the activities in which it does.
pub data SleepChange { id: Id, name: Name, can_sleep_in: List<Size>, must_wake_in: List<Size> }

pub data Outcome { after: Day, gain: LifeChange, sleep_changes: List<SleepChange> }

pub type Verdict = allowed(Outcome) | refused(Obstacle)

// This is what a drop, a Supply list, the suggestions and a plan's steps all call.
pub fn try_move(day: Day, part: Part, to: Supply) -> Verdict {
  claim if result is :allowed(outcome) {
    is_just_that_move(day.phone, outcome.after.phone, part, to)
  }

  claim if result is :allowed(outcome) {
    accepts(day.phone, part, to) and keeps_every_limit(day, outcome.after, to)
  }

  claim if result is :allowed(_) { gives_its_voltage(day.phone, to) }
  claim if result is :allowed(outcome) {
    not day.phone.is_pinned(part) and keeps_pins(day.phone, outcome.after.phone)
  }

  // The minutes and the sleep that it promises are those of the phone that it leaves.
  claim if result is :allowed(outcome) { is_gain_between(outcome.gain, day, outcome.after) }
  claim if result is :allowed(outcome) { tells_of_all_sleep(day, outcome) }

  // A move is only refused for a reason that's true. `judge` has the claim about an overload.
  claim if result is :refused(obstacle) {
    match obstacle {
      :already_there => day.phone.supply_of(part) == to
      :pinned => day.phone.is_pinned(part)
      :feeds_itself => part is :regulator(index) and day.phone.feeds(:regulator(index), to)
      :stalled(index) => day.phone.feeds(:regulator(index), to)
        and not accepts(day.phone, :regulator(index), day.phone.regulators[index].supply)
      :wrong_voltage => not accepts(day.phone, part, to)
      :overload(_) => part is :regulator(_) or identical(result, judge(day, part, to))
    }
  }

  if day.phone.supply_of(part) == to { return :refused(:already_there) }
  if day.phone.is_pinned(part) { return :refused(:pinned) }
  if part is :regulator(root) and day.phone.feeds(:regulator(root), to) {
    return :refused(:feeds_itself)
  }

  if stalled_above(day.phone, to) is some(stalled) { return :refused(:stalled(stalled)) }
  :regulator(index) = part else return judge(day, part, to)

  // A regulator has to come after its new supply, so its branch goes to the end of the list first.
  positions = order.with_branch_last(day.phone, index)
  arranged = Day(order.keep_regulators(day.phone, positions))
  (moved, supply) = (order.new_position(positions, index), order.new_supply(positions, to))
  verdict = judge(arranged, :regulator(moved), supply)
  proof if verdict is :allowed(outcome) {
    survive_reordering(day, arranged, positions, moved, to, supply, outcome)
  }

  :refused(:overload(peak)) = verdict else return verdict
  :refused(:overload(Peak { ..peak, supply: order.old_supply(positions, peak.supply) }))
}

// The new supply has to be within its limit in every activity. So does any other, unless it was
// over its limit already and the move doesn't add to that, since one overload mustn't block every
// repair.
pub spec fn keeps_limit(before: Day, after: Day, supply: Supply, to: Supply) -> Bool {
  every activity, flow in after.flows {
    power = flow.delivered_by(supply)
    power <= before.phone.limit_of(supply) * before.phone.voltage_of(supply)
      or (supply != to and power <= before.flows[activity].delivered_by(supply))
  }
}

pub spec fn keeps_limits(before: Day, after: Day, to: Supply) -> Bool {
  every supply: Supply {
    if supply.is_before(before.phone.regulators.size) { keeps_limit(before, after, supply, to) }
  }
}

fn judge(day: Day, part: Part, to: Supply) -> Verdict {
  claim if result is :allowed(outcome) {
    outcome.after.phone == day.phone.rewired(part, to)
      and is_rewired(day.phone, outcome.after.phone, part, to)
      and accepts(day.phone, part, to)
      and keeps_limit(day, outcome.after, to, to)
      and keeps_limits(day, outcome.after, to)
  }

  claim if result is :allowed(outcome) {
    is_gain_between(outcome.gain, day, outcome.after)
      and every index, regulator in day.phone.regulators {
        tells_of(outcome.sleep_changes, regulator.id, day, index, outcome.after, index)
      }
  }

  // Nothing else is refused.
  claim if result is :refused(obstacle) {
    if accepts(day.phone, part, to) { obstacle is :overload(_) } else { obstacle == :wrong_voltage }
  }

  spec moved = Day(day.phone.rewired(part, to))
  claim if result is :refused(_) and accepts(day.phone, part, to) {
    not keeps_limit(day, moved, to, to)
      or any supply in day.phone.supplies() { not keeps_limit(day, moved, supply, to) }
  }

  if not accepts(day.phone, part, to) { return :refused(:wrong_voltage) }
  after = Day(day.phone.rewired(part, to))

  // If several supplies would be overloaded, the new one is the one to name.
  if new_overload(day, after, to, to) is some(overload) { return :refused(:overload(overload)) }
  for supply in day.phone.supplies() {
    if new_overload(day, after, supply, to) is some(overload) {
      return :refused(:overload(overload))
    }
  }

  :allowed(outcome_between(day, after))
}

// The two phones have to have their regulators in the same order.
pub fn outcome_between(before: Day, take after: Day) -> Outcome {
  gain = LifeChange.between(before.life(), after.life())
  changes = sleep_changes(before, after)
  Outcome { after, gain, sleep_changes: changes }
}

fn new_overload(before: Day, after: Day, supply: Supply, to: Supply) -> Peak? {
  claim (result is none) == keeps_limit(before, after, supply, to)

  phone = before.phone
  var worst: Size? = none, highest = rated_power(phone, supply)
  for activity, flow in after.flows {
    invariant if worst is none { highest == rated_power(phone, supply) }
    invariant (worst is none) == every done in 0..activity {
      drawn = after.flows[done].delivered_by(supply)
      drawn <= rated_power(phone, supply)
        or (supply != to and drawn <= before.flows[done].delivered_by(supply))
    }

    power = flow.delivered_by(supply)
    is_no_worse = supply != to and power <= before.flows[activity].delivered_by(supply)
    if power > highest and not is_no_worse { (worst, highest) = (activity, power) }
  }

  Peak { supply, activity: try worst, power: highest }
}

fn sleep_changes(before: Day, after: Day) -> List<SleepChange> {
  require before.flows.size == after.flows.size
    and before.phone.regulators.size == after.phone.regulators.size
  claim every index, regulator in before.phone.regulators {
    tells_of(result, regulator.id, before, index, after, index)
  }

  var changes = List<SleepChange>()
  for index, regulator in before.phone.regulators {
    invariant every change in changes {
      any done in 0..index { change.id == before.phone.regulators[done].id }
    }

    invariant every done in 0..index {
      tells_of(changes, before.phone.regulators[done].id, before, done, after, done)
    }

    can_sleep_in = only_asleep_in(after.flows, before.flows, index)
    must_wake_in = only_asleep_in(before.flows, after.flows, index)
    if can_sleep_in.is_empty() and must_wake_in.is_empty() { continue }
    changes.push(SleepChange { id: regulator.id, name: regulator.name, can_sleep_in, must_wake_in })
  }

  changes
}

// The activities in which a regulator is asleep in `these` flows and awake in `those`.
fn only_asleep_in(these: [Flow], those: [Flow], regulator: Size) -> List<Size> {
  proved require these.size == those.size and every activity, flow in these {
    regulator < flow.outputs.size == those[activity].outputs.size
  }

  claim every activity, flow in these {
    result.has(activity)
      == (flow.outputs[regulator] == 0 and those[activity].outputs[regulator] != 0)
  }

  var activities = List<Size>()
  for activity, flow in these {
    if flow.is_asleep(regulator) and not those[activity].is_asleep(regulator) {
      activities.push(activity)
    }
  }

  activities
}
