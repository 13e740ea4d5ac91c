// A rewiring of several moves, which is built a step at a time and so can miss the best.
import ./day { Day }
import ./parts { Id, Name }
import ./phone { Phone }
import ./steps { Step, best_step }

pub const longest_plan = 8

pub type MoveCount = Int where 1 <= it <= longest_plan

// `gain` is the minutes that all the steps gain, in taking the phone from `start` to `after`.
pub data Plan { start: Phone, steps: List<Step>, after: Day, gain: Int }

pub fn plan(day: Day, most_moves: MoveCount) -> Plan {
  var made = Plan { start: day.phone, steps: [], after: day, gain: 0 }
  var moved = List<Id>()
  while best_step(made.after, moved, most_moves - moved.size) is some(step) {
    for move in step.moves { moved.push(move.id()) }

    made.after = step.outcome.after
    made.gain += step.outcome.gain
    made.steps.push(step)
  }

  made
}

// The regulators that would have no component anywhere below them.
pub fn Plan.spare_regulators(self) -> List<Name> {
  phone = @after.phone
  var spare = List<Name>()
  for index, regulator in phone.regulators {
    is_used = phone.components.any(it => phone.feeds(:regulator(index), it.supply))
    if not is_used { spare.push(regulator.name) }
  }

  spare
}
