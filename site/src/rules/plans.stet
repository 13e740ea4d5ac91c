// A rewiring of several moves, which is built a step at a time and so can miss the best.
import ./day { Day, daily_energy }
import ./parts { Id, Name }
import ./phone { Phone }
import ./promises { gain_between, keeps_pins }
import ./steps { Step, best_step }

pub const longest_plan = 8

pub type MoveCount = Int where 1 <= it <= longest_plan

// `gain` is the minutes that all the steps gain, in taking the phone from `start` to `after`.
pub data Plan { start: Phone, steps: List<Step>, after: Day, gain: Int }

// Whether the steps can be made by hand in order, starting from `day`, and end where the plan says.
spec fn Plan.works_from(self, day: Day) -> Bool {
  @start == day.phone
    and (every at, step in @steps {
      step.works_from(if at == 0 { day } else { @steps[at - 1].outcome.after })
    })
    and @after == (if @steps.is_empty() { day } else { @steps[@steps.size - 1].outcome.after })
    and @gain == gain_between(day, @after)
}

spec fn ids_in(steps: [Step]) -> [Id] { steps.flat_map(step => step.moves.map(move => move.id)) }

pub fn plan(day: Day, most_moves: MoveCount) -> Plan {
  claim result.works_from(day)
  claim every step in result.steps { step.outcome.gain >= 1 }
  claim ids_in(result.steps).size <= most_moves and ids_in(result.steps).all_distinct(id => id)

  // Whatever its steps are, it takes no pinned part off its supply, and never shortens the life.
  claim keeps_pins(day.phone, result.after.phone) and gain_between(day, result.after) >= 0

  var made = Plan { start: day.phone, steps: [], after: day, gain: 0 }
  var moved = List<Id>()
  while best_step(made.after, moved, most_moves - moved.size) is some(step) {
    invariant made.works_from(day) and keeps_pins(day.phone, made.after.phone)
    invariant moved == ids_in(made.steps) and moved.all_distinct(id => id)
    invariant (daily_energy(made.after) == 0) == (daily_energy(day) == 0)

    moved.extend(step.moves.map(move => move.id))
    made.after = step.outcome.after
    made.gain += step.outcome.gain
    made.steps.push(step)
  }

  made
}

// The regulators that would have no component anywhere below them.
pub fn Plan.spare_regulators(self) -> List<Name> {
  phone = @after.phone
  var spare = List<Name>()
  for index, regulator in phone.regulators {
    is_used = phone.components.any(it => phone.feeds(:regulator(index), it.supply))
    if not is_used { spare.push(regulator.name) }
  }

  spare
}
