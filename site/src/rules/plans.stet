// A rewiring of several moves, which is built a step at a time and so can miss the best.
import ./day { Day }
import ./gains { LifeChange, no_change }
import ./parts { Id, Name }
import ./phone { Phone }
import ./promises { is_gain_between, keeps_pins }
import ./steps { Step, best_step }

pub const longest_plan = 8

pub type MoveCount = Int where 1 <= it <= longest_plan

// `gain` is what all the steps gain, in taking the phone from `start` to `after`.
pub data Plan { start: Phone, steps: List<Step>, after: Day, gain: LifeChange }

// Whether the steps can be made by hand in order, starting from `day`, and end where the plan says.
spec fn Plan.works_from(self, day: Day) -> Bool {
  @start == day.phone
    and (every at, step in @steps {
      step.works_from(if at == 0 { day } else { @steps[at - 1].outcome.after })
    })
    and @after == (if @steps.is_empty() { day } else { @steps[@steps.size - 1].outcome.after })
    and is_gain_between(@gain, day, @after)
}

spec fn ids_in(steps: [Step]) -> [Id] { steps.flat_map(step => step.moves.map(move => move.id)) }

pub fn plan(day: Day, most_moves: MoveCount) -> Plan {
  claim result.works_from(day)
  claim every step in result.steps { step.outcome.gain.is_a_gain() }
  claim ids_in(result.steps).size <= most_moves and ids_in(result.steps).all_distinct(id => id)

  // Whatever its steps are, it takes no pinned part off its supply, and never shortens the life.
  claim keeps_pins(day.phone, result.after.phone) and not result.gain.is_a_loss()

  var made = Plan { start: day.phone, steps: [], after: day, gain: no_change }
  var moved = List<Id>()
  while best_step(made.after, moved, most_moves - moved.size) is some(step) {
    invariant made.works_from(day) and keeps_pins(day.phone, made.after.phone)
    invariant moved == ids_in(made.steps) and moved.all_distinct(id => id)
    invariant not made.gain.is_a_loss()

    moved.extend(step.moves.map(move => move.id))
    made.after = step.outcome.after
    made.gain = LifeChange.between(day.life(), made.after.life())
    made.steps.push(step)
  }

  made
}

// The regulators that would have no component anywhere below them.
pub fn Plan.spare_regulators(self) -> List<Name> {
  phone = @after.phone
  var spare = List<Name>()
  for index, regulator in phone.regulators {
    is_used = phone.components.any(it => phone.feeds(:regulator(index), it.supply))
    if not is_used { spare.push(regulator.name) }
  }

  spare
}
