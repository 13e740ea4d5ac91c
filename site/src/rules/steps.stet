// The steps that a plan is made of, and the choice of the next one.
import ./day { Day }
import ./moves { Outcome, outcome_between, try_move }
import ./parts { Id, Part, Supply }
import ./phone { Phone }

const largest_group = 3

// `part` and `to` are positions in `before`, since a move may reorder the regulators.
pub data Move { before: Day, part: Part, to: Supply, outcome: Outcome }

pub fn Move.id(self) -> Id { @before.phone.id_of(@part) }

// `outcome` is what the moves come to together.
pub data Step { moves: List<Move>, outcome: Outcome }

// Of the steps that have at most `room` moves, leave the parts in `moved` alone and gain a minute,
// the one that gains most per move. A tie goes by ids, since the same wiring can have its
// regulators in another order.
pub fn best_step(day: Day, moved: [Id], room: Int) -> Step? {
  if room < 1 { return none }

  phone = day.phone
  var steps = List<Step>(), rankings = Rankings {}
  for part in phone.parts().sorted_by(it => phone.id_of(it)) {
    if moved.has(phone.id_of(part)) { continue }
    move = rankings.best_move([], day, part, none) else continue
    steps.push(Step { outcome: move.outcome, moves: [move] })
  }

  for source in supplies_by_id(phone) {
    for members in groups_below(phone, source) {
      if members.size > room or members.any(it => moved.has(phone.components[it].id)) { continue }
      steps.push(rankings.group_step(day, source, members) else continue)
    }
  }

  var best: Step? = none
  for step in take steps {
    if step.outcome.gain < 1 { continue }
    if best is some(leader) and not gains_more_per_move(day, step, leader) { continue }
    best = step
  }

  best
}

// A life is inversely proportional to a day's energy, so a step's gain is in proportion to the
// energy that it saves over the energy that's left. Multiplying across keeps this exact.
fn gains_more_per_move(day: Day, one: Step, other: Step) -> Bool {
  now = i128(day.energy())
  (mine, theirs) = (i128(one.outcome.after.energy()), i128(other.outcome.after.energy()))
  (now - mine) * theirs * other.moves.size > (now - theirs) * mine * one.moves.size
}

fn supplies_by_id(phone: Phone) -> List<Supply> {
  phone.supplies()
    .sorted_by(it => if it is :regulator(index) { phone.regulators[index].id } else { -1 })
}

// The supplies that a part may be moved to, starting with the one that gives the longest life.
fn ranked_supplies(day: Day, part: Part) -> List<Supply> {
  allowed = supplies_by_id(day.phone).filter_map(to => {
    if try_move(day, part, to) is :allowed(outcome) { (to, outcome.after.energy()) } else { none }
  })

  allowed.sorted_by(it => it.1).map(it => it.0)
}

// The rankings that have been worked out in choosing one step, by the moves that come earlier in a
// group and the part that's next. Many groups begin alike, and this is where the time goes.
type Rankings { known: Map<(List<(Part, Supply)>, Part), List<Supply>> = Map() }

// The best move of a part, other than to `avoided` or below it. `day` is what `earlier` leaves.
fn Rankings.best_move(edit self, earlier: [Move], day: Day, part: Part, avoided: Supply?) -> Move? {
  question = (earlier.map(it => (it.part, it.to)), part)
  if not @known.has(question) { @known[question] = ranked_supplies(day, part) }
  to = try @known[question].first_where(it => not (avoided is some(source) and day.phone.feeds(source, it)))
  :allowed(outcome) = try_move(day, part, to) else panic("a ranked move is allowed")
  Move { before: day, part, to, outcome }
}

// Each set of two or three components that are all that keep a regulator awake in some activity.
// They're in the phone's order, which is the one that they were added in.
fn groups_below(phone: Phone, source: Supply) -> List<List<Size>> {
  if source == :battery { return [] }

  all = List<Size>.filled_by(phone.components.size, index => index)
  below = all.filter(index => phone.feeds(source, phone.components[index].supply))
  var groups = List<List<Size>>()
  for activity in 0..phone.activities.size {
    awake = below.filter(index => phone.components[index].draws[activity].is_awake)
    if 2 <= awake.size <= largest_group and not groups.has(awake) { groups.push(awake) }
  }

  groups
}

// Takes each member away from `source` in turn. It's none if one of them has nowhere to go.
fn Rankings.group_step(edit self, day: Day, source: Supply, members: [Size]) -> Step? {
  var moves = List<Move>(), now = copy day
  for member in members {
    move = try @best_move(moves, now, :component(member), source)
    now = move.outcome.after
    moves.push(move)
  }

  Step { moves, outcome: outcome_between(day, now) }
}
