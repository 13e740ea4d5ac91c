// The steps that a plan is made of, and the choice of the next one.
import ./day { Day }
import ./moves { Outcome, outcome_between, try_move }
import ./parts { Id, Part, Supply }
import ./phone { Phone }
import ./promises { is_gain_between, keeps_pins, tells_of_all_sleep }

const largest_group = 3

// `part` and `to` are positions in `before`, since a move may reorder the regulators.
pub data Move { id: Id, before: Day, part: Part, to: Supply, outcome: Outcome }

// Whether making this move by hand is allowed, and comes to the same.
spec fn Move.works_by_hand(self) -> Bool {
  @id == @before.phone.id_of(@part) and try_move(@before, @part, @to) == :allowed(@outcome)
}

// Whether the moves can be made in order, starting from `first`, and leave `last`.
spec fn lead(moves: [Move], first: Day, last: Day) -> Bool {
  (every at, move in moves {
    move.works_by_hand()
      and move.before == if at == 0 { first } else { moves[at - 1].outcome.after }
  }) and last == if moves.is_empty() { first } else { moves[moves.size - 1].outcome.after }
}

// `outcome` is what the moves come to together.
pub data Step { moves: List<Move>, outcome: Outcome }

// Whether a step can be made by hand from `day`, and then gives the minutes and sleep that it says.
pub spec fn Step.works_from(self, day: Day) -> Bool {
  1 <= @moves.size <= 3
    and lead(@moves, day, @outcome.after)
    and is_gain_between(@outcome.gain, day, @outcome.after)
    and @outcome.after.flows.size == day.flows.size
    and tells_of_all_sleep(day, @outcome)
}

// Whether a step works and fits, moves no part twice, and leaves alone those that are pinned.
spec fn Step.is_possible(self, day: Day, moved: [Id], room: Int) -> Bool {
  @works_from(day)
    and @moves.size <= room
    and keeps_pins(day.phone, @outcome.after.phone)
    and @moves.all_distinct(it => it.id)
    and every move in @moves { not moved.has(move.id) }
}

// Of the steps that have at most `room` moves, leave the parts in `moved` alone and gain a minute,
// the one that gains most per move. A tie goes by ids, since the same wiring can have its
// regulators in another order.
pub fn best_step(day: Day, moved: [Id], room: Int) -> Step? {
  claim if result is some(step) {
    step.is_possible(day, moved, room) and step.outcome.gain.is_a_gain()
  }

  var best: Step? = none
  for step in possible_steps(day, moved, room) {
    invariant if best is some(kept) {
      kept.is_possible(day, moved, room) and kept.outcome.gain.is_a_gain()
    }

    if not step.outcome.gain.is_a_gain() { continue }
    if best is some(leader) and not gains_more_per_move(day, step, leader) { continue }
    best = step
  }

  best
}

// A step for each part's move, and then one for each group.
fn possible_steps(day: Day, moved: [Id], room: Int) -> List<Step> {
  claim every step in result { step.is_possible(day, moved, room) }

  if room < 1 { return [] }

  phone = day.phone
  var steps = List<Step>(), rankings = Rankings {}
  for part in phone.parts().sorted_by(it => phone.id_of(it)) {
    invariant every step in steps { step.is_possible(day, moved, room) }

    if moved.has(phone.id_of(part)) { continue }
    move = rankings.least_energy_move([], day, part, none) else continue
    steps.push(Step { outcome: move.outcome, moves: [move] })
  }

  for source in supplies_by_id(phone) {
    invariant every step in steps { step.is_possible(day, moved, room) }

    for members in groups_below(phone, source) {
      invariant every step in steps { step.is_possible(day, moved, room) }

      if members.size > room or members.any(it => moved.has(phone.components[it].id)) { continue }
      steps.push(rankings.group_step(day, source, members) else continue)
    }
  }

  steps
}

// A life is inversely proportional to a day's energy, so a step's gain is in proportion to the
// energy that it saves over the energy that's left. Multiplying across keeps this exact, and puts
// a step that leaves none ahead of any other.
fn gains_more_per_move(day: Day, one: Step, other: Step) -> Bool {
  now = i128(day.energy())
  (mine, theirs) = (i128(one.outcome.after.energy()), i128(other.outcome.after.energy()))
  (now - mine) * theirs * other.moves.size > (now - theirs) * mine * one.moves.size
}

fn supplies_by_id(phone: Phone) -> List<Supply> {
  phone.supplies()
    .sorted_by(it => if it is :regulator(index) { phone.regulators[index].id } else { -1 })
}

// The supplies that a part may be moved to, starting with the one that gives the longest life.
fn ranked_supplies(day: Day, part: Part) -> List<Supply> {
  allowed = supplies_by_id(day.phone).filter_map(to => {
    if try_move(day, part, to) is :allowed(outcome) { (to, outcome.after.energy()) } else { none }
  })

  allowed.sorted_by(it => it.1).map(it => it.0)
}

// The rankings that have been worked out in choosing one step, by the moves that come earlier in a
// group and the part that's next. Many groups begin alike, and this is where the time goes.
type Rankings { known: Map<(List<(Part, Supply)>, Part), List<Supply>> = Map() }

// The move of a part that leaves the least energy for a day, even if it loses minutes, other than
// to `avoided` or below it. `day` is what `earlier` leaves. Nothing is rounded, and a tie goes to
// the battery and then by ids. suggestions.stet's `most_minutes_move` has to go on choosing
// differently, so don't merge them.
fn Rankings.least_energy_move(
  edit self,
  earlier: [Move],
  day: Day,
  part: Part,
  avoided: Supply?,
) -> Move? {
  claim if result is some(move) {
    move.works_by_hand() and move.before == day and move.part == part
  }

  question = (earlier.map(it => (it.part, it.to)), part)
  if not @known.has(question) { @known[question] = ranked_supplies(day, part) }
  to = try @known[question].first_where(
    it => not (avoided is some(source) and day.phone.feeds(source, it))
  )
  :allowed(outcome) = try_move(day, part, to) else panic("a ranked move is allowed")
  Move { id: day.phone.id_of(part), before: day, part, to, outcome }
}

// Each set of two or three components that are all that keep a regulator awake in some activity.
// They're in the phone's order, which is the one that they were added in.
fn groups_below(phone: Phone, source: Supply) -> List<List<Size>> {
  claim every group in result { 2 <= group.size <= 3 and group.all_distinct(it => it) }

  if source == :battery { return [] }

  all = List<Size>.filled_by(phone.components.size, index => index)
  below = all.filter(index => phone.feeds(source, phone.components[index].supply))
  var groups = List<List<Size>>()
  for activity in 0..phone.activities.size {
    awake = below.filter(index => phone.components[index].draws[activity].is_awake)
    if 2 <= awake.size <= largest_group and not groups.has(awake) { groups.push(awake) }
  }

  groups
}

// Takes each member away from `source` in turn. It's none if one of them has nowhere to go.
fn Rankings.group_step(edit self, day: Day, source: Supply, members: [Size]) -> Step? {
  proved require 1 <= members.size <= 3 and members.all_distinct(it => it)
  claim if result is some(step) {
    step.works_from(day)
      and keeps_pins(day.phone, step.outcome.after.phone)
      and step.moves.size == members.size
      and every at, move in step.moves { day.phone.components.get(members[at])?.id == move.id }
  }

  var moves = List<Move>(), now = copy day
  for at, member in members {
    invariant moves.size == at and lead(moves, day, now) and keeps_pins(day.phone, now.phone)
    invariant now.phone.regulators == day.phone.regulators
    invariant every index, was in day.phone.components { now.phone.components[index].id == was.id }
    invariant every done, move in moves { day.phone.components.get(members[done])?.id == move.id }

    move = try @least_energy_move(moves, now, :component(member), source)
    now = move.outcome.after
    moves.push(move)
  }

  Step { moves, outcome: outcome_between(day, now) }
}
