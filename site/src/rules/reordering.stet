// A proof that the order of a phone's regulators makes no difference to its power.
import ./day { Day, daily_energy }
import ./flow { Flow, input_on, inputs_on, is_powered, is_solution, loads_on }
import ./order { follows, is_an_order, is_rearranged }
import ./parts { Supply }
import ./phone { Phone }

pub proof fn keeps_the_day(before: Day, after: Day, positions: [Size]) {
  require is_an_order(positions, before.phone.regulators.size)
  require is_rearranged(before.phone, after.phone, positions)
  claim every activity, now in after.flows {
    was = before.flows[activity]
    now.battery == was.battery
      and every index, position in positions { now.outputs[index] == was.outputs[position] }
  } by {
    keeps_power(Reordering {
      before: before.phone,
      after: after.phone,
      positions,
      activity,
      was: before.flows[activity],
      now,
    })
  }

  claim daily_energy(after) == daily_energy(before)
}

// One activity of a phone, before and after its regulators are put in the order of `positions`.
data Reordering {
  before: Phone,
  after: Phone,
  positions: List<Size>,
  activity: Size,
  was: Flow,
  now: Flow,
}

spec fn Reordering.is_sound(self) -> Bool {
  is_an_order(@positions, @before.regulators.size)
    and is_rearranged(@before, @after, @positions)
    and is_solution(@before, @activity, @was)
    and is_solution(@after, @activity, @now)
}

proof fn keeps_power(it: Reordering) {
  require it.is_sound()
  claim it.now.battery == it.was.battery
  claim every index, position in it.positions { it.now.outputs[index] == it.was.outputs[position] }

  same_from(it, 0)
  same_demand(it, :battery, :battery)
}

// What a regulator feeds comes after it, so this goes from the end of the list to its start.
proof fn same_from(it: Reordering, first: Size) {
  require it.is_sound() and first <= it.positions.size
  claim every index in first..it.positions.size {
    it.now.outputs[index] == it.was.outputs[it.positions[index]]
      and it.now.losses[index] == it.was.losses[it.positions[index]]
  }

  decreases it.positions.size - first

  if first < it.positions.size {
    same_from(it, first + 1)
    same_demand(it, :regulator(it.positions[first]), :regulator(first))
  }
}

// A supply delivers the same if each regulator that's wired to it draws the same.
proof fn same_demand(it: Reordering, was: Supply, now: Supply) {
  require it.is_sound() and follows(it.positions, was, now)
  require every index in now.rank()..it.positions.size {
    it.now.outputs[index] == it.was.outputs[it.positions[index]]
      and it.now.losses[index] == it.was.losses[it.positions[index]]
  }

  claim it.now.delivered_by(now) == it.was.delivered_by(was)

  (regulators, components) = (it.positions.size, it.before.components.size)
  prove every index in 0..components { it.now.loads[index] == it.was.loads[index] } by {
    same_load(it, index)
  }

  prove every index in 0..components {
    (it.after.components[index].supply == now) == (it.before.components[index].supply == was)
  }

  prove loads_on(it.after, it.now.loads, now, components)
    == loads_on(it.before, it.was.loads, was, components)

  // The regulators' inputs are the same terms, added up in another order.
  inputs_as_sum(it.before, it.was, was, 0)
  inputs_as_sum(it.after, it.now, now, 0)
  sum_over_some(it.positions, regulators, index => input_on(it.before, it.was, was, index))
  prove every index, position in it.positions {
    input_on(it.after, it.now, now, index) == input_on(it.before, it.was, was, position)
  }

  prove range_list(0, regulators).sum(index => input_on(it.after, it.now, now, index))
    == it.positions.sum(index => input_on(it.before, it.was, was, index))
  prove every index in 0..regulators { it.positions.any(position => position == index) }
  prove it.positions.sum(index => input_on(it.before, it.was, was, index))
    == range_list(0, regulators).sum(index => input_on(it.before, it.was, was, index))
}

// A leak depends on whether its supply is awake, and so on all that the supply feeds.
proof fn same_load(it: Reordering, index: Size) {
  require it.is_sound() and index < it.before.components.size
  claim it.now.loads[index] == it.was.loads[index]

  (was, now) = (it.before.components[index].supply, it.after.components[index].supply)
  prove every other in 0..it.before.components.size {
    it.after.feeds(now, it.after.components[other].supply)
      == it.before.feeds(was, it.before.components[other].supply)
  } by {
    same_feeding(
      it,
      was,
      now,
      it.before.components[other].supply,
      it.after.components[other].supply,
    )
  }

  prove is_powered(it.after, now, it.activity) == is_powered(it.before, was, it.activity)
}

proof fn same_feeding(it: Reordering, was: Supply, now: Supply, was_fed: Supply, now_fed: Supply) {
  require is_an_order(it.positions, it.before.regulators.size)
  require is_rearranged(it.before, it.after, it.positions)
  require follows(it.positions, was, now) and follows(it.positions, was_fed, now_fed)
  claim it.after.feeds(now, now_fed) == it.before.feeds(was, was_fed)
  decreases now_fed.rank()

  if now_fed is :regulator(index) {
    was_above = it.before.regulators[it.positions[index]].supply
    same_feeding(it, was, now, was_above, it.after.regulators[index].supply)
  }
}

proof fn inputs_as_sum(phone: Phone, flow: Flow, supply: Supply, first: Int) {
  require first >= 0 and flow.outputs.size == flow.losses.size == phone.regulators.size
  claim inputs_on(phone, flow, supply, first)
    == range_list(first, phone.regulators.size).sum(index => input_on(phone, flow, supply, index))
  decreases phone.regulators.size - first

  if first < phone.regulators.size { inputs_as_sum(phone, flow, supply, first + 1) }
}

// A sum over distinct positions doesn't depend on their order.
proof fn sum_over_some(positions: [Size], count: Int, term: fn(Int) -> Int) {
  require positions.all_distinct(it => it) and every position in positions { position < count }
  claim positions.sum(position => term(position))
    == range_list(0, count)
      .sum(index => if positions.any(it => it == index) { term(index) } else { 0 })
  decreases positions.size

  if positions.size > 0 {
    rest = positions[..positions.size - 1]
    sum_over_some(rest, count, term)
    sum_differs_at(
      range_list(0, count),
      positions[positions.size - 1],
      index => if positions.any(it => it == index) { term(index) } else { 0 },
      index => if rest.any(it => it == index) { term(index) } else { 0 },
    )
  }
}
