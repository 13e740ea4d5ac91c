import ./limits { problems_in }
import ./model
import ./moves { try_move }
import ./order
import ./parts { Draw, Part }
import ./phone { Design }
import ./samples { checked, largest_design, leaking_design, sensor, small_design }
import ./sketches { Sketch, plannable }
import ./suggestions { suggest }

fn id_in(design: Design, part: Part) -> Id {
  match part {
    :component(index) => design.components[index].id
    :regulator(index) => design.regulators[index].id
  }
}

fn expect_models_plan(phone: Phone, most_moves: MoveCount) {
  made = plan(Day(phone), most_moves)
  var before = phone.design()
  expected = model.plan(before, most_moves)
  expect made.steps.size == expected.size
  for at, step in made.steps {
    after = expected[at].after
    expect step.moves.map(it => it.id) == expected[at].moves.map(it => id_in(after, it.0))
    expect model.in_id_order(step.outcome.after.phone.design()) == after
    expect step.outcome.gain == model.gain(before, after)
    before = after
  }

  expect model.in_id_order(made.after.phone.design()) == before
  expect made.gain == model.gain(phone.design(), before)
  spare = model.supplies(before)[1..]
    .filter(source => not before.components.any(it => model.is_below(before, it.supply, source)))
  expect made.spare_regulators().map(it => Text(it)).sorted()
    == spare.map(it => phone.name_of(it)).sorted()
}

test "a plan is the model's, step by step" (seed: u32, most_moves: MoveCount) {
  expect_models_plan(plannable(seed), most_moves)
}

test "so is a plan for a phone with extreme figures" (pieces: sketches.Pieces) {
  var design = Sketch.extreme(pieces).phone().design()
  design.components.truncate(8)
  expect_models_plan(checked(design), 3)
}

test "and so is the longest plan for a full phone" {
  set_time_limit(120s)
  expect_models_plan(Sketch.full(u32(each(0, 1))).phone(), longest_plan)
}

test "those phones' plans have groups of both sizes, moves that lose, and regulators' moves" {
  steps = List.filled_by(100, seed => plan(Day(plannable(u32(seed))), 8)).flat_map(it => it.steps)
  for size in [2, 3] { expect steps.count(step => step.moves.size == size) >= 3 }

  moves = steps.flat_map(step => step.moves)
  expect moves.any(it => it.outcome.gain.is_a_loss()) and moves.any(it => it.part is :regulator(_))
}

test "a plan's moves can be made by hand, and make no new problem" (seed: u32) {
  start = Day(plannable(seed))
  made = plan(start, longest_plan)
  var day = copy start
  for move in made.steps.flat_map(step => step.moves) {
    part = day.phone.part_at(:part(move.id)) else panic("the part has gone")
    to = day.phone.supply_at(move.before.phone.node_of(move.to)) else panic("the supply has gone")
    :allowed(outcome) = try_move(day, part, to) else panic("the move was refused")
    day = outcome.after
  }

  expect day.phone == made.after.phone
  expect problems_in(day).size <= problems_in(start).size
}

test "a plan can stop one leak and then the last, for an endless life" {
  var design = leaking_design()
  (design.components[sensor].supply, design.components[sensor].off_current) = (:battery, 1500)
  made = plan(Day(checked(design)), longest_plan)
  expect made.steps.map(it => it.outcome.gain) == [:minutes(90_000), :to_endless]
  expect made.gain == :to_endless
  expect_models_plan(checked(design), longest_plan)
}

test "ties go the same way, whatever order the regulators are in" {
  var design = largest_design()
  design.regulators.truncate(4)
  design.components.truncate(4)
  for index in [2, 3] { design.regulators[index].voltage = 1500 }

  phones = [checked(design), order.keep_regulators(checked(design), [3, 2, 1, 0])]
  ends = phones.map(phone => model.in_id_order(plan(Day(phone), 3).after.phone.design()))
  expect ends[0] == ends[1] and ends[0] != design
}

test "a suggestion ties on whole minutes and goes by the list, where a plan goes by energy and ids" {
  // Two bucks suit the one component. The second is as good as the first, or saves a few
  // microwatts.
  var design = largest_design()
  design.regulators.truncate(3)
  design.components.truncate(1)
  for index in [1, 2] { design.regulators[index].voltage = 1500 }
  for edit draw in design.components[0].draws { draw = Draw { is_awake: true, current: 1_000_000 } }

  if each(true, false) { design.regulators[2].id = 1 } else { design.regulators[2].idle -= 1 }
  day = Day(checked(design))
  expect suggest(day).first_where(it => it.part == :component(0))?.to == :regulator(1)
  expect plan(day, 1).steps[0].moves.map(it => (it.part, it.to)) == [(:component(0), :regulator(2))]
}

test "a phone that draws nothing has no plan, and a regulator that only feeds spare ones is spare" {
  made = plan(Day(checked(Design { ..small_design(), components: [] })), longest_plan)
  expect made.steps == [] and made.gain == :minutes(0)
  expect made.spare_regulators() == ["Boost", "Linear", "Buck"]
}
