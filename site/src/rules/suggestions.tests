import ./model
import ./phone { Design }
import ./samples {
  boost, buck, camera, checked, chip, leaking_design, linear, radio, sensor, small_design,
  small_phone,
}
import ./sketches { Sketch }

// The components' moves alone.
fn moves_for(phone: Phone) -> List<(Size, Supply)> {
  suggest(Day(phone))
    .filter_map(it => if it.part is :component(index) { (index, it.to) } else { none })
}

test "the camera would gain most on the buck, but isn't suggested until the buck can carry it" {
  expect moves_for(small_phone()) == [(sensor, :regulator(buck))]

  var design = small_design()
  design.regulators[buck].limit = 300_000
  expect moves_for(checked(design)) == [(camera, :regulator(buck)), (sensor, :regulator(buck))]
}

test "nothing is suggested for a linear regulator that would have to raise its voltage" {
  // Its 2.5 V would come from 1 V with no loss at all, which beats any supply that works.
  var design = small_design()
  (design.regulators[boost].kind, design.regulators[boost].voltage) = (:buck, 1000)
  design.regulators[boost].limit = 1_000_000
  expect not moves_for(checked(design)).has((chip, :regulator(linear)))

  design.regulators[boost].voltage = 2600
  expect moves_for(checked(design)).has((chip, :regulator(linear)))
}

test "a move that makes the life endless is suggested, and one that ends that isn't" {
  [found] = suggest(Day(checked(leaking_design()))) else panic("there isn't just one")
  expect found.part == :component(radio) and found.outcome.gain == :to_endless
  expect suggest(found.outcome.after) == []
}

test "no allowed move gains more than its part's suggestion" (sketch: Sketch) {
  day = Day(sketch.phone())
  found = suggest(day)
  for part in day.phone.parts() {
    suggested = found.first_where(it => it.part == part)?.outcome.gain else no_change
    for to in day.phone.supplies() {
      if try_move(day, part, to) is :allowed(outcome) { expect not outcome.gain.beats(suggested) }
    }
  }
}

test "the suggestions are the model's best moves, with the largest gain first" (sketch: Sketch) {
  phone = sketch.phone()
  design = phone.design()
  var expected = List<(Part, Supply, Design)>()
  for part in phone.parts() {
    moves = model.supplies(design).filter_map(to => (part, to, try model.moved(design, part, to)))
    best = moves.max_by(it => model.lasts(it.2)) else continue
    if model.lasts(best.2) > model.lasts(design) { expected.push(best) }
  }

  expect suggest(Day(phone)).map(it => (it.part, it.to, it.outcome.gain))
    == expected
      .sorted_by(it => -model.lasts(it.2))
      .map(it => (it.0, it.1, model.gain(design, it.2)))
}
