import ./limits { problems_in }
import ./model
import ./samples {
  boost, buck, camera, checked, chip, leaking_design, linear, photos, radio, sensor, small_design,
  small_phone, standby,
}
import ./sketches { Sketch, pick_supply }

fn verdict_on(part: Part, to: Supply, change: fn(edit phone.Design)) -> Verdict {
  var design = small_design()
  change(edit design)
  try_move(Day(checked(design)), part, to)
}

fn outcome_of(part: Part, to: Supply) -> Outcome {
  :allowed(outcome) = try_move(Day(small_phone()), part, to) else panic("the move was refused")
  outcome
}

// Each part's id, and its supply's name.
fn wiring(phone: Phone) -> List<(Int, Text)> {
  pairs = phone.regulators.map(it => (Int(it.id), phone.name_of(it.supply)))
    + phone.components.map(it => (Int(it.id), phone.name_of(it.supply)))
  pairs.sorted()
}

test "moving the sensor lets two regulators sleep on standby" {
  // Standby falls to 6.36 mW and photos to 1,655.36 mW, which is 1,801.64 mWh a day.
  outcome = outcome_of(:component(sensor), :regulator(buck))
  expect outcome.gain == :minutes(3197 - 2992)
  expect outcome.sleep_changes == [
    SleepChange { id: 1, name: "Boost", can_sleep_in: [standby], must_wake_in: [] },
    SleepChange { id: 2, name: "Linear", can_sleep_in: [standby], must_wake_in: [] },
  ]
}

test "moving it back wakes them, and loses the same minutes" {
  moved = outcome_of(:component(sensor), :regulator(buck)).after
  :allowed(back) = try_move(moved, :component(sensor), :regulator(linear)) else panic("refused")
  expect back.gain == :minutes(-205)
  expect back.sleep_changes.map(change => change.must_wake_in) == [[standby], [standby]]
}

test "a move outside a component's voltage range is refused" {
  expect try_move(Day(small_phone()), :component(sensor), :battery) == :refused(:wrong_voltage)
  expect try_move(Day(small_phone()), :component(radio), :regulator(buck))
    == :refused(:wrong_voltage)
}

test "a move may fill a supply to its limit, but not past it" {
  (part, to) = (Part.component(camera), Supply.regulator(buck))
  expect verdict_on(part, to, it => it.regulators[buck].limit = 299_960) is :allowed(_)
  expect verdict_on(part, to, it => it.regulators[buck].limit = 299_959)
    == :refused(:overload(Peak { supply: to, activity: photos, power: 299_960 * 2000 }))
}

test "a move is refused if it overloads a supply further up" {
  verdict =
    verdict_on(:component(chip), :regulator(linear), it => it.regulators[boost].limit = 300_000)
  expect verdict is :refused(:overload(peak)) and peak.supply == :regulator(boost)
}

test "a move counts the leaks that it stops, and those that it starts" {
  // Standby falls from 12.7 mW, where it would from 11.7 mW without the camera's leak.
  (part, to) = (Part.component(sensor), Supply.regulator(buck))
  :allowed(away) =
    verdict_on(part, to, it => it.components[camera].off_current = 160) else panic("refused")
  expect away.gain == :minutes(3197 - 2957)

  // The camera's leak alone would fill the linear regulator, once the sensor wakes that.
  var design = away.after.phone.design()
  design.components[camera].off_current = 300_000
  day = Day(checked(design))
  expect day.life() == 3197 and problems_in(day) == []
  expect try_move(day, part, :regulator(linear)) == :refused(:overload(Peak {
    supply: :regulator(linear),
    activity: standby,
    power: 300_040 * 2500,
  }))
}

test "moving the only leak to a sleeping regulator makes the life endless, until it's moved back" {
  day = Day(checked(leaking_design()))
  :allowed(away) = try_move(day, :component(radio), :regulator(boost)) else panic("refused")
  expect away.gain == :to_endless and away.sleep_changes == []
  :allowed(back) = try_move(away.after, :component(radio), :battery) else panic("refused")
  expect back.gain == :from_endless(120_000)
}

test "an overload elsewhere doesn't block a move that's no worse for it" {
  (part, to) = (Part.component(sensor), Supply.regulator(buck))
  expect verdict_on(part, to, it => it.regulators[boost].limit = 1000) is :allowed(_)
  expect verdict_on(part, to, it => it.regulators[buck].limit = 1000) is :refused(:overload(_))
}

test "nothing can be moved below a regulator that can't run, but it and its parts can leave" {
  var design = small_design()
  (design.regulators[boost].kind, design.regulators[buck].limit) = (:buck, 1_000_000)
  day = Day(checked(design))
  for part in [Part.component(chip), :regulator(buck)] {
    expect try_move(day, part, :regulator(linear)) == :refused(:stalled(boost))
  }

  expect try_move(day, :component(radio), :regulator(boost)) == :refused(:stalled(boost))
  expect try_move(day, :component(sensor), :regulator(buck)) is :allowed(_)
  expect try_move(day, :regulator(linear), :battery) is :allowed(_)

  design.regulators[boost].kind = :boost
  design.regulators[linear].supply = :battery
  design.regulators[linear].voltage = 4500
  expect try_move(Day(checked(design)), :regulator(linear), :regulator(boost)) is :allowed(_)
}

test "a pinned part can't be moved, but its regulator can, and so can the parts on a pinned one" {
  (part, to) = (Part.component(sensor), Supply.regulator(buck))
  expect verdict_on(part, to, it => it.components[sensor].is_pinned = true) == :refused(:pinned)
  expect verdict_on(:regulator(linear), :battery, it => it.regulators[linear].is_pinned = true)
    == :refused(:pinned)
  expect verdict_on(:regulator(linear), :battery, it => it.components[sensor].is_pinned = true)
    is :allowed(_)
  for end in [linear, buck] {
    expect verdict_on(part, to, it => it.regulators[end].is_pinned = true) is :allowed(_)
  }
}

test "a regulator can't be moved below itself" {
  day = Day(small_phone())
  expect try_move(day, :regulator(boost), :regulator(linear)) == :refused(:feeds_itself)
  expect try_move(day, :regulator(boost), :regulator(boost)) == :refused(:feeds_itself)
  expect try_move(day, :regulator(boost), :battery) == :refused(:already_there)
}

test "a regulator takes its branch along, even to a supply that's later in the list" {
  :allowed(outcome) = verdict_on(:regulator(boost), :regulator(buck), it => {
    it.regulators[buck].limit = 1_000_000
  }) else panic("refused")

  expect wiring(outcome.after.phone) == [
    (1, "Buck"), (2, "Boost"), (3, "Battery"), (4, "Linear"), (5, "Linear"), (6, "Buck"),
    (7, "Battery"),
  ]
}

test "a move rewires one part, and makes no new problem" (sketch: Sketch, which: u8, pick: u8) {
  day = Day(sketch.phone())
  parts = day.phone.parts()
  part = parts.get(Int(which) % max(parts.size, 1)) else return
  :allowed(outcome) = try_move(day, part, pick_supply(pick, day.phone.regulators.size)) else return
  (before, after) = (wiring(day.phone), wiring(outcome.after.phone))
  expect after.size == before.size and after.count(pair => not before.has(pair)) <= 1
  expect problems_in(outcome.after).size <= problems_in(day).size
}

fn expected_sleep_changes(before: phone.Design, after: phone.Design) -> List<SleepChange> {
  activities = List<Size>.filled_by(before.activities.size, index => index)
  changes = List.filled_by(before.regulators.size, index => {
    changed =
      activities.filter(it => model.sleeps(before, index, it) != model.sleeps(after, index, it))
    SleepChange {
      id: before.regulators[index].id,
      name: before.regulators[index].name,
      can_sleep_in: changed.filter(it => model.sleeps(after, index, it)),
      must_wake_in: changed.filter(it => model.sleeps(before, index, it)),
    }
  })

  changes.filter(it => it.can_sleep_in.size + it.must_wake_in.size > 0)
}

test "a part's verdict on each supply is the model's, in every detail" (sketch: Sketch, which: u8) {
  day = Day(sketch.phone())
  (before, parts) = (day.phone.design(), day.phone.parts())
  part = parts.get(Int(which) % max(parts.size, 1)) else return
  for to in model.supplies(before) {
    verdict = try_move(day, part, to)
    expected = model.moved(before, part, to)
    expect (verdict is :allowed(_)) == (expected is not none)
    (:allowed(outcome), some(after)) = (verdict, expected) else continue
    expect model.in_id_order(outcome.after.phone.design()) == after
    expect outcome.gain == model.gain(before, after)
    expect outcome.sleep_changes.sorted_by(it => it.id) == expected_sleep_changes(before, after)
  }
}

test "an overload that's refused is the model's, in the phone before the move" (
  seed: u32,
  which: u8,
) {
  day = Day(Sketch.full(seed).phone())
  before = day.phone.design()
  part = day.phone.parts()[Int(which) % day.phone.parts().size]
  for to in model.supplies(before) {
    :refused(:overload(peak)) = try_move(day, part, to) else continue
    var after = copy before
    match part {
      :component(index) => after.components[index].supply = to
      :regulator(index) => after.regulators[index].supply = to
    }

    expect model.is_overloaded(after, peak.supply, peak.activity)
    expect peak.power == model.demand(after, peak.supply, peak.activity)
  }
}
