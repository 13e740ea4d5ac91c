import ./day { Day }
import ./limits { problems_in }
import ./model
import ./moves { try_move }
import ./phone { max_activities }
import ./samples { boost, buck, camera, photos, sensor, small_phone }
import ./sketches { Sketch, pick_supply }

test "a regulator can go only once it feeds nothing, and the others keep what they feed" {
  var phone = small_phone()
  expect not can_remove(phone, :regulator(boost))
  for part in [Part.component(camera), :component(sensor), :regulator(1), :regulator(boost)] {
    phone = without_part(phone, part)
  }

  expect phone.components.map(it => "{it.name} on {phone.name_of(it.supply)}")
    == ["Chip on Buck", "Radio on Battery"]
}

test "the first activity gives and takes the others' minutes" {
  longer = with_minutes(with_activity(small_phone()), 2, 80)
  expect longer.activities.map(it => Int(it.minutes)) == [1300, 60, 80]

  shorter = without_activity(longer, photos)
  expect shorter.activities.map(it => "{it.name} {it.minutes}") == ["Standby 1360", "Activity 1 80"]
  expect shorter.components[camera].draws.all(draw => not draw.is_awake)
}

test "new parts get names of their own" {
  phone = with_component(with_component(small_phone(), :battery), :regulator(buck))
  expect phone.components.last_items(2).map(it => it.name) == ["Component 1", "Component 2"]
}

type Step = add_component(u8) | add_regulator(u8) | remove(u8) | move(u8, u8)

test "no run of additions, removals and moves makes a problem" (steps: List<Step>) {
  var phone = small_phone()
  for step in steps.first_items(16) {
    (parts, count) = (phone.parts(), phone.regulators.size)
    match step {
      :add_component(pick) => phone = with_component(phone, pick_supply(pick, count))
      :add_regulator(pick) => phone = with_regulator(phone, pick_supply(pick, count))
      :remove(which) => {
        part = parts.get(Int(which) % max(parts.size, 1)) else continue
        if can_remove(phone, part) { phone = without_part(phone, part) }
      }
      :move(which, pick) => {
        part = parts.get(Int(which) % max(parts.size, 1)) else continue
        :allowed(outcome) = try_move(Day(phone), part, pick_supply(pick, count)) else continue
        phone = outcome.after.phone
      }
    }

    expect problems_in(Day(phone)) == []
  }
}

test "a regulator that's removed takes nothing else with it" (sketch: Sketch) {
  phone = sketch.phone()
  before = phone.design()
  for index, regulator in before.regulators {
    is_used = before.regulators.any(it => it.supply == :regulator(index))
      or before.components.any(it => it.supply == :regulator(index))
    expect can_remove(phone, :regulator(index)) == not is_used
    if is_used { continue }

    var after = without_part(phone, :regulator(index)).design()
    supply = after.regulators.find_where(it => phone.node_of(regulator.supply) == :part(it.id))
    after.regulators.push(Regulator {
      ..regulator,
      supply: if supply is some(found) { :regulator(found) } else { :battery },
    })

    expect model.in_id_order(after) == before
  }
}

test "adding or removing an activity leaves every other draw as it was" (sketch: Sketch) {
  phone = sketch.phone()
  for activity in 1..phone.activities.size {
    var expected = phone.design()
    expected.activities[0].minutes += expected.activities.remove(activity).minutes
    for edit component in expected.components {
      component.draws = component.draws[..activity] + component.draws[activity + 1..]
    }

    expect without_activity(phone, activity).design() == expected
  }

  if phone.activities.size == max_activities { return }
  longer = with_activity(phone)
  expect longer.components.all(it => it.draws[phone.activities.size] == it.draws[0])
  expect without_activity(longer, phone.activities.size) == phone
}
