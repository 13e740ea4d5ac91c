import ./model
import ./samples { boost, buck, checked, chip, linear, photos, small_design }
import ./sketches { Sketch }

fn problems_after(change: fn(edit phone.Design)) -> List<Problem> {
  var design = small_design()
  change(edit design)
  problems_in(Day(checked(design)))
}

test "a supply may be at its limit, but not a microamp over it" {
  expect problems_after(it => it.regulators[buck].limit = 100_000) == []
  expect problems_after(it => it.regulators[buck].limit = 99_999)
    == [:overload(Peak { supply: :regulator(buck), activity: photos, power: 200_000_000 })]
}

test "the battery has a limit too" {
  expect problems_after(it => it.battery.limit = 400_000)
    == [:overload(Peak { supply: :battery, activity: photos, power: 1_655_450_000 })]
}

test "a component may be at either end of its range, but not outside it" {
  expect problems_after(it => it.regulators[buck].voltage = 1800) == []
  expect problems_after(it => it.regulators[buck].voltage = 2500) == []
  expect problems_after(it => it.regulators[buck].voltage = 1799)
    == [:wrong_voltage(:component(chip))]
  expect problems_after(it => it.regulators[buck].voltage = 2501)
    == [:wrong_voltage(:component(chip))]
}

test "a buck steps down, a boost steps up, and a linear regulator needs room to work" {
  regulators = small_design().regulators
  expect [2000, 2001].map(input => can_run_from(regulators[buck], input)) == [false, true]
  expect [4999, 5000].map(input => can_run_from(regulators[boost], input)) == [true, false]
  expect [2599, 2600].map(input => can_run_from(regulators[linear], input)) == [false, true]
  expect problems_after(it => it.regulators[boost].kind = :buck)
    == [:wrong_voltage(:regulator(boost))]
}

test "a regulator may be at either end of its input range, and its kind's rule still applies" {
  var regulator = copy small_design().regulators[buck]
  regulator.input = InputRange { low: 2500, high: 5500 }
  expect [2499, 2500, 5500, 5501].map(input => can_run_from(regulator, input))
    == [false, true, true, false]

  regulator.input = InputRange { low: 1000 }
  expect [2000, 2001, 12_000].map(input => can_run_from(regulator, input)) == [false, true, true]
  expect problems_after(it => it.regulators[linear].input = InputRange { high: 4999 })
    == [:wrong_voltage(:regulator(linear))]
}

test "just the model's problems are flagged" (sketch: Sketch) {
  phone = sketch.phone()
  (design, problems) = (phone.design(), problems_in(Day(phone)))
  for part in phone.parts() {
    expect problems.has(:wrong_voltage(part)) == not model.has_its_voltage(design, part)
  }

  for supply in model.supplies(design) {
    demands = List.filled_by(design.activities.size, index => model.demand(design, supply, index))
    power = demands.max() else panic("a day isn't empty")
    activity = demands.find(power) else panic("it came from there")
    flagged = problems.filter(it => it is :overload(peak) and peak.supply == supply)
    if model.is_overloaded(design, supply, activity) {
      expect flagged == [:overload(Peak { supply, activity, power })]
    } else {
      expect flagged == []
    }
  }
}
