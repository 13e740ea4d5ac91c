import ./day { Day }
import ./parts
import ./samples {
  boost, camera, checked, largest_design, photos, sensor, small_design, small_phone, standby,
}
import ./sketches { Sketch }

test "one activity's ledger has that activity's power" {
  ledger = ledger_for(small_phone(), :activity(standby))
  expect ledger.battery() == Spending { used: 4.1e6, conversion: 2.4e6, idle: 5.2e6 }
  expect ledger.charges[sensor].spending == Spending { used: 1e5, conversion: 4e5, idle: 5e6 }
  expect ledger.regulators[boost] == Spending { used: 1.2e6, conversion: 3e5, idle: 4e6 }
  expect ledger.most_marked_up() == sensor
}

test "the whole day's ledger weighs each activity by its minutes" {
  ledger = ledger_for(small_phone(), :whole_day)
  expect ledger.charges[camera].spending.used.is_near(499.9e6 / 24.0, 0.001)
  expect ledger.balance.battery == Day(small_phone()).energy()
}

test "an activity that gets no minutes still has a ledger, and adds nothing to the day" {
  var design = small_design()
  design.activities[standby].minutes = 1440
  design.activities[photos].minutes = 0
  expect ledger_for(checked(design), :activity(photos)).battery_power() == 1_655_450_000.0
  expect ledger_for(checked(design), :whole_day).battery_power() == 11_700_000.0
}

test "over a day, the charges add up to the battery's power" (sketch: Sketch) {
  ledger = ledger_for(sketch.phone(), :whole_day)
  charged = ledger.charges.sum(it => it.spending.total())
  expect (charged - ledger.battery_power()).abs() <= ledger.battery_power() * 1e-12
}

test "the longest chain of the worst regulators, under the heaviest loads, doesn't overflow" {
  var design = largest_design()
  design.battery = parts.Battery { capacity: 50_000, voltage: 12_000, limit: 1 }
  for index, edit regulator in design.regulators {
    if index > 0 { regulator.supply = :regulator(index - 1) }
    (regulator.voltage, regulator.idle) = (12_000, 10_000_000)
    regulator.curve.points[0].efficiency = 1000
  }

  for edit component in design.components {
    component.supply = :regulator(design.regulators.size - 1)
    component.draws.fill(parts.Draw { is_awake: true, current: 10_000_000 })
  }

  // 48 loads of 120 W, and 20 regulators that each lose 1,080 W and idle at 120 W.
  expect ledger_for(checked(design), :whole_day).battery_power() == 29_760e9
  expect Day(checked(design)).life() == 1
}
