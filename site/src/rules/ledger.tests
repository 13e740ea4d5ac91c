import ./day { Day }
import ./model
import ./parts
import ./samples {
  boost, camera, checked, largest_design, linear, photos, sensor, small_design, small_phone,
  standby,
}
import ./sketches { Sketch }

test "one activity's ledger has that activity's power" {
  ledger = ledger_for(small_phone(), :activity(standby))
  expect ledger.battery() == Spending { used: 4.1e6, conversion: 2.4e6, idle: 5.2e6 }
  expect ledger.charge(sensor) == Spending { used: 1e5, conversion: 4e5, idle: 5e6 }
  expect ledger.regulator(boost) == Spending { used: 1.2e6, conversion: 3e5, idle: 4e6 }
  expect ledger.most_marked_up() == sensor
}

test "the whole day's ledger weighs each activity by its minutes" {
  ledger = ledger_for(small_phone(), :whole_day)
  expect ledger.charge(camera).used.is_near(499.9e6 / 24.0, 0.001)
  expect ledger.balance.battery == Day(small_phone()).energy()
}

test "an activity that gets no minutes still has a ledger, and adds nothing to the day" {
  var design = small_design()
  design.activities[standby].minutes = 1440
  design.activities[photos].minutes = 0
  expect ledger_for(checked(design), :activity(photos)).battery_power() == 1_655_450_000.0
  expect ledger_for(checked(design), :whole_day).battery_power() == 11_700_000.0
}

test "a leaking component is off, has a charge, and is passed over for the highest markup" {
  var design = small_design()
  design.components[camera].off_current = 160
  design.components.swap(sensor, camera)
  ledger = ledger_for(checked(design), :activity(standby))

  // The camera's markup ties with the sensor's, and it's now first, so it would win if it weren't
  // off.
  expect ledger.is_off(0) and ledger.has_load(0) and ledger.charge(0).total() == 5.2e6
  expect ledger.most_marked_up() == 1
}

test "over a day, the charges add up to the battery's power" (sketch: Sketch) {
  ledger = ledger_for(sketch.phone(), :whole_day)
  charged = List.filled_by(ledger.charges.size, index => ledger.charge(index).total()).sum()
  expect (charged - ledger.battery_power()).abs() <= ledger.battery_power() * 1e-12
}

fn periods_of(phone: Phone) -> List<Period> {
  List<Period>.filled_by(phone.activities.size, index => :activity(index)) + [:whole_day]
}

fn mean(phone: Phone, period: Period, power: fn(Size) -> Int) -> F64 {
  if period is :activity(index) { return F64(power(index)) }
  energies = List.filled_by(phone.activities.size, it => power(it) * phone.activities[it].minutes)
  F64(energies.sum()) / 1440.0
}

test "in every period, the battery's and the regulators' figures are the model's" (sketch: Sketch) {
  phone = sketch.phone()
  design = phone.design()
  for period in periods_of(phone) {
    ledger = ledger_for(phone, period)
    expect ledger.battery_power() == mean(phone, period, it => model.demand(design, :battery, it))
    expect ledger.battery().total().is_near(ledger.battery_power(), ledger.battery_power() * 1e-12)
    for index in 0..phone.regulators.size {
      outputs =
        List.filled_by(phone.activities.size, it => model.demand(design, :regulator(index), it))
      expect ledger.regulator(index) == Spending {
        used: mean(phone, period, it => outputs[it]),
        conversion: mean(phone, period, it => model.conversion(design, index, outputs[it])),
        idle: mean(phone, period, it => model.idle(design, index, it)),
      }

      awake = mean(phone, period, it => if model.sleeps(design, index, it) { 0 } else { 1 })
      expect ledger.is_asleep(index) == (awake == 0.0)
    }
  }
}

test "in every period, a receipt has the bills' tolls, and comes to its charge" (sketch: Sketch) {
  phone = sketch.phone()
  design = phone.design()
  bills = List.filled_by(phone.activities.size, activity => bill_for(phone, activity))
  for period in periods_of(phone) {
    ledger = ledger_for(phone, period)
    for index, component in phone.components {
      charge = ledger.charge(index)
      expect charge.used == mean(phone, period, it => model.load(design, index, it))
      awake = mean(phone, period, it => if component.draws[it].is_awake { 1 } else { 0 })
      expect ledger.is_off(index) == (awake == 0.0)
      expect ledger.has_load(index) == (charge.total() > 0.0)
      path = phone.path_up(component.supply)
      for regulator in path {
        expect ledger.toll(regulator, index) == Spending {
          conversion: mean(phone, period, it => bills[it].tolls[regulator][index].conversion),
          idle: mean(phone, period, it => bills[it].tolls[regulator][index].idle),
        }
      }

      listed = charge.used + path.sum(regulator => ledger.toll(regulator, index).total())
      expect listed.is_near(charge.total(), charge.total() * 1e-12)
    }
  }
}

test "the faintest load, for one minute of the day, keeps its regulators awake" {
  var design = small_design()
  (design.activities[standby].minutes, design.activities[photos].minutes) = (1439, 1)
  design.regulators[linear].voltage = 300
  design.components[camera].draws[photos].current = 1
  for edit draw in design.components[sensor].draws { draw.is_awake = false }

  for period in [Period.whole_day, :activity(photos)] {
    ledger = ledger_for(checked(design), period)
    expect not (ledger.is_off(camera) or ledger.is_asleep(linear) or ledger.is_asleep(boost))
  }

  expect ledger_for(checked(design), :activity(standby)).is_asleep(linear)
}

test "the longest chain of the worst regulators, under the heaviest loads, doesn't overflow" {
  var design = largest_design()
  design.battery = parts.Battery { capacity: 50_000, voltage: 12_000, limit: 1 }
  for index, edit regulator in design.regulators {
    if index > 0 { regulator.supply = :regulator(index - 1) }
    (regulator.voltage, regulator.idle) = (12_000, 10_000_000)
    regulator.curve.points[0].efficiency = 1000
  }

  for edit component in design.components {
    component.supply = :regulator(design.regulators.size - 1)
    component.draws.fill(parts.Draw { is_awake: true, current: 10_000_000 })
  }

  // 48 loads of 120 W, and 20 regulators that each lose 1,080 W and idle at 120 W.
  expect ledger_for(checked(design), :whole_day).battery_power() == 29_760e9
  expect Day(checked(design)).life() == 1

  // It's the same if one keeps the chain awake, and the rest leak as much.
  for edit component in design.components[1..] {
    component.off_current = 10_000_000
    for edit draw in component.draws { draw.is_awake = false }
  }

  expect ledger_for(checked(design), :whole_day).battery_power() == 29_760e9
}
