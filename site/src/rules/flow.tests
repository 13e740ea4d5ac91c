import ./model
import ./samples { boost, buck, checked, linear, sensor, small_design, small_phone, standby }
import ./sketches { Sketch }

test "on standby, a 0.1 mW sensor makes the battery supply two regulators" {
  flow = solve(small_phone(), standby)
  expect flow.loads == [100_000, 0, 2_000_000, 2_000_000]

  // The linear regulator takes 40 + 200 µA at 5 V, which is the boost's 1.2 mW.
  expect flow.outputs == [1_200_000, 100_000, 2_000_000]
  expect flow.losses == [
    Loss { conversion: 300_000, idle: 4_000_000 },
    Loss { conversion: 100_000, idle: 1_000_000 },
    Loss { conversion: 2_000_000, idle: 200_000 },
  ]
  expect flow.battery == 11_700_000
}

test "a whole chain sleeps once the last thing below it is off" {
  var design = small_design()
  design.components[sensor].draws[standby].is_awake = false
  flow = solve(checked(design), standby)
  expect flow.is_asleep(boost) and flow.is_asleep(linear) and not flow.is_asleep(buck)
  expect flow.battery == 6_200_000
}

test "each supply delivers what's wired to it, and has the model's loss" (sketch: Sketch) {
  phone = sketch.phone()
  design = phone.design()
  for activity in 0..phone.activities.size {
    flow = solve(phone, activity)
    expect flow.battery == model.demand(design, :battery, activity)
    for index, output in flow.outputs {
      expect output == model.demand(design, :regulator(index), activity)
      expect flow.losses[index].conversion == model.conversion(design, index, output)
      expect flow.losses[index].idle == model.idle(design, index, activity)
    }
  }
}
