import ./model
import ./samples {
  boost, buck, camera, checked, linear, photos, radio, sensor, small_design, small_phone, standby,
}
import ./sketches { Sketch }

test "on standby, a 0.1 mW sensor makes the battery supply two regulators" {
  flow = solve(small_phone(), standby)
  expect flow.loads == [100_000, 0, 2_000_000, 2_000_000]

  // The linear regulator takes 40 + 200 µA at 5 V, which is the boost's 1.2 mW.
  expect flow.outputs == [1_200_000, 100_000, 2_000_000]
  expect flow.losses == [
    Loss { conversion: 300_000, idle: 4_000_000 },
    Loss { conversion: 100_000, idle: 1_000_000 },
    Loss { conversion: 2_000_000, idle: 200_000 },
  ]
  expect flow.battery == 11_700_000
}

test "a whole chain sleeps once the last thing below it is off" {
  var design = small_design()
  design.components[sensor].draws[standby].is_awake = false
  flow = solve(checked(design), standby)
  expect flow.is_asleep(boost) and flow.is_asleep(linear) and not flow.is_asleep(buck)
  expect flow.battery == 6_200_000
}

test "a leak is a load while its component is off, and isn't added while it's awake" {
  var design = small_design()
  for index in [camera, radio] { design.components[index].off_current = 160 }

  // The camera leaks at 2.5 V, and the radio at the battery's 4 V.
  flow = solve(checked(design), standby)
  expect flow.loads == [100_000, 400_000, 2_000_000, 2_000_000]
  expect flow.outputs == [2_000_000, 500_000, 2_000_000] and flow.battery == 12_700_000
  expect solve(checked(design), photos).loads == [100_000, 499_900_000, 200_000_000, 640_000]
}

test "a leak wakes no regulator, and stops while its own is asleep" {
  var design = small_design()
  design.components[sensor].draws[standby].is_awake = false
  for index in [sensor, camera] { design.components[index].off_current = 160 }

  flow = solve(checked(design), standby)
  expect flow.is_asleep(boost) and flow.is_asleep(linear) and flow.battery == 6_200_000

  // Waking the regulator above theirs gives them no voltage.
  design.components[radio].supply = :regulator(boost)
  expect solve(checked(design), standby).loads == [0, 0, 2_000_000, 2_500_000]
}

test "a regulator that's kept awake from further down feeds the leaks on it" {
  var design = small_design()
  design.components[camera].supply = :regulator(boost)
  design.components[camera].off_current = 160
  expect solve(checked(design), standby).loads[camera] == 800_000
}

test "each supply delivers what's wired to it, and has the model's loss" (sketch: Sketch) {
  phone = sketch.phone()
  design = phone.design()
  for activity in 0..phone.activities.size {
    flow = solve(phone, activity)
    expect flow.battery == model.demand(design, :battery, activity)
    for index, output in flow.outputs {
      expect output == model.demand(design, :regulator(index), activity)
      expect flow.losses[index].conversion == model.conversion(design, index, output)
      expect flow.losses[index].idle == model.idle(design, index, activity)
    }
  }
}
