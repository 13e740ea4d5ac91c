import ./samples { boost, buck, checked, linear, sensor, small_design, small_phone, standby }
import ./sketches { Sketch }

test "on standby, a 0.1 mW sensor makes the battery supply two regulators" {
  flow = solve(small_phone(), standby)
  expect flow.loads == [100_000, 0, 2_000_000, 2_000_000]

  // The linear regulator takes 40 + 200 µA at 5 V, which is the boost's 1.2 mW.
  expect flow.outputs == [1_200_000, 100_000, 2_000_000]
  expect flow.losses == [
    Loss { conversion: 300_000, idle: 4_000_000 },
    Loss { conversion: 100_000, idle: 1_000_000 },
    Loss { conversion: 2_000_000, idle: 200_000 },
  ]
  expect flow.battery == 11_700_000
}

test "a whole chain sleeps once the last thing below it is off" {
  var design = small_design()
  design.components[sensor].draws[standby].is_awake = false
  flow = solve(checked(design), standby)
  expect flow.is_asleep(boost) and flow.is_asleep(linear) and not flow.is_asleep(buck)
  expect flow.battery == 6_200_000
}

// This asks each supply what hangs from it, where `solve` pushes each load up to its supply.
fn demand_on(phone: Phone, supply: Supply, activity: Size) -> Int {
  var total = 0
  for component in phone.components {
    draw = component.draws[activity]
    if component.supply == supply and draw.is_awake {
      total += draw.current * phone.voltage_of(supply)
    }
  }

  for index, regulator in phone.regulators {
    if regulator.supply != supply { continue }
    output = demand_on(phone, :regulator(index), activity)
    total += output + loss_in(regulator, phone.voltage_of(supply), output).total()
  }

  total
}

test "each supply delivers what's wired to it" (sketch: Sketch) {
  phone = sketch.phone()
  for activity in 0..phone.activities.size {
    flow = solve(phone, activity)
    for supply in phone.supplies() {
      expect flow.delivered_by(supply) == demand_on(phone, supply, activity)
    }
  }
}
