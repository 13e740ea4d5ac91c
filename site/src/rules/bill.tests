import ./model
import ./samples {
  boost, camera, checked, chip, linear, photos, sensor, small_design, small_phone, standby,
}
import ./sketches { Sketch }

test "the only thing awake under a regulator pays for all of it" {
  bill = bill_for(small_phone(), standby)
  expect bill.costs == [5_500_000, 0, 4_200_000, 2_000_000]
  expect bill.tolls[boost][sensor] == Loss { conversion: 300_000, idle: 4_000_000 }
  expect bill.tolls[linear][sensor] == Loss { conversion: 100_000, idle: 1_000_000 }
}

test "two components share a regulator's loss by the power that they take" {
  // The sensor takes 40 µA of 200 mA, which is one part in 5,000.
  bill = bill_for(small_phone(), photos)
  expect bill.tolls[linear][sensor] == Loss { conversion: 100_000, idle: 200 }
  expect bill.tolls[linear][camera] == Loss { conversion: 499_900_000, idle: 999_800 }
}

test "a leak pays by the same proportions" {
  // The camera leaks four times what the sensor draws.
  var design = small_design()
  design.components[camera].off_current = 160
  bill = bill_for(checked(design), standby)
  expect bill.tolls[linear][camera] == Loss { conversion: 400_000, idle: 800_000 }
  expect bill.costs == [1_300_000, 5_200_000, 4_200_000, 2_000_000]
}

test "a component's share upstream counts what it loses downstream" {
  // The chip takes 5 mW from the boost. The sensor uses 0.1 mW, and takes 1.2 mW.
  var design = small_design()
  design.components[chip].supply = :regulator(boost)
  bill = bill_for(checked(design), standby)
  expect bill.tolls[boost][sensor].conversion == 300_000
  expect bill.tolls[boost][chip].conversion == 1_250_000
}

test "a split loses nothing to rounding" { expect split(10, [1, 0, 1, 1]) == [3, 0, 3, 4] }

test "a component costs its load and its tolls" (sketch: Sketch) {
  phone = sketch.phone()
  for activity in 0..phone.activities.size {
    bill = bill_for(phone, activity)
    for index, cost in bill.costs {
      expect cost == bill.flow.loads[index] + bill.tolls.sum(tolls => tolls[index].total())
    }
  }
}

fn is_share_of(toll: Int, loss: Int, taken: Int, output: Int) -> Bool {
  (i128(toll) * output - i128(loss) * taken).abs() < output
}

test "each toll is within a nanowatt of its share by the power that's taken" (sketch: Sketch) {
  phone = sketch.phone()
  design = phone.design()
  for activity in 0..phone.activities.size {
    bill = bill_for(phone, activity)
    for index, component in phone.components {
      var taken = model.load(design, index, activity), supply = component.supply
      while supply is :regulator(regulator) and taken > 0 {
        (toll, loss) = (bill.tolls[regulator][index], bill.flow.losses[regulator])
        expect is_share_of(toll.conversion, loss.conversion, taken, bill.flow.outputs[regulator])
        expect is_share_of(toll.idle, loss.idle, taken, bill.flow.outputs[regulator])
        taken += toll.conversion + toll.idle
        supply = design.regulators[regulator].supply
      }
    }
  }
}
