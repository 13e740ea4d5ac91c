import ./curve { Curve, Point }

const buck = Regulator {
  id: 1,
  name: "Buck",
  supply: :battery,
  kind: :buck,
  voltage: 2000,
  limit: 1_000_000,
  idle: 50,
  curve: Curve {
    points: [
      Point { current: 1000, efficiency: 5000 },
      Point { current: 100_000, efficiency: 8000 },
    ],
  },
}

test "a switching regulator loses what its curve says at its output current" {
  // 100 mA at 2 V is 200 mW, which takes 250 mW at 80%.
  expect loss_in(buck, 4000, 200_000_000) == Loss { conversion: 50_000_000, idle: 200_000 }
  expect loss_in(buck, 4000, 2_000_000) == Loss { conversion: 2_000_000, idle: 200_000 }
}

test "a linear regulator burns the difference in voltage, and never makes power" {
  linear = Regulator { ..buck, kind: :linear }
  expect loss_in(linear, 5000, 200_000_000) == Loss { conversion: 300_000_000, idle: 250_000 }
  expect loss_in(linear, 1000, 200_000_000).conversion == 0
}

test "a regulator that delivers nothing loses nothing" {
  expect loss_in(buck, 4000, 0).total() == 0
}
