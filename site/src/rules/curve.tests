const unsorted = Curve {
  points: [
    Point { current: 100_000, efficiency: 9000 },
    Point { current: 10, efficiency: 2000 },
    Point { current: 1000, efficiency: 6000 },
  ],
}

test "a curve passes through its points, in whatever order they were entered" {
  expect [10.0, 1000.0, 100_000.0].map(current => unsorted.at(current)) == [2000, 6000, 9000]
}

test "between two points, each tenfold rise in current adds the same efficiency" {
  expect unsorted.at(100.0) == 4000
  expect unsorted.at(10_000.0) == 7500
}

test "a curve is level beyond its ends" {
  expect unsorted.at(0.0) == 2000
  expect unsorted.at(9_000_000.0) == 9000
}

test "a curve stays between its lowest and highest points" (curve: Curve, microamps: u32) {
  efficiency = curve.at(F64(microamps))
  expect curve.points.any(point => point.efficiency <= efficiency)
  expect curve.points.any(point => point.efficiency >= efficiency)
}

test "two points can't have the same current" {
  expect unsorted.with_point(0, Point { current: 10, efficiency: 5000 }) is none
  expect unsorted.with_point(1, Point { current: 10, efficiency: 5000 })?.at(10.0) == 5000
}

test "a curve can be filled with new points, which leave it as it was" {
  var curve = unsorted
  while curve.points.size < max_points { curve = curve.with_new_point() }

  expect [100.0, 10_000.0, 2_000_000.0].map(current => curve.at(current)) == [4000, 7500, 9000]
}
