// A switching regulator's efficiency at each load, as its datasheet plots it.
import ./units { Microamps }

pub const lowest_efficiency = 1000
pub const full_efficiency = 10_000
pub const max_points = 12

// This is in hundredths of a percent.
pub type Efficiency = Int where lowest_efficiency <= it <= full_efficiency

pub data Point { current: Microamps, efficiency: Efficiency }

// The points may be in any order, so that they stay where they are in a form while it's edited.
pub data Curve { points: List<Point> }
  where 1 <= points.size <= max_points and has_distinct_currents(points)

pub fn has_distinct_currents(points: [Point]) -> Bool {
  points.all(point => points.count(other => other.current == point.current) == 1)
}

// Between two points the curve is straight on a datasheet's logarithmic axis, and beyond its ends
// it's level.
pub fn Curve.at(self, microamps: F64) -> Efficiency {
  var below: Point? = none, above: Point? = none
  for point in @points {
    if F64(point.current) <= microamps {
      if point.current > (below?.current else 0) { below = point }
    } else if point.current < (above?.current else Int.max_value()) {
      above = point
    }
  }

  left = below else above else panic("a curve has a point")
  right = above else left
  if left == right { return left.efficiency }

  along = (microamps / F64(left.current)).ln() / (F64(right.current) / F64(left.current)).ln()
  exact = F64(left.efficiency) + along * F64(right.efficiency - left.efficiency)
  exact.round().to_int_clamped(lowest_efficiency, full_efficiency)
}

// Returns none if another point already has that current.
pub fn Curve.with_point(self, index: Size, point: Point) -> Curve? {
  var points = @points
  points[index] = point
  if has_distinct_currents(points) { Curve { points } } else { none }
}

// There are more of these than a curve has points, so one is always free.
const round_currents = [
  10, 100, 1000, 10_000, 100_000, 1_000_000, 3_000_000, 300_000, 30_000, 3000, 300, 30, 1,
]

// The new point is on the curve, so it makes no difference until it's edited.
pub fn Curve.with_new_point(self) -> Curve {
  require @points.size < max_points

  free = round_currents.first_where(current => @points.all(point => point.current != current))
  current = free else panic("a round current is free")
  Curve { points: @points + [Point { current, efficiency: @at(F64(current)) }] }
}

pub fn Curve.without_point(self, index: Size) -> Curve {
  require @points.size > 1

  var points = @points
  points.remove(index)
  Curve { points }
}
