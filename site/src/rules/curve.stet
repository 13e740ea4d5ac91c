// A switching regulator's efficiency at each load, as its datasheet plots it.
import ./units { Microamps }

pub const lowest_efficiency = 1000
pub const full_efficiency = 10_000
pub const max_points = 12

// This is in hundredths of a percent.
pub type Efficiency = Int where lowest_efficiency <= it <= full_efficiency

pub data Point { current: Microamps, efficiency: Efficiency }

// The points may be in any order, so that they stay where they are in a form while it's edited.
pub data Curve { points: List<Point> }
  where 1 <= points.size <= max_points and has_distinct_currents(points)

pub fn has_distinct_currents(points: [Point]) -> Bool {
  points.all(point => points.count(other => other.current == point.current) == 1)
}

// Between two points the curve is straight on a datasheet's logarithmic axis, and beyond its ends
// it's level.
pub fn Curve.at(self, microamps: F64) -> Efficiency {
  var below: Point? = none, above: Point? = none
  for point in @points {
    if F64(point.current) <= microamps {
      if point.current > (below?.current else 0) { below = point }
    } else if point.current < (above?.current else Int.max_value()) {
      above = point
    }
  }

  left = below else above else panic("a curve has a point")
  right = above else left
  if left == right { return left.efficiency }

  along = (microamps / F64(left.current)).ln() / (F64(right.current) / F64(left.current)).ln()
  exact = F64(left.efficiency) + along * F64(right.efficiency - left.efficiency)
  exact.round().to_int_clamped(lowest_efficiency, full_efficiency)
}
