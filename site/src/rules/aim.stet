// Which wheel a tap means, where several overlap.
import ./vector { Vector }
import ./wheel { Wheel }

// The nearest rim wins if it's within `reach`, and otherwise the smallest wheel around the point.
pub fn wheel_at(point: Vector, wheels: [Wheel], axles: [Vector], reach: F64) -> Size? {
  require axles.size >= wheels.size

  claim if result is some(index) { index < wheels.size }

  // A gap is negative inside its wheel.
  gaps =
    List.filled_by(wheels.size, index => point.distance_to(axles[index]) - wheels[index].radius)
  nearest = try gaps.min_by(gap => gap.abs())
  if nearest.abs() <= reach { return gaps.find(nearest) }

  // The wheels come largest first.
  gaps.find_last_where(gap => gap < 0.0)
}
