// Which wheel a tap means, where several overlap.
import ./vector { Vector }
import ./wheel { Wheel }

// It's the smallest wheel around the point, unless a smaller one was missed by no more than
// `reach`. A larger wheel's rim mustn't win, since that runs through the middle of the wheel that
// it carries.
pub fn wheel_at(point: Vector, wheels: [Wheel], axles: [Vector], reach: F64) -> Size? {
  require axles.size >= wheels.size

  claim if result is some(index) { index < wheels.size }

  // A tap never means a wheel that it's clear of, and one inside a wheel means that or a later one.
  claim if result is some(index) and reach >= 0.0 {
    point.distance_to(axles[index]) - wheels[index].radius <= reach
  }

  claim every index, around in wheels {
    if point.distance_to(axles[index]) - around.radius < 0.0 {
      result is some(chosen) and chosen >= index
    }
  }

  // A gap is negative inside its wheel.
  gaps =
    List.filled_by(wheels.size, index => point.distance_to(axles[index]) - wheels[index].radius)
  nearest = try gaps.min_by(gap => gap.abs())

  // The wheels come largest first.
  gaps.find_last_where(gap => gap < 0.0 or (gap == nearest and gap <= reach))
}
