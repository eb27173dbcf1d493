// Which wheel a tap means, where several overlap.
import ./vector { Vector }
import ./wheel { Wheel }

// Half the width of the cross on a jammed wheel, which is big enough to find on the smallest one.
pub fn cross_size(radius: F64, zoom: F64) -> F64 { (radius * 0.3).clamp(4.0 / zoom, 14.0) }

// Only a stuck wheel has a cross. Its sticks run diagonally, and have round ends.
fn is_on_cross(point: Vector, marked: Wheel, axle: Vector, zoom: F64) -> Bool {
  marked.is_stuck() and point.distance_to(axle) <= 1.65 * cross_size(marked.radius, zoom)
}

// The jammed wheel whose cross is under the point, or the nearest if there are several.
pub fn cross_at(point: Vector, wheels: [Wheel], axles: [Vector], zoom: F64) -> Size? {
  require axles.size >= wheels.size

  // A tap on a cross always means a jammed wheel, so it never jams another.
  claim match result {
    some(index) => index < wheels.size and is_on_cross(point, wheels[index], axles[index], zoom)
    none => every index, other in wheels { not is_on_cross(point, other, axles[index], zoom) }
  }

  var under = List<Size>()
  for index, marked in wheels {
    if is_on_cross(point, marked, axles[index], zoom) { under.push(index) }
  }

  under.min_by(index => point.distance_to(axles[index]))
}

// It's the smallest wheel around the point, unless the nearest rim is a smaller one's, and within
// `reach`. A larger wheel's rim mustn't win, since that runs through the middle of the wheel that
// it carries.
pub fn wheel_at(point: Vector, wheels: [Wheel], axles: [Vector], reach: F64) -> Size? {
  require axles.size >= wheels.size

  claim if result is some(index) { index < wheels.size }

  // A tap never means a wheel that it's clear of.
  claim if result is some(index) and reach >= 0.0 {
    point.distance_to(axles[index]) - wheels[index].radius <= reach
  }

  // One inside a wheel means that, a smaller one, or a later one of the same size.
  claim every index, around in wheels {
    if point.distance_to(axles[index]) - around.radius < 0.0 {
      result is some(chosen)
        and wheels[chosen].radius <= around.radius
        and (wheels[chosen].radius < around.radius or chosen >= index)
    }
  }

  // A gap is negative inside its wheel.
  gaps =
    List.filled_by(wheels.size, index => point.distance_to(axles[index]) - wheels[index].radius)
  nearest = try gaps.min_by(gap => gap.abs())

  var smallest: Size? = none
  for index, gap in gaps {
    is_hit = gap < 0.0 or (gap == nearest and gap <= reach)
    is_larger = smallest is some(best) and wheels[index].radius > wheels[best].radius
    if is_hit and not is_larger { smallest = index }
  }

  smallest
}
