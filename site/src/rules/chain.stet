// A chain of wheels. The first turns on a fixed hub, each of the others rides on the rim of the one
// before it, and the last carries the brush.
import ./vector { Vector }
import ./wheel { Tick, Wheel, lap }

// A picture is drawn as this many straight strokes.
pub const picture_steps = 1024

pub type Step = Int where 0 <= it < picture_steps

pub spec fn end_of_chain(hub: Vector, wheels: [Wheel], tick: Tick) -> Vector {
  last = wheels.last() else return hub
  end_of_chain(hub, wheels[..wheels.size - 1], tick) + last.arm(tick)
}

pub fn brush(hub: Vector, wheels: [Wheel], tick: Tick) -> Vector {
  claim identical(result, end_of_chain(hub, wheels, tick))

  var point = hub
  for wheel in wheels { point += wheel.arm(tick) }
  point
}

// Whether each of these points is where the brush is, at even steps from a lap's start to its end.
pub spec fn is_picture_of(points: [Vector], hub: Vector, wheels: [Wheel]) -> Bool {
  points.size == picture_steps + 1 and every step in 0..=picture_steps {
    identical(points[step], end_of_chain(hub, wheels, step * lap / picture_steps))
  }
}

// The line that the brush draws in one lap. Its last point is worked out like any other, and isn't
// a copy of the first.
pub fn picture(hub: Vector, wheels: [Wheel]) -> List<Vector> {
  claim result.size == picture_steps + 1
  claim is_picture_of(result, hub, wheels)

  // The drawing always closes.
  claim identical(result[picture_steps], result[0])

  proof lap_ends_at_start(hub, wheels)
  List.filled_by(picture_steps + 1, step => brush(hub, wheels, step * (lap / picture_steps)))
}

// Each wheel has made a whole number of turns, so the brush is exactly where it began.
proof fn lap_ends_at_start(hub: Vector, wheels: [Wheel]) {
  claim identical(end_of_chain(hub, wheels, lap), end_of_chain(hub, wheels, 0))

  if wheels.size > 0 { lap_ends_at_start(hub, wheels[..wheels.size - 1]) }
}

pub proof fn same_arms_same_end(hub: Vector, these: [Wheel], those: [Wheel], tick: Tick) {
  require these.size == those.size
  require every index, wheel in these { identical(wheel.arm(tick), those[index].arm(tick)) }

  claim identical(end_of_chain(hub, these, tick), end_of_chain(hub, those, tick))

  if these.size > 0 {
    same_arms_same_end(hub, these[..these.size - 1], those[..those.size - 1], tick)
  }
}

// Where each wheel's axle is, and then the brush.
pub fn axles(hub: Vector, wheels: [Wheel], tick: Tick) -> List<Vector> {
  claim result.size == wheels.size + 1
  claim every index, axle in result { identical(axle, end_of_chain(hub, wheels[..index], tick)) }

  var points: List<Vector> = [hub]
  for index, wheel in wheels { points.push(points[index] + wheel.arm(tick)) }
  points
}
