import ./shapes { distance_to_line }

test "a wobble is a tap, but a line that comes back to its start isn't" {
  var line = Stroke(Vector(100.0, 100.0))
  line.move_to(Vector(108.0, 94.0))
  expect line.is_tap
  line.move_to(Vector(200.0, 100.0))
  line.move_to(Vector(100.0, 100.0))
  expect not line.is_tap
}

test "a very long line keeps both of its ends" {
  var line = Stroke(Vector {})
  for step in 1..=5000 { line.move_to(Vector(F64(step * 4), 0.0)) }
  expect line.start() == Vector {} and line.end() == Vector(20_000.0, 0.0)
  expect 1000 <= line.points.size <= 2000
}

fn stroke_through(path: [Vector]) -> Stroke {
  var line = Stroke(path[0])
  for point in path { line.move_to(point) }
  line
}

// That's 7,500 moves, at 60 a second.
test "after two minutes of drawing curls, the first ones are still there" {
  path = List.filled_by(
    7500,
    n => Vector.polar(200.0, F64(n) / 1250.0) + Vector.polar(60.0, F64(n) / 15.0),
  )
  kept = stroke_through(path).points
  for point in path[..500] { expect distance_to_line(point, kept) < 3.0 }
}

// A quick hand may leave just one point at a corner, or at the tip of a spike that it retraces.
test "a line keeps its shape, however much is drawn before and after it" (
  corners: List<(u8, u8)>,
  lead: u8,
) {
  shape = corners.map(((x, y)) => Vector(F64(x), F64(y)) * 4.0)
  coil = List.filled_by(2100, n => Vector(-300.0, -300.0) + Vector.polar(200.0, F64(n) / 50.0))
  before = 8 * Int(lead)
  kept = stroke_through(coil[..before] + shape + coil[before..]).points
  for point in shape { expect distance_to_line(point, kept) < 1.0 }
}
