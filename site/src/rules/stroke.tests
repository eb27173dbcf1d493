test "a wobble is a tap, but a line that comes back to its start isn't" {
  var line = Stroke(Vector(100.0, 100.0))
  line.move_to(Vector(108.0, 94.0))
  expect line.is_tap
  line.move_to(Vector(200.0, 100.0))
  line.move_to(Vector(100.0, 100.0))
  expect not line.is_tap
}

test "a very long line keeps both of its ends" {
  var line = Stroke(Vector {})
  for step in 1..=5000 { line.move_to(Vector(F64(step * 4), 0.0)) }
  expect line.start() == Vector {} and line.end() == Vector(20_000.0, 0.0)
  expect 1000 <= line.points.size <= 2000
}
