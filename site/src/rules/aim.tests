fn aimed_at(x: F64, y: F64) -> Size? {
  wheels = [
    Wheel { turns: 1, radius: 100.0, phase: 0.0 },
    Wheel { turns: 2, radius: 40.0, phase: 0.0 },
  ]
  wheel_at(Vector(x, y), wheels, [Vector {}, Vector(100.0, 0.0)], 5.0)
}

test "inside two wheels, a tap means the smaller" {
  expect aimed_at(10.0, 0.0) == 0 and aimed_at(80.0, 0.0) == 1
}

test "a rim can be tapped from just outside" {
  expect aimed_at(57.0, 0.0) == 1 and aimed_at(0.0, 104.0) == 0
}

test "a tap in the middle of a wheel doesn't mean the rim that it rides on" {
  expect aimed_at(100.0, 0.0) == 1 and aimed_at(98.0, 15.0) == 1
}

test "a tap on bare wall means no wheel" { expect aimed_at(0.0, 106.0) is none }

test "a tap goes by the wheels' sizes, though a small one carries a larger" {
  wheels = [40.0, 100.0].map(radius => Wheel { turns: 1, radius, phase: 0.0 })
  axles = [Vector {}, Vector(40.0, 0.0)]
  (x, meant) = each((10.0, 0), (-43.0, 0), (-50.0, 1), (144.0, 1))
  expect wheel_at(Vector(x, 0.0), wheels, axles, 5.0) == meant
}
