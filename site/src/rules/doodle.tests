import ./shapes { polygon, scribble, square }

test "nothing, a dot and a speck aren't doodles" {
  expect Doodle.of([]) is none
  expect Doodle.of([Vector(5.0, 5.0)]) is none
  expect Doodle.of([Vector(5.0, 5.0), Vector(44.0, 44.0)]) is none
  expect Doodle.of([Vector(5.0, 5.0), Vector(5.0, 45.0)]) is not none
}

test "a line that leaves the wall runs along its edge" {
  expect polygon([(-50, 10), (900, 700)]).corners == [Vector(0.0, 10.0), Vector(640.0, 640.0)]
}

test "samples go evenly round the loop, and along the side that closes it" {
  samples = square().samples()
  expect samples[0] == Vector(100.0, 120.0)
  expect samples[64] == Vector(300.0, 120.0)
  expect samples[256] == Vector(500.0, 520.0)
  expect samples[511] == Vector(100.0, 123.125)
}

test "a hand that lingers gives the same samples" {
  slow =
    polygon([(100, 120), (100, 120), (200, 120), (500, 120), (500, 520), (100, 520), (100, 120)])
  expect slow.samples() == square().samples()
}

test "every sample is on the wall" (corners: List<(u8, u8)>) {
  drawn = scribble(corners) else return
  expect drawn.samples().all(point => 0.0 <= point.x <= 640.0 and 0.0 <= point.y <= 640.0)
}
