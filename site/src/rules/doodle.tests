import ./shapes { points, polygon, repeated, scribble, square, walk_round }

test "nothing, a dot and a speck aren't doodles" {
  expect Doodle.of([]) is none
  expect Doodle.of([Vector(5.0, 5.0)]) is none
  expect Doodle.of([Vector(5.0, 5.0), Vector(44.0, 44.0)]) is none
  expect Doodle.of([Vector(5.0, 5.0), Vector(5.0, 45.0)]) is not none
}

test "a line is refused if its samples fall in step with it, and miss its shape" {
  // These have all of their samples at one end, or at the two ends and none between.
  expect Doodle.of(repeated(points([(100, 300), (500, 300)]), each(512, 256))) is none

  // These have them at one, two or four of the square's corners.
  expect Doodle.of(repeated(square().corners, each(512, 256, 128))) is none

  // This has them a quarter of the way from each end, which would need no wheels at 25%.
  expect Doodle.of(repeated(points([(200, 300), (500, 300), (100, 300)]), 128)) is none
}

test "a very long line is kept if its samples cover it" {
  expect Doodle.of(repeated(points([(100, 300), (500, 300)]), each(128, 255, 511, 513))) is not none
  expect Doodle.of(repeated(square().corners, each(64, 127, 500))) is not none
  expect Doodle.of(points(List.filled_by(2000, n => (n * n % 601, n * n * n % 599)))) is not none
}

type ShortLine = List<(u8, u8)> where it.size <= 70

// No side is more than √2 spans long, so these lines are under 100 spans.
test "a line of ordinary length is only refused if it's too small" (corners: ShortLine) {
  line = corners.map(((x, y)) => Vector(F64(x), F64(y)))
  expect (Doodle.of(line) is none) == (span(line) < 40.0)
}

test "a line that leaves the wall runs along its edge" {
  expect polygon([(-50, 10), (900, 700)]).corners == [Vector(0.0, 10.0), Vector(640.0, 640.0)]
}

test "samples go evenly round the loop, and along the side that closes it" {
  samples = square().samples()
  expect samples[0] == Vector(100.0, 120.0)
  expect samples[64] == Vector(300.0, 120.0)
  expect samples[256] == Vector(500.0, 520.0)
  expect samples[511] == Vector(100.0, 123.125)
}

test "a hand that lingers gives the same samples" {
  slow =
    polygon([(100, 120), (100, 120), (200, 120), (500, 120), (500, 520), (100, 520), (100, 120)])
  expect slow.samples() == square().samples()
}

test "every sample is on the wall" (corners: List<(u8, u8)>) {
  drawn = scribble(corners) else return
  expect drawn.samples().all(point => 0.0 <= point.x <= 640.0 and 0.0 <= point.y <= 640.0)
}

test "the samples are where a steady walk round the loop would be" (corners: List<(u8, u8)>) {
  drawn = scribble(corners) else return
  for index, sample in drawn.samples() {
    expect sample.distance_to(walk_round(drawn.corners, F64(index) / 512.0)) < 1e-6
  }
}

test "the span is the width or the height, whichever is more" {
  expect span(points([(10, 50), (310, 20), (90, 120)])) == 300.0
  expect span(points([(50, 10), (20, 310), (120, 90)])) == 300.0
}
