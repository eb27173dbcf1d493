import math { pi }

const hub = Vector(300.0, 200.0)

const pair: List<Wheel> = [
  Wheel { turns: 1, radius: 100.0, phase: 0.0 },
  Wheel { turns: -2, radius: 30.0, phase: pi / 2.0 },
]

test "the brush is at the end of the wheels' arms" {
  expect brush(hub, pair, 0).distance_to(Vector(400.0, 230.0)) < 1e-9
  expect brush(hub, pair, lap / 4).distance_to(Vector(300.0, 270.0)) < 1e-9
}

test "a wheel with negative turns goes counterclockwise" {
  expect brush(hub, pair[1..], lap / 8).distance_to(Vector(330.0, 200.0)) < 1e-9
}

test "with no wheels, the brush stays on the hub" {
  expect picture(hub, []).all(point => point == hub)
}

test "a picture covers one lap" {
  points = picture(hub, pair)
  expect points[picture_steps / 4] == brush(hub, pair, lap / 4)
  expect points.last() == points.first()
}

test "the brush comes home without a jump" {
  expect brush(hub, pair, lap - 1).distance_to(brush(hub, pair, 0)) < 0.01
}

type FittedTurns = Int where -256 <= it <= 256

// The claims share `arm` with the code, so this works it out another way.
test "an arm points where a steady spin would have taken it" (
  turns: FittedTurns,
  tick: Tick,
  start: u8,
) {
  phase = F64(start) / 40.0 - pi
  angle = phase + 2.0 * pi * F64(turns) * F64(tick) / F64(lap)
  arm = Wheel { turns, radius: 7.0, phase }.arm(tick)
  expect arm.x.is_near(7.0 * angle.cos(), 1e-9) and arm.y.is_near(7.0 * angle.sin(), 1e-9)
}
