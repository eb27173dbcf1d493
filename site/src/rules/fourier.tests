import math { pi }
import ./chain
import ./shapes { scribble, square }

test "a square has the wheels that the textbook gives" {
  samples = square().samples()
  expect hub(samples).distance_to(Vector(300.0, 320.0)) < 1e-9

  first_radius = 4.0 * 2.0.sqrt() * 400.0 / (pi * pi)
  for found in wheels(samples) {
    has_symmetry = found.turns.floor_mod(4) == 1
    expected = if has_symmetry { first_radius / F64(found.turns * found.turns) } else { 0.0 }
    expect found.radius.is_near(expected, 0.01)
  }
}

test "the wheels that drew a loop are found again" {
  known = [
    Wheel { turns: 2, radius: 90.0, phase: 1.0 },
    Wheel { turns: -7, radius: 25.0, phase: -2.0 },
  ]
  samples = List.filled_by(512, index => chain.brush(Vector(9.0, 4.0), known, sample_tick(index)))
  found = wheels(samples).filter(it => it.radius > 1e-9)
  expect found.map(it => (Int(it.turns), it.radius.round_to(6), it.phase.round_to(6)))
    == [(2, 90.0, 1.0), (-7, 25.0, -2.0)]
}

test "all of the wheels together pass through every sample" (
  corners: List<(u8, u8)>,
  index: SampleIndex,
) {
  samples = (scribble(corners) else return).samples()
  reached = chain.brush(hub(samples), wheels(samples), sample_tick(index))
  expect reached.distance_to(samples[index]) < 1e-6
}
