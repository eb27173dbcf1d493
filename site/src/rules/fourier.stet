// The discrete Fourier transform, which splits a loop into a fixed hub and its rotations.
import ./doodle { Samples, sample_count }
import ./vector { Vector }
import ./wheel { Tick, Turns, Wheel, lap, turned }

pub type SampleIndex = Int where 0 <= it < sample_count

// The moment of the lap at which the brush should pass this sample.
pub fn sample_tick(index: SampleIndex) -> Tick { index * (lap / sample_count) }

pub fn hub(samples: Samples) -> Vector {
  var total = Vector {}
  for sample in samples { total += sample }
  total / F64(sample_count)
}

// One wheel for each speed that the samples can tell apart, in the order 1, -1, 2, -2 and so on.
pub fn wheels(samples: Samples) -> List<Wheel> {
  directions =
    List.filled_by(sample_count, index => Vector.polar(1.0, turned(1, sample_tick(index))))
  List.filled_by(sample_count - 1, index => {
    speed = index / 2 + 1
    wheel_for(if index % 2 == 0 { speed } else { -speed }, samples, directions)
  })
}

// Turning each sample back by this wheel's angle holds the wheel still. Every other wheel goes on
// turning, and so drops out of the average.
fn wheel_for(turns: Turns, samples: Samples, directions: [Vector]) -> Wheel {
  var x = 0.0, y = 0.0
  for index, sample in samples {
    direction = directions[(turns * index).floor_mod(sample_count)]
    x += sample.x * direction.x + sample.y * direction.y
    y += sample.y * direction.x - sample.x * direction.y
  }

  arm = Vector(x, y) / F64(sample_count)
  Wheel { turns, radius: arm.length(), phase: arm.angle() }
}
