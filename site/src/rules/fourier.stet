// The discrete Fourier transform, which splits a loop into a fixed hub and its rotations.
import ./doodle { Samples, sample_count }
import ./vector { Vector }
import ./wheel { Tick, Turns, Wheel, lap, turned }

pub type SampleIndex = Int where 0 <= it < sample_count

// The moment of the lap at which the brush should pass this sample.
pub fn sample_tick(index: SampleIndex) -> Tick { index * (lap / sample_count) }

pub fn hub(samples: Samples) -> Vector {
  var total = Vector {}
  for sample in samples { total += sample }
  total / F64(sample_count)
}

// Whether there's just one wheel for each number of turns in this range, and no other. The hub
// stands for no turns.
pub spec fn has_each_speed_once(found: [Wheel], lowest: Int, highest: Int) -> Bool {
  every turns: Turns {
    is_speed = turns != 0 and lowest <= turns <= highest
    found.count(it => it.turns == turns) == if is_speed { 1 } else { 0 }
  }
}

// One wheel for each speed that the samples can tell apart, in the order 1, -1, 2, -2 and so on.
pub fn wheels(samples: Samples) -> List<Wheel> {
  claim result.size == sample_count - 1
  claim has_each_speed_once(result, 1 - sample_count / 2, sample_count / 2)

  directions =
    List.filled_by(sample_count, index => Vector.polar(1.0, turned(1, sample_tick(index))))
  var found = List<Wheel>()
  for index in 0..sample_count - 1 {
    invariant has_each_speed_once(found, -(index / 2), (index + 1) / 2)

    speed = index / 2 + 1
    found.push(wheel_for(if index % 2 == 0 { speed } else { -speed }, samples, directions))
  }

  found
}

// Turning each sample back by this wheel's angle holds the wheel still. Every other wheel goes on
// turning, and so drops out of the average.
fn wheel_for(turns: Turns, samples: Samples, directions: [Vector]) -> Wheel {
  var x = 0.0, y = 0.0
  for index, sample in samples {
    direction = directions[(turns * index).floor_mod(sample_count)]
    x += sample.x * direction.x + sample.y * direction.y
    y += sample.y * direction.x - sample.x * direction.y
  }

  arm = Vector(x, y) / F64(sample_count)
  Wheel { turns, radius: arm.length(), phase: arm.angle() }
}
