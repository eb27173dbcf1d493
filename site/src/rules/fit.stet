// A doodle's wheels in order of size, and how well each number of them would draw it.
import ./chain
import ./doodle { Doodle, Samples, sample_count }
import ./fourier { sample_tick }
import ./tolerance { Stray, stray }
import ./vector { Vector }
import ./wheel { Wheel }

// What the wheels are trying to draw.
pub data Target { samples: Samples, span: F64, hub: Vector }

// Whether these wheels keep the brush within `limit` of every sample, at that sample's moment.
pub spec fn meets(target: Target, wheels: [Wheel], limit: Stray) -> Bool {
  every index in 0..sample_count {
    stray_at(target, index, chain.end_of_chain(target.hub, wheels, sample_tick(index))) <= limit
  }
}

// Whether a picture passes within `limit` of every sample, at that sample's moment.
pub spec fn retraces(target: Target, picture: [Vector], limit: Stray) -> Bool {
  picture.size == chain.picture_steps + 1 and every index in 0..sample_count {
    stray_at(target, index, picture[index * chain.picture_steps / sample_count]) <= limit
  }
}

fn stray_at(target: Target, index: fourier.SampleIndex, brush: Vector) -> Stray {
  stray(brush.distance_to(target.samples[index]), target.span)
}

pub type Fit {
  pub readonly target: Target,
  pub readonly wheels: List<Wheel>,
  pub readonly strays: List<Stray>,
}
  // The hub and the wheels are the transform's, and no wheel is lost, repeated or changed.
  claim identical(@target.hub, fourier.hub(@target.samples))
  claim is_permutation(@wheels, fourier.wheels(@target.samples))
  claim fourier.has_each_speed_once(@wheels, 1 - sample_count / 2, sample_count / 2)
  // The largest wheel comes first.
  claim every later in 0..@wheels.size {
    every earlier in 0..later { @wheels[earlier].radius >= @wheels[later].radius }
  }
  // strays[count] is the furthest that the brush strays with that many wheels.
  claim @strays.size == @wheels.size + 1
  claim every count, worst in @strays { is_worst_stray(@target, @wheels[..count], worst) }
  // No stop of the slider is met without a wheel.
  claim @strays[0] > tolerance.loosest

spec fn is_worst_stray(target: Target, wheels: [Wheel], worst: Stray) -> Bool {
  every limit: Stray { meets(target, wheels, limit) == (worst <= limit) }
}

pub fn Fit.new(drawn: Doodle) -> Fit {
  claim identical(result.target.samples, drawn.samples())
  claim identical(result.target.span, doodle.span(drawn.corners))

  samples = drawn.samples()
  target = Target { samples, span: doodle.span(drawn.corners), hub: fourier.hub(samples) }
  var wheels = fourier.wheels(samples)
  wheels.sort_with((a, b) => a.radius > b.radius)
  Fit { target, wheels, strays: measure(target, wheels) }
}

// Adds the wheels one at a time, and keeps the brush's place at each sample from one to the next.
fn measure(target: Target, wheels: [Wheel]) -> List<Stray> {
  claim result.size == wheels.size + 1
  claim every count, worst in result { is_worst_stray(target, wheels[..count], worst) }

  var brushes: Samples = List.filled(sample_count, target.hub)
  var strays: List<Stray> = [worst_stray(target, brushes)]
  for done, wheel in wheels {
    invariant every index in 0..sample_count {
      identical(brushes[index], chain.end_of_chain(target.hub, wheels[..done], sample_tick(index)))
    }

    invariant strays.size == done + 1
    invariant every count, worst in strays { is_worst_stray(target, wheels[..count], worst) }

    brushes = List.filled_by(sample_count, index => brushes[index] + wheel.arm(sample_tick(index)))
    strays.push(worst_stray(target, brushes))
  }

  strays
}

fn worst_stray(target: Target, brushes: Samples) -> Stray {
  claim every index in 0..sample_count { stray_at(target, index, brushes[index]) <= result }
  claim any index in 0..sample_count { stray_at(target, index, brushes[index]) == result }

  strays = List.filled_by(sample_count, index => stray_at(target, index, brushes[index]))
  strays.max() else panic("there are always samples")
}

// The first count that meets the tolerance, or all of the wheels if none does. One more wheel can
// make the worst stray worse, so a binary search wouldn't find it.
pub fn Fit.count_for(self, limit: Stray) -> Size {
  claim @is_first_to_meet(result, limit)

  @strays.find_where(worst => worst <= limit) else @wheels.size
}

pub spec fn Fit.is_first_to_meet(self, count: Size, limit: Stray) -> Bool {
  count <= @wheels.size
    and (meets(@target, @wheels[..count], limit) or count == @wheels.size)
    and every fewer in 0..count { not meets(@target, @wheels[..fewer], limit) }
}
