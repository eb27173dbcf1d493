// A doodle's wheels in order of size, and how well each number of them would draw it.
import ./chain { Step, picture_steps }
import ./doodle { Corner, Course, Doodle, Samples, sample_count }
import ./fourier
import ./tolerance { Stray, stray }
import ./vector { Vector }
import ./wheel { Wheel, lap }

// What the wheels are trying to draw. They're made from the samples, and judged by the course and
// the corners.
pub data Target { samples: Samples, course: Course, corners: List<Corner>, span: F64, hub: Vector }

fn Target.of(drawn: Doodle) -> Target {
  samples = drawn.samples()
  Target {
    samples,
    course: drawn.course(),
    corners: drawn.timed_corners(),
    span: doodle.span(drawn.corners),
    hub: fourier.hub(samples),
  }
}

// Whether a picture stays within `limit` of the doodle, at the start of each stroke and at each
// corner. Both lines run straight between those moments, so they're never further apart there.
pub spec fn retraces(target: Target, picture: [Vector], limit: Stray) -> Bool {
  picture.size == picture_steps + 1
    and every step in 0..picture_steps { stray_at_step(target, picture, step) <= limit }
    and every corner in target.corners { stray_at_corner(target, picture, corner) <= limit }
}

pub spec fn meets(target: Target, wheels: [Wheel], limit: Stray) -> Bool {
  retraces(target, chain.picture(target.hub, wheels), limit)
}

fn stray_at_step(target: Target, picture: [Vector], step: Step) -> Stray {
  stray(picture[step].distance_to(target.course[step]), target.span)
}

fn stray_at_corner(target: Target, picture: [Vector], corner: Corner) -> Stray {
  (from, to) = (picture[corner.step], picture[corner.step + 1])
  stray((from + (to - from) * corner.share).distance_to(corner.point), target.span)
}

pub type Fit {
  pub readonly target: Target,
  pub readonly wheels: List<Wheel>,
  pub readonly strays: List<Stray>,
}
  // The hub and the wheels are the transform's, and no wheel is lost, repeated or changed.
  claim identical(@target.hub, fourier.hub(@target.samples))
  claim is_permutation(@wheels, fourier.wheels(@target.samples))
  claim fourier.has_each_speed_once(@wheels, 1 - sample_count / 2, sample_count / 2)
  // The largest wheel comes first.
  claim every later in 0..@wheels.size {
    every earlier in 0..later { @wheels[earlier].radius >= @wheels[later].radius }
  }
  // strays[count] is the furthest that the picture strays with that many wheels.
  claim @strays.size == @wheels.size + 1
  claim every count, worst in @strays { is_worst_stray(@target, @wheels[..count], worst) }
  // No stop of the slider is met without a wheel.
  claim @strays[0] > tolerance.loosest

spec fn is_worst_stray(target: Target, wheels: [Wheel], worst: Stray) -> Bool {
  every limit: Stray { meets(target, wheels, limit) == (worst <= limit) }
}

pub fn Fit.new(drawn: Doodle) -> Fit {
  claim identical(result.target.samples, drawn.samples())
  claim identical(result.target.course, drawn.course())
  claim identical(result.target.corners, drawn.timed_corners())
  claim identical(result.target.span, doodle.span(drawn.corners))

  target = Target.of(drawn)
  proof hub_alone_misses(drawn, target)
  var wheels = fourier.wheels(target.samples)
  wheels.sort_with((a, b) => a.radius > b.radius)
  Fit { target, wheels, strays: measure(target, wheels) }
}

// Whether it takes a wheel to meet this tolerance. Asking a Fit would be far slower.
pub fn mounts_a_wheel(drawn: Doodle, limit: Stray) -> Bool {
  claim if Fit.new(drawn) returns fitted { result == (limit < fitted.strays[0]) }

  if limit <= tolerance.loosest { return true }
  target = Target.of(drawn)
  limit < worst_stray(target, chain.picture(target.hub, []))
}

// A doodle has a sample that's far from its hub, and each sample is a point of its course.
proof fn hub_alone_misses(drawn: Doodle, target: Target) {
  require identical(target.course, drawn.course())
  require identical(target.hub, fourier.hub(drawn.samples()))
  require identical(target.span, doodle.span(drawn.corners))

  claim not meets(target, [], tolerance.loosest)

  prove any index in 0..sample_count {
    stray_at_step(target, chain.picture(target.hub, []), 2 * index) > tolerance.loosest
  }
}

// Adds the wheels one at a time, and keeps the picture from one to the next.
fn measure(target: Target, wheels: [Wheel]) -> List<Stray> {
  claim result.size == wheels.size + 1
  claim every count, worst in result { is_worst_stray(target, wheels[..count], worst) }

  var picture = chain.picture(target.hub, [])
  var strays: List<Stray> = [worst_stray(target, picture)]
  for done, wheel in wheels {
    invariant identical(picture, chain.picture(target.hub, wheels[..done]))
    invariant strays.size == done + 1

    // Each count so far has its stray.
    invariant every count, worst in strays { is_worst_stray(target, wheels[..count], worst) }

    picture = List.filled_by(
      picture_steps + 1,
      step => picture[step] + wheel.arm(step * (lap / picture_steps)),
    )
    prove identical(picture, chain.picture(target.hub, wheels[..done + 1]))
    strays.push(worst_stray(target, picture))
  }

  strays
}

pub fn worst_stray(target: Target, picture: [Vector]) -> Stray {
  require picture.size == picture_steps + 1

  claim every limit: Stray { retraces(target, picture, limit) == (result <= limit) }

  strays = List.filled_by(picture_steps, step => stray_at_step(target, picture, step))
    + target.corners.map(corner => stray_at_corner(target, picture, corner))
  strays.max() else panic("a picture always has steps")
}

// The first count that meets the tolerance, or all of the wheels if none does. One more wheel can
// make the worst stray worse, so a binary search wouldn't find it.
pub fn Fit.count_for(self, limit: Stray) -> Size {
  claim @is_first_to_meet(result, limit)

  @strays.find_where(worst => worst <= limit) else @wheels.size
}

pub spec fn Fit.is_first_to_meet(self, count: Size, limit: Stray) -> Bool {
  count <= @wheels.size
    and (meets(@target, @wheels[..count], limit) or count == @wheels.size)
    and every fewer in 0..count { not meets(@target, @wheels[..fewer], limit) }
}

// Whether this count strays less than every smaller one. If it doesn't, a smaller one meets its
// stray first.
pub spec fn Fit.is_closest_yet(self, count: Size) -> Bool {
  every fewer in 0..count { @strays[count] < @strays[fewer] }
}
