// A doodle is one closed line on the wall, which is a square.
import ./chain { picture_steps }
import ./fourier
import ./tolerance { loosest, stray }
import ./vector { Vector }

pub const wall_size = 640.0

// Anything smaller is more likely a slip of the hand than a picture.
pub const smallest_span = 40.0

// The wheels are fitted to this many evenly spaced points of a doodle.
pub const sample_count = 512

pub type Samples = List<Vector> where it.size == sample_count

// Where each of a picture's strokes would start, if it followed the doodle exactly.
pub type Course = List<Vector> where it.size == picture_steps

// The paint should pass a corner this share of the way along the stroke that starts at `step`.
pub data Corner { point: Vector, step: chain.Step, share: F64 }

// The line runs straight from corner to corner, and from the last back to the first.
pub type Doodle { pub readonly corners: List<Vector> }
  claim needs_a_wheel(samples_of(@corners), span(@corners))

// Corners are moved to the nearest whole point of the wall. Returns none if the line is too small,
// or so long that its samples miss its shape. The wheels only know the samples, so they'd paint
// something else.
pub fn Doodle.of(points: [Vector]) -> Doodle? {
  if is_too_small(points) { return none }
  corners = points.map(onto_wall)
  samples = samples_of(corners)
  if not needs_a_wheel(samples, span(corners)) or not covers(samples, corners) { return none }
  Doodle { corners }
}

pub fn is_too_small(points: [Vector]) -> Bool { span(points.map(onto_wall)) < smallest_span }

fn onto_wall(point: Vector) -> Vector {
  Vector(point.x.round().clamp(0.0, wall_size), point.y.round().clamp(0.0, wall_size))
}

// Any line gets half its span away from its hub. So if a brush that stood there would meet the
// loosest tolerance, the samples have missed the line's ends.
fn needs_a_wheel(samples: Samples, size: F64) -> Bool {
  hub = fourier.hub(samples)
  samples.any(sample => stray(hub.distance_to(sample), size) > loosest)
}

// Whether each corner, and the middle of each side, has a sample within a quarter of the span.
fn covers(samples: Samples, corners: [Vector]) -> Bool {
  reach = span(corners) / 4.0
  line = corners + [corners[0]]

  // No point is more than half a spacing from a sample, so only a very long line needs the search.
  spacing = distances_along(line)[corners.size] / F64(sample_count)
  if spacing / 2.0 <= reach { return true }

  middles = List.filled_by(corners.size, index => (line[index] + line[index + 1]) / 2.0)
  (corners + middles).all(point => samples.any(sample => sample.distance_to(point) <= reach))
}

// The longer side of the box around these points.
pub fn span(points: [Vector]) -> F64 {
  max(spread(points.map(point => point.x)), spread(points.map(point => point.y)))
}

fn spread(values: [F64]) -> F64 {
  (some(low), some(high)) = (values.min(), values.max()) else return 0.0
  high - low
}

pub fn Doodle.samples(self) -> Samples { samples_of(@corners) }
pub fn Doodle.course(self) -> Course { course_of(@corners) }

pub fn Doodle.timed_corners(self) -> List<Corner> {
  claim result.size == @corners.size
  claim every index, corner in result { identical(corner.point, @corners[index]) }

  distances = distances_along(@corners + [@corners[0]])
  List.filled_by(@corners.size, index => {
    steps = distances[index] / distances[@corners.size] * F64(picture_steps)

    // A line that's drawn right back to its start has a corner at the end of the last stroke.
    step = steps.floor().to_int_clamped(0, picture_steps - 1)
    Corner { point: @corners[index], step, share: steps - F64(step) }
  })
}

fn samples_of(corners: [Vector]) -> Samples {
  course = course_of(corners)
  List.filled_by(sample_count, index => course[index * (picture_steps / sample_count)])
}

// The points are spaced by distance, so it doesn't matter how fast the hand moved.
fn course_of(corners: [Vector]) -> Course {
  line = corners + [corners[0]]
  distances = distances_along(line)
  spacing = distances[distances.size - 1] / F64(picture_steps)

  List.filled_by(picture_steps, index => {
    wanted = spacing * F64(index)
    next = distances.partition_point(distance => distance <= wanted)
    share = (wanted - distances[next - 1]) / (distances[next] - distances[next - 1])
    line[next - 1] + (line[next] - line[next - 1]) * share
  })
}

// How far along the line each of its points is.
pub fn distances_along(line: [Vector]) -> List<F64> {
  var distances = List<F64>(), total = 0.0
  for index, point in line {
    if index > 0 { total += line[index - 1].distance_to(point) }
    distances.push(total)
  }

  distances
}
