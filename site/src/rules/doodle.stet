// A doodle is one closed line on the wall, which is a square.
import ./vector { Vector }

pub const wall_size = 640.0

// Anything smaller is more likely a slip of the hand than a picture.
pub const smallest_span = 40.0

// The wheels are fitted to this many evenly spaced points of a doodle.
pub const sample_count = 512

pub type Samples = List<Vector> where it.size == sample_count

// The line runs straight from corner to corner, and from the last back to the first.
pub type Doodle { pub readonly corners: List<Vector> }

// Corners are moved to the nearest whole point of the wall. Returns none if the line is too small.
pub fn Doodle.of(points: [Vector]) -> Doodle? {
  corners = points.map(point => Vector(onto_wall(point.x), onto_wall(point.y)))
  if span(corners) >= smallest_span { Doodle { corners } } else { none }
}

fn onto_wall(coordinate: F64) -> F64 { coordinate.round().clamp(0.0, wall_size) }

// The longer side of the box around these points.
pub fn span(points: [Vector]) -> F64 {
  max(spread(points.map(point => point.x)), spread(points.map(point => point.y)))
}

fn spread(values: [F64]) -> F64 {
  (some(low), some(high)) = (values.min(), values.max()) else return 0.0
  high - low
}

// The samples are spaced by distance, so it doesn't matter how fast the hand moved.
pub fn Doodle.samples(self) -> Samples {
  line = @corners + [@corners[0]]
  distances = distances_along(line)
  spacing = distances[distances.size - 1] / F64(sample_count)

  List.filled_by(sample_count, index => {
    wanted = spacing * F64(index)
    next = distances.partition_point(distance => distance <= wanted)
    share = (wanted - distances[next - 1]) / (distances[next] - distances[next - 1])
    line[next - 1] + (line[next] - line[next - 1]) * share
  })
}

// How far along the line each of its points is.
pub fn distances_along(line: [Vector]) -> List<F64> {
  var distances = List<F64>(), total = 0.0
  for index, point in line {
    if index > 0 { total += line[index - 1].distance_to(point) }
    distances.push(total)
  }

  distances
}
