// The line that a hand is drawing, which may yet turn out to be only a tap.
import ./vector { Vector }

// A finger wobbles as it taps, so it has to go this far to start a line.
const tap_reach = 14.0

const shortest_step = 3.0
pub const most_points = 2000

pub type Stroke { pub readonly points: List<Vector>, pub readonly is_tap: Bool }
  claim 1 <= @points.size <= most_points

pub fn Stroke.new(start: Vector) -> Stroke { Stroke { points: [start], is_tap: true } }

pub fn Stroke.start(self) -> Vector { @points[0] }
pub fn Stroke.end(self) -> Vector { @points[@points.size - 1] }

pub fn Stroke.move_to(edit self, point: Vector) {
  if point.distance_to(@end()) < shortest_step { return }
  if point.distance_to(@start()) > tap_reach { @is_tap = false }

  // A very long line loses the point that it will miss least, so that the hand never has to stop.
  if @points.size == most_points { @points.remove(straightest(@points)) }
  @points.push(point)
}

// Which point, other than the two ends, takes the line least out of its way.
fn straightest(points: [Vector]) -> Size {
  inner: List<Size> = List.filled_by(points.size - 2, index => index + 1)
  inner.min_by(at => detour(points[at - 1], points[at], points[at + 1]))
    else panic("a full line has more than its ends")
}

fn detour(from: Vector, via: Vector, to: Vector) -> F64 {
  from.distance_to(via) + via.distance_to(to) - from.distance_to(to)
}
