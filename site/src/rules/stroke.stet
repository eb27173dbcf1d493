// The line that a hand is drawing, which may yet turn out to be only a tap.
import ./vector { Vector }

// A finger wobbles as it taps, so it has to go this far to start a line.
const tap_reach = 14.0

const shortest_step = 3.0
pub const most_points = 2000

pub type Stroke { pub readonly points: List<Vector>, pub readonly is_tap: Bool }
  claim 1 <= @points.size <= most_points

pub fn Stroke.new(start: Vector) -> Stroke { Stroke { points: [start], is_tap: true } }

pub fn Stroke.start(self) -> Vector { @points[0] }
pub fn Stroke.end(self) -> Vector { @points[@points.size - 1] }

pub fn Stroke.move_to(edit self, point: Vector) {
  if point.distance_to(@end()) < shortest_step { return }
  if point.distance_to(@start()) > tap_reach { @is_tap = false }

  // A very long line loses every other point, so that the hand never has to stop.
  if @points.size == most_points {
    @points = List.filled_by(most_points / 2, index => @points[2 * index])
  }

  @points.push(point)
}
