// Doodles that several files' tests share.
import codec
import crc
import ./doodle { Doodle }
import ./vector { Vector }

// Generated corners are spread over the wall, and a little past its edges.
pub fn scribble(corners: [(u8, u8)]) -> Doodle? {
  Doodle.of(corners.map(((x, y)) => Vector(spread_out(x), spread_out(y))))
}

fn spread_out(n: u8) -> F64 { F64(Int(n) * 263 % 700 - 30) }

pub fn points(corners: [(Int, Int)]) -> List<Vector> {
  corners.map(((x, y)) => Vector(F64(x), F64(y)))
}

pub fn polygon(corners: [(Int, Int)]) -> Doodle {
  Doodle.of(points(corners)) else panic("the polygon is too small or too long")
}

pub fn repeated(corners: [Vector], times: Size) -> List<Vector> {
  List.filled_by(corners.size * times, index => corners[index % corners.size])
}

// Its sides are 400 long, its middle is at (300, 320), and it's drawn clockwise.
pub fn square() -> Doodle { polygon([(100, 120), (500, 120), (500, 520), (100, 520)]) }

// It strays by 70.72% with no wheels, 72.36% with one and 50.39% with two.
pub fn bow_tie() -> Doodle { polygon([(100, 100), (500, 500), (500, 100), (100, 500)]) }

// No number of wheels brings it within 3.3%.
pub fn zigzag() -> Doodle {
  polygon(List.filled_by(50, n => (70 + 10 * n, 70 + n % 2 * 500)))
}

// Where you'd be after walking this share of the way round a loop. It's a model of the sampling, so
// it shares no code with that.
pub fn walk_round(corners: [Vector], share: F64) -> Vector {
  sides = List.filled_by(corners.size, at => corners[(at + 1) % corners.size] - corners[at])
  var left = share * sides.sum(side => side.x.hypot(side.y))
  for at, side in sides {
    length = side.x.hypot(side.y)
    if left < length { return corners[at] + side * (left / length) }
    left -= length
  }

  corners[0]
}

// The furthest that a picture gets from a steady walk round the loop. It looks as each corner is
// passed, and three times along each of the picture's strokes.
pub fn worst_miss(corners: [Vector], picture: [Vector]) -> F64 {
  strokes = picture.size - 1
  lengths =
    List.filled_by(corners.size, at => corners[at].distance_to(corners[(at + 1) % corners.size]))
  shares = List.filled_by(corners.size, at => lengths[..at].sum() / lengths.sum())
    + List.filled_by(3 * strokes, index => F64(index) / F64(3 * strokes))

  var worst = 0.0
  for share in shares {
    along = share * F64(strokes)
    at = along.floor().to_int_clamped(0, strokes - 1)
    paint = picture[at] + (picture[at + 1] - picture[at]) * (along - F64(at))
    worst = max(worst, paint.distance_to(walk_round(corners, share)))
  }

  worst
}

// How far a point is from the nearest part of a line that runs straight between these points.
pub fn distance_to_line(point: Vector, line: [Vector]) -> F64 {
  var nearest = point.distance_to(line[0])
  for index in 1..line.size {
    (side, offset) = (line[index] - line[index - 1], point - line[index - 1])
    if side.length() == 0.0 { continue }
    share = (offset.x * side.x + offset.y * side.y) / (side.x * side.x + side.y * side.y)
    nearest = min(nearest, offset.distance_to(side * share.clamp(0.0, 1.0)))
  }

  nearest
}

// This runs from (100, 300) to (500, 300) and back.
pub fn shuttle_link(times: Size) -> Text { bare_link([(100, 300), (500, 300)], times) }

// A link to a line that goes round these corners so many times. It has no checksum.
pub fn bare_link(corners: [(Int, Int)], times: Size) -> Text {
  var bytes = List<u8>()
  for _ in 0..times {
    for (x, y) in corners {
      bytes.put_be16(u16(x))
      bytes.put_be16(u16(y))
    }
  }

  codec.base64_url(bytes)
}

pub fn with_checksum(body: Str) -> Text { "{crc.crc32(0, body).hex(8)}.{body}" }
