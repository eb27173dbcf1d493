// A doodle as it's written after the # of an address. That's a preset's name, or else a checksum, a
// dot, and base64 of two bytes for each coordinate.
import codec
import crc
import ./doodle { Doodle }
import ./presets { Preset }
import ./stroke { most_points }
import ./vector { Vector }

pub fn encode(drawn: Doodle) -> Text {
  if Preset.all.first_where(it => it.doodle() == drawn) is some(preset) { return preset.name }

  var bytes = List<u8>()
  for corner in drawn.corners {
    for coordinate in [corner.x, corner.y] {
      bytes.put_be16(u16(coordinate.to_int() else panic("a corner is a whole point of the wall")))
    }
  }

  // The checksum goes first, so that a link that's cut short still has it.
  body = codec.base64_url(bytes)
  "{checksum(body)}.{body}"
}

fn checksum(body: Str) -> Text { crc.crc32(0, body).hex(8) }

// Links that were shared before there were checksums have none, and still open.
fn checked_body(text: Str) -> Str? {
  (sum, some(body)) = text.cut('.') else return text
  if sum == checksum(body) { body } else { none }
}

pub type Refusal = unreadable | too_long

pub fn decode(text: Str) -> Doodle fails Refusal {
  if text.is_empty() { return Preset.cat.doodle() }
  if Preset.from_name(text) is some(preset) { return preset.doodle() }

  corners = corners_in(text) else fail Refusal.unreadable
  if doodle.is_too_small(corners) { fail Refusal.unreadable }
  Doodle.of(corners) else fail Refusal.too_long
}

fn corners_in(text: Str) -> List<Vector>? {
  bytes = try codec.from_base64(try checked_body(text))
  if bytes.size > 4 * most_points { return none }
  var corners = List<Vector>()
  for at in 0..bytes.size by 4 {
    corners.push(Vector(F64(try bytes.be16(at)), F64(try bytes.be16(at + 2))))
  }

  corners
}
