// A doodle as it's written after the # of an address. That's a preset's name, or else base64 of two
// bytes for each coordinate.
import codec
import ./doodle { Doodle }
import ./presets { Preset }
import ./stroke { most_points }
import ./vector { Vector }

pub fn encode(drawn: Doodle) -> Text {
  if Preset.all.first_where(it => it.doodle() == drawn) is some(preset) { return preset.name }

  var bytes = List<u8>()
  for corner in drawn.corners {
    for coordinate in [corner.x, corner.y] {
      bytes.put_be16(u16(coordinate.to_int() else panic("a corner is a whole point of the wall")))
    }
  }

  codec.base64_url(bytes)
}

pub fn decode(text: Str) -> Doodle? {
  if text.is_empty() { return Preset.cat.doodle() }
  if Preset.from_name(text) is some(preset) { return preset.doodle() }

  bytes = try codec.from_base64(text)
  if bytes.size > 4 * most_points { return none }
  var corners = List<Vector>()
  for at in 0..bytes.size by 4 {
    corners.push(Vector(F64(try bytes.be16(at)), F64(try bytes.be16(at + 2))))
  }

  Doodle.of(corners)
}
