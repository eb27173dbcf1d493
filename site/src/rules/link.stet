// The text that follows the # of an address.
//
// A plain link holds only a doodle. It's a preset's name, or else a checksum, a dot, and base64 of
// two bytes for each coordinate.
//
// A tinkered link has a checksum of the rest, the tolerance, the changes and the doodle's plain
// link, with dots between them. The plain link goes last, so that no cut leaves just that.
import codec
import crc
import ./change { Change, Changes, Degrees, Points, Speed }
import ./doodle { Doodle }
import ./fit
import ./presets { Preset }
import ./shared { Shared, Tinkering }
import ./stroke { most_points }
import ./tolerance { Stray }
import ./vector { Vector }

pub type Refusal = unreadable | too_long

// These two write and read either kind of link, as the address needs.
pub fn encode_shared(held: Shared) -> Text {
  plain = encode_doodle(held.drawn)
  tinkering = held.tinkering else return plain
  add_checksum("{tinkering.tolerance}.{changes_text(tinkering.changes)}.{plain}")
}

pub fn decode_shared(text: Str) -> Shared fails Refusal {
  // A plain link's only dot is the one after its checksum.
  is_plain = text.bytes.count(byte => byte == '.') <= 1
  if is_plain {
    return Shared { drawn: decode_doodle(text), tinkering: none }
  }

  body = checked_body(text) else fail Refusal.unreadable
  (tinkering, plain) = tinkering_in(body) else fail Refusal.unreadable
  drawn = decode_doodle(plain)
  if not fit.mounts_a_wheel(drawn, tinkering.tolerance) { fail Refusal.unreadable }
  Shared { drawn, tinkering }
}

// These two write and read plain links alone, as the gallery needs.
pub fn encode_doodle(drawn: Doodle) -> Text {
  if Preset.all.first_where(it => it.doodle() == drawn) is some(preset) { return preset.name }

  var bytes = List<u8>()
  for corner in drawn.corners {
    for coordinate in [corner.x, corner.y] {
      bytes.put_be16(u16(coordinate.to_int() else panic("a corner is a whole point of the wall")))
    }
  }

  add_checksum(codec.base64_url(bytes))
}

pub fn decode_doodle(text: Str) -> Doodle fails Refusal {
  if text.is_empty() { return Preset.cat.doodle() }
  if Preset.from_name(text) is some(preset) { return preset.doodle() }

  body = checked_body(text) else fail Refusal.unreadable
  corners = corners_in(body) else fail Refusal.unreadable
  if doodle.is_too_small(corners) { fail Refusal.unreadable }
  Doodle.of(corners) else fail Refusal.too_long
}

fn checksum(body: Str) -> Text { crc.crc32(0, body).hex(8) }

// The checksum goes first, so that a link that's cut short still has it.
fn add_checksum(body: Str) -> Text { "{checksum(body)}.{body}" }

// Links that were shared before there were checksums have none, and still open.
fn checked_body(text: Str) -> Str? {
  (sum, some(body)) = text.cut('.') else return text
  if sum == checksum(body) { body } else { none }
}

fn corners_in(body: Str) -> List<Vector>? {
  bytes = try codec.from_base64(body)
  if bytes.size > 4 * most_points { return none }
  var corners = List<Vector>()
  for at in 0..bytes.size by 4 {
    corners.push(Vector(F64(try bytes.be16(at)), F64(try bytes.be16(at + 2))))
  }

  corners
}

// Returns the plain link that follows the tinkering, too.
fn tinkering_in(body: Str) -> (Tinkering, Str)? {
  (limit, some(rest)) = body.cut('.') else return none
  (changes, some(plain)) = rest.cut('.') else return none
  (Tinkering { tolerance: try tolerance_in(limit), changes: try changes_in(changes) }, plain)
}

fn tolerance_in(text: Str) -> Stray? {
  number = try text.to_int()
  if "{number}" == text { Stray.of(number) } else { none }
}

// Each changed wheel has its number, size, turns, an r if it's reversed, and start. What isn't set
// is left blank, as in "2-100---_5--3-r-45".
fn changes_text(changes: Changes) -> Text {
  var entries = List<Text>()
  for index, made in changes {
    if made.is_empty() { continue }
    way = if made.is_reversed { "r" } else { "" }
    entries.push("{index + 1}-{field(made.size)}-{field(made.turns)}-{way}-{field(made.start)}")
  }

  entries.join("_")
}

fn field(setting: Int?) -> Text { setting.map(number => "{number}") else "" }

fn changes_in(text: Str) -> Changes? {
  var changes = change.no_changes()
  for entry in text.split('_') {
    [place, size, turns, way, start] = entry.split('-').list() else return none
    number = try place.to_int()
    if number < 1 or number > changes.size { return none }
    changes[number - 1] = Change {
      size: if size.is_empty() { none } else { try Points.of(try size.to_int()) },
      turns: if turns.is_empty() { none } else { try Speed.of(try turns.to_int()) },
      is_reversed: way == "r",
      start: if start.is_empty() { none } else { try Degrees.of(try start.to_int()) },
    }
  }

  // This refuses whatever the page wouldn't have written, such as a wheel that's named twice.
  if changes_text(changes) == text { changes } else { none }
}
