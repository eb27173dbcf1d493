// A doodle as it's written after the # of an address. That's a preset's name, or else a checksum, a
// dot, and base64 of two bytes for each coordinate.
//
// A tinkered doodle has a checksum of the rest, the tolerance, the changes and its plain link, with
// dots between them. The plain link goes last, so that no cut leaves just that.
import codec
import crc
import ./change { Change, Changes, Degrees, Points, Speed }
import ./doodle { Doodle }
import ./fit { Fit }
import ./machine { Machine }
import ./presets { Preset }
import ./stroke { most_points }
import ./tolerance { Stray, loosest, tightest }
import ./vector { Vector }

pub fn encode(drawn: Doodle) -> Text {
  if Preset.all.first_where(it => it.doodle() == drawn) is some(preset) { return preset.name }

  var bytes = List<u8>()
  for corner in drawn.corners {
    for coordinate in [corner.x, corner.y] {
      bytes.put_be16(u16(coordinate.to_int() else panic("a corner is a whole point of the wall")))
    }
  }

  // The checksum goes first, so that a link that's cut short still has it.
  body = codec.base64_url(bytes)
  "{checksum(body)}.{body}"
}

fn checksum(body: Str) -> Text { crc.crc32(0, body).hex(8) }

// Links that were shared before there were checksums have none, and still open.
fn checked_body(text: Str) -> Str? {
  (sum, some(body)) = text.cut('.') else return text
  if sum == checksum(body) { body } else { none }
}

pub type Refusal = unreadable | too_long

pub fn decode(text: Str) -> Doodle fails Refusal {
  if text.is_empty() { return Preset.cat.doodle() }
  if Preset.from_name(text) is some(preset) { return preset.doodle() }

  corners = corners_in(text) else fail Refusal.unreadable
  if doodle.is_too_small(corners) { fail Refusal.unreadable }
  Doodle.of(corners) else fail Refusal.too_long
}

fn corners_in(text: Str) -> List<Vector>? {
  bytes = try codec.from_base64(try checked_body(text))
  if bytes.size > 4 * most_points { return none }
  var corners = List<Vector>()
  for at in 0..bytes.size by 4 {
    corners.push(Vector(F64(try bytes.be16(at)), F64(try bytes.be16(at + 2))))
  }

  corners
}

pub data Tinkering { tolerance: Stray, changes: Changes }

// All that an address holds. It has no tinkering unless a wheel is changed.
pub data Shared { drawn: Doodle, tinkering: Tinkering? }

pub fn Shared.of(drawn: Doodle, rig: Machine) -> Shared {
  claim (result.tinkering is none) == rig.is_as_built()

  if rig.is_as_built() { return Shared { drawn, tinkering: none } }
  Shared { drawn, tinkering: Tinkering { tolerance: rig.tolerance, changes: rig.changes } }
}

// A plain link opens at the present tolerance, brought within the slider's ends.
pub fn Shared.machine(self, slider: Stray) -> Machine {
  claim result.is_free()
  claim if @tinkering is none {
    result.is_as_built() and result.tolerance == max(tightest, min(slider, loosest))
  }

  var rig = Machine(Fit(@drawn), @tinkering?.tolerance else tolerance.within_ends(slider))
  if @tinkering is some(tinkering) { rig.set_changes(tinkering.changes) }
  rig
}

// What a tinkered link holds is enough to get the very same machine and picture, with no jams. This
// is for the prover, and the page never runs it.
pub fn opening_restores(drawn: Doodle, rig: Machine, slider: Stray) -> ProofOnly<Bool> {
  proved require identical(rig.fit, Fit(drawn)) and not rig.is_as_built()

  claim result

  var freed = copy rig
  freed.free_all()
  opened = Shared.of(drawn, rig).machine(slider)
  (earlier, later) = (freed.picture(), opened.picture())
  is_taken = fit.mounts_a_wheel(drawn, rig.tolerance)
  proof_only(is_taken and identical(opened, freed) and identical(later, earlier))
}

pub fn Shared.encode(self) -> Text {
  tinkering = @tinkering else return encode(@drawn)
  body = "{tinkering.tolerance}.{changes_text(tinkering.changes)}.{encode(@drawn)}"
  "{checksum(body)}.{body}"
}

pub fn Shared.decode(text: Str) -> Shared fails Refusal {
  body = checked_body(text) else fail Refusal.unreadable
  (limit, some(rest)) = body.cut('.') else return Shared { drawn: decode(text), tinkering: none }
  (changes, some(plain)) = rest.cut('.') else fail Refusal.unreadable
  tinkering = Tinkering {
    tolerance: tolerance_in(limit) else fail Refusal.unreadable,
    changes: changes_in(changes) else fail Refusal.unreadable,
  }

  drawn = decode(plain)
  if not fit.mounts_a_wheel(drawn, tinkering.tolerance) { fail Refusal.unreadable }
  Shared { drawn, tinkering }
}

fn tolerance_in(text: Str) -> Stray? {
  number = try text.to_int()
  if "{number}" == text { Stray.of(number) } else { none }
}

// Each changed wheel has its number, size, turns, an r if it's reversed, and start. What isn't set
// is left blank, as in "2-100---_5--3-r-45".
fn changes_text(changes: Changes) -> Text {
  var entries = List<Text>()
  for index, made in changes {
    if made.is_empty() { continue }
    way = if made.is_reversed { "r" } else { "" }
    entries.push("{index + 1}-{field(made.size)}-{field(made.turns)}-{way}-{field(made.start)}")
  }

  entries.join("_")
}

fn field(setting: Int?) -> Text { setting.map(number => "{number}") else "" }

fn changes_in(text: Str) -> Changes? {
  var changes = change.no_changes()
  for entry in text.split('_') {
    [place, size, turns, way, start] = entry.split('-').list() else return none
    number = try place.to_int()
    if number < 1 or number > changes.size { return none }
    changes[number - 1] = Change {
      size: if size.is_empty() { none } else { try Points.of(try size.to_int()) },
      turns: if turns.is_empty() { none } else { try Speed.of(try turns.to_int()) },
      is_reversed: way == "r",
      start: if start.is_empty() { none } else { try Degrees.of(try start.to_int()) },
    }
  }

  // This refuses whatever the page wouldn't have written, such as a wheel that's named twice.
  if changes_text(changes) == text { changes } else { none }
}
