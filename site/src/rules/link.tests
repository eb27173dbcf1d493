import ./fit { Fit }
import ./shapes { scribble, shuttle_link, square, with_checksum }

test "a doodle reads back from its link" (corners: List<(u8, u8)>) {
  drawn = scribble(corners) else return
  expect decode_doodle(encode_doodle(drawn)) == drawn
}

test "a preset's link is its name" {
  for preset in Preset.all {
    expect encode_doodle(preset.doodle()) == preset.name
      and decode_doodle(preset.name) == preset.doodle()
  }
}

test "a link that's garbled, cut short, a dot or longer than any stroke is refused" {
  expect decode_doodle("AAAAAABkAGQ").corners == [Vector(0.0, 0.0), Vector(100.0, 100.0)]
  expect decode_doodle(each("dog!", "AAAAAABk", "AAAAAAAAAAA")) fails :unreadable
  expect decode_doodle("AAAAAABkAGQAAAAA".repeat(700)) fails :unreadable
}

test "a link whose samples would all fall on one point is refused" {
  expect decode_doodle(shuttle_link(512)) fails :too_long
}

test "a link can hold the longest stroke, and no more" {
  expect decode_doodle(shuttle_link(1000)).corners.size == 2000
  expect decode_doodle(shuttle_link(1001)) fails :unreadable
}

test "a square's link that has lost its end isn't read as a triangle" {
  whole = encode_doodle(square())
  expect decode_doodle(whole[..whole.size - 6]) fails :unreadable
}

test "a link that's cut or changed anywhere never reads as another doodle" (
  corners: List<(u8, u8)>,
) {
  drawn = scribble(corners) else return
  whole = encode_doodle(drawn)
  for at in 0..whole.size {
    (before, after) = (whole[..at], whole[at + 1..])
    damaged: List<Text> = [whole[..at + 1], before + after, "{before}B{after}"]
    for text in damaged {
      found = decode_doodle(text) catch :unreadable { continue }
      expect found == drawn
    }
  }
}

test "links that have been shared go on opening, with or without a checksum" {
  expect decode_doodle(each("067576bb.AGQAZAH0AJYA-gHC", "AGQAZAH0AJYA-gHC")).corners
    == [Vector(100.0, 100.0), Vector(500.0, 150.0), Vector(250.0, 450.0)]
}

fn tinkered(drawn: Doodle, limit: Stray, made: [(u16, Change)]) -> Shared? {
  var changes = change.no_changes()
  for (index, one) in made { changes[index % 511] = one }
  if changes == change.no_changes() { return none }
  Shared { drawn, tinkering: Tinkering { tolerance: limit, changes } }
}

test "a tinkered doodle reads back from its link" (
  corners: List<(u8, u8)>,
  number: u16,
  made: List<(u16, Change)>,
) {
  drawn = scribble(corners) else Preset.star.doodle()
  limit = Int(number) % Fit(drawn).strays[0]
  held = tinkered(drawn, limit, made) else Shared { drawn, tinkering: none }
  expect decode_shared(encode_shared(held)) == held
}

test "tinkered links that have been shared go on opening" {
  made: List<(u16, Change)> = [
    (0, Change { size: 300, start: 0 }),
    (510, Change { size: 1, turns: 30, is_reversed: true, start: 359 }),
  ]
  expect tinkered(Preset.square.doodle(), 30, made)
    == decode_shared(with_checksum("30.1-300---0_511-1-30-r-359.square"))
}

test "a tinkered link that's cut or changed anywhere is refused" {
  made: List<(u16, Change)> = [
    (1, Change { size: 100 }),
    (11, Change { turns: 12, is_reversed: true, start: 45 }),
  ]
  held = tinkered(each(Preset.square.doodle(), square()), 500, made) else panic("it has changes")
  whole = encode_shared(held)
  for at in 0..whole.size {
    (before, after) = (whole[..at], whole[at + 1..])
    damaged: List<Text> = [whole[..at + 1], before + after, "{before}1{after}", "{before}.{after}"]
    for text in damaged {
      if text != whole { expect decode_shared(text) fails :unreadable }
    }
  }
}

test "changes that are out of range or malformed are refused, though the checksum is right" {
  changes = each(
    "2-0---",
    "2-301---",
    "2--0--",
    "2--31--",
    "2----360",
    "0-9---",
    "512-9---",
    "2-9---_2-8---",
    "2-9---_3-301---",
    "2-9--x-",
    "2-9--",
    "2-big---",
    "2----",
    "",
  )
  expect decode_shared(with_checksum("500.{changes}.square")) fails :unreadable
}

// With no wheels, the square strays by 70.72%.
test "a tolerance that's malformed, or would mount no wheel, is refused" {
  limit = each("7072", "9000", "99999999999999999999", "-500", "+500", "0500", "5e2", "")
  expect decode_shared(with_checksum("{limit}.2-9---.square")) fails :unreadable
}

test "a link's tolerance needn't be a stop, or within the slider's ends" {
  (limit, count) = each((0, 511), (29, 45), (501, 3), (7071, 1))
  rig = decode_shared(with_checksum("{limit}.2-9---.square")).machine(200)
  expect rig.tolerance == limit and rig.count() == count
}

test "a preset's name is a plain link, but not if it has a checksum" {
  expect decode_shared("star") == Shared { drawn: Preset.star.doodle(), tinkering: none }
  expect decode_shared(with_checksum(each("star", "square", ""))) fails :unreadable
}

test "a tinkered link is called too long only if its changes can be read" {
  expect decode_shared(with_checksum("500.2-9---.{shuttle_link(512)}")) fails :too_long
  expect decode_shared(with_checksum("500.2-0---.{shuttle_link(512)}")) fails :unreadable
}
