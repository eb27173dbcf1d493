import ./shapes { scribble, shuttle_link, square }

test "a doodle reads back from its link" (corners: List<(u8, u8)>) {
  drawn = scribble(corners) else return
  expect decode(encode(drawn)) == drawn
}

test "a preset's link is its name" {
  for preset in Preset.all {
    expect encode(preset.doodle()) == preset.name and decode(preset.name) == preset.doodle()
  }
}

test "a link that's garbled, cut short, a dot or longer than any stroke is refused" {
  expect decode("AAAAAABkAGQ").corners == [Vector(0.0, 0.0), Vector(100.0, 100.0)]
  expect decode(each("dog!", "AAAAAABk", "AAAAAAAAAAA")) fails :unreadable
  expect decode("AAAAAABkAGQAAAAA".repeat(700)) fails :unreadable
}

test "a link whose samples would all fall on one point is refused" {
  expect decode(shuttle_link(512)) fails :too_long
}

test "a link can hold the longest stroke, and no more" {
  expect decode(shuttle_link(1000)).corners.size == 2000
  expect decode(shuttle_link(1001)) fails :unreadable
}

test "a square's link that has lost its end isn't read as a triangle" {
  whole = encode(square())
  expect decode(whole[..whole.size - 6]) fails :unreadable
}

test "a link that's cut or changed anywhere never reads as another doodle" (
  corners: List<(u8, u8)>,
) {
  drawn = scribble(corners) else return
  whole = encode(drawn)
  for at in 0..whole.size {
    (before, after) = (whole[..at], whole[at + 1..])
    damaged: List<Text> = [whole[..at + 1], before + after, "{before}B{after}"]
    for text in damaged {
      found = decode(text) catch :unreadable { continue }
      expect found == drawn
    }
  }
}

test "links that have been shared go on opening, with or without a checksum" {
  expect decode(each("067576bb.AGQAZAH0AJYA-gHC", "AGQAZAH0AJYA-gHC")).corners
    == [Vector(100.0, 100.0), Vector(500.0, 150.0), Vector(250.0, 450.0)]
}
