// Someone's own doodles, newest first.
import ./doodle { Doodle }
import ./presets

const most_doodles = 6

pub type Album { pub readonly doodles: List<Doodle> }
  claim @doodles.size <= 6
  claim every drawn in @doodles { not presets.is_preset(drawn) }
  claim every older in 0..@doodles.size {
    every newer in 0..older { @doodles[older] != @doodles[newer] }
  }

pub fn Album.new() -> Album {
  claim result.doodles.is_empty()

  Album { doodles: [] }
}

// Returns false for a preset, or a doodle that's already here.
pub fn Album.add(edit self, drawn: Doodle) -> Bool {
  claim result == not (presets.is_preset(drawn) or old @doodles.has(drawn))
  claim if result { identical(@doodles[0], drawn) } else { identical(self, old self) }
  claim if result { @doodles.size == min(old @doodles.size + 1, 6) }

  // A newer doodle moves each of the others back one place, so it takes six to push one out.
  claim every place, earlier in old @doodles {
    if result and place < 5 { identical(@doodles[place + 1], earlier) }
  }

  if presets.is_preset(drawn) or @doodles.has(drawn) { return false }
  @doodles.insert(0, drawn)
  @doodles.truncate(most_doodles)
  true
}
