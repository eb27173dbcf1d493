import ./presets { Preset }
import ./shapes { polygon, repeated, scribble, square, worst_miss }

test "a square's wheels come largest first" {
  expect Fit(square()).wheels[..5].map(it => Int(it.turns)) == [1, -3, 5, -7, 9]
}

test "a faster wheel comes first if it's larger" {
  twice_round = polygon([(100, 100), (500, 100), (300, 500), (120, 110), (480, 110), (300, 470)])
  expect Fit(twice_round).wheels[0].turns == 2
}

// A corner is 282.84 from the middle, and the first wheels reach 229.27, 25.48 and 9.17 of that.
test "a square's strays are what's left of the way to its corners" {
  expect Fit(square()).strays[..4] == [7072, 1340, 703, 474]
}

test "a stray that equals the tolerance meets it" {
  fitted = Fit(square())
  expect [1340, 1339, 703, 702].map(limit => Int(fitted.count_for(limit))) == [1, 2, 2, 3]
}

test "the count stops at the first that meets the tolerance, though the next one misses it" {
  fitted = Fit(polygon([(100, 100), (500, 100), (500, 200), (200, 200), (200, 500), (100, 500)]))
  dip = fitted.strays.find_where(worst => worst < fitted.strays[fitted.count_for(worst) + 1])
    else panic("each wheel improves this doodle")
  expect dip < 20 and fitted.count_for(fitted.strays[dip]) == dip
}

test "a stray is the picture's worst along the whole line" (
  corners: List<(u8, u8)>,
  count: fourier.SampleIndex,
) {
  drawn = scribble(corners) else return
  fitted = Fit(drawn)
  miss = worst_miss(drawn.corners, chain.picture(fitted.target.hub, fitted.wheels[..count]))
  exact = miss / doodle.span(drawn.corners) * 10_000.0
  expect exact - 1e-6 <= F64(fitted.strays[count]) <= exact + 1.0 + 1e-6
}

test "each preset meets every stop of the slider" {
  fitted = Fit(each(Preset.all).doodle())
  for limit in tolerance.stops { expect fitted.strays[fitted.count_for(limit)] <= limit }
}

// A stop may be missed only if it's finer than the gap between two samples, and only between them.
fn expect_every_stop_met(drawn: Doodle) {
  fitted = Fit(drawn)
  span = doodle.span(drawn.corners)
  gap = doodle.distances_along(drawn.corners + [drawn.corners[0]])[drawn.corners.size] / 512.0
  for limit in tolerance.stops {
    count = fitted.count_for(limit)
    expect count >= 1
    expect fitted.strays[count] <= limit or (count == 511 and limit < stray(gap, span))
  }

  finest = chain.picture(fitted.target.hub, fitted.wheels)
  for index, sample in drawn.samples() { expect finest[2 * index].distance_to(sample) < 1e-6 }
}

test "every stop of the slider is met, as far as the samples allow" (corners: List<(u8, u8)>) {
  expect_every_stop_met(scribble(corners) else return)
}

// Generated lists are never long or regular enough to fall in step with the samples.
test "a line that goes round hundreds of times meets the stops at its samples, or is refused" (
  a: (u8, u8),
  b: (u8, u8),
  c: (u8, u8),
) {
  once = scribble([a, b, c]) else return
  expect_every_stop_met(Doodle.of(repeated(once.corners, each(128, 256, 511, 512))) else return)
}
