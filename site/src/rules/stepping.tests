import ./fit { Fit }
import ./presets { Preset }
import ./shapes { bow_tie, scribble, zigzag }

// The counts that Fewer goes through until it's off, and then those that More does.
fn counts_down_and_up(take rig: Machine) -> (List<Int>, List<Int>) {
  var down: List<Int> = [rig.count()]
  while tolerance_for_fewer(rig) is some(limit) {
    rig.set_tolerance(limit)
    down.push(rig.count())
    expect limit == rig.fit.strays[rig.count()]
  }

  var up: List<Int> = [rig.count()]
  while tolerance_for_more(rig) is some(limit) {
    rig.set_tolerance(limit)
    up.push(rig.count())
    expect limit == rig.fit.strays[rig.count()]
  }

  (down, up)
}

test "the buttons reach all of the cat's first 33 counts, but for three that are no closer" {
  (down, up) = counts_down_and_up(Machine(Fit(Preset.cat.doodle()), 200))
  wanted = List.filled_by(33, index => Int(index) + 1).filter(count => not [17, 22, 26].has(count))
  expect down.reversed() == wanted and up[..30] == wanted and up.last() == 354
}

test "Fewer stops at two wheels if one does no better than none" {
  (down, _) = counts_down_and_up(Machine(Fit(bow_tie()), 4000))
  expect down == [3, 2]
}

test "if all 511 wheels miss the tolerance, Fewer goes to the first count that's as close" {
  rig = Machine(Fit(zigzag()), 200)
  expect tolerance_for_more(rig) is none
  (down, up) = counts_down_and_up(rig)
  expect down[..2] == [511, 472] and up.last() == 472
}

test "the buttons reach just the counts that their own strays would mount" (
  corners: List<(u8, u8)>,
) {
  fitted = Fit(scribble(corners) else return)
  wanted = List
    .filled_by(511, index => Int(index) + 1)
    .filter(count => fitted.count_for(fitted.strays[count]) == count)
  (down, up) = counts_down_and_up(Machine(fitted, 0))
  expect up == wanted and down[1..].reversed() == wanted.filter(count => count < 511)
}
