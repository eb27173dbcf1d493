import ./doodle { Doodle }
import ./fit { Fit }
import ./presets { Preset }
import ./shapes { square }
import ./wheel { Tick }

fn loss_from(drawn: Doodle, index: Size, tick: Tick = 0) -> Loss {
  var rig = Machine(Fit(drawn), 500)
  rig.toggle(index, tick)
  Loss(rig)
}

test "a square's second wheel makes its four corners, whichever way round it's drawn" {
  backward = Doodle.of(square().corners.reversed()) else panic("it's as large as the square")
  found = loss_from(each(square(), backward), 1).bulges
  expect found.size == 4
  for corner in square().corners {
    expect found.count(bulge => bulge[bulge.size / 2].distance_to(corner) < 25.0) == 1
  }
}

test "a star's second wheel makes its five points" {
  expect loss_from(Preset.star.doodle(), 1).bulges.size == 5
}

test "the first wheel swells the picture all round" {
  expect loss_from(square(), 0).is_all_round()
  expect not loss_from(square(), 1).is_all_round()
}

test "a wheel's bulges don't depend on when it was jammed" {
  expect loss_from(square(), 2, tick: 123_456) == loss_from(square(), 2)
}
