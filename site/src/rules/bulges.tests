import math { pi }
import ./doodle { Doodle }
import ./fit { Fit }
import ./presets { Preset }
import ./shapes { distance_to_line, square }
import ./wheel { Tick }

fn loss_from(drawn: Doodle, index: Size, tick: Tick = 0) -> Loss {
  var rig = Machine(Fit(drawn), 500)
  rig.toggle(index, tick)
  Loss(rig)
}

test "a square's second wheel makes its four corners, whichever way round it's drawn" {
  backward = Doodle.of(square().corners.reversed()) else panic("it's as large as the square")
  found = loss_from(each(square(), backward), 1).bulges
  expect found.size == 4
  for corner in square().corners {
    expect found.count(bulge => bulge[bulge.size / 2].distance_to(corner) < 25.0) == 1
  }
}

test "a star's second wheel makes its five points" {
  expect loss_from(Preset.star.doodle(), 1).bulges.size == 5
}

test "the first wheel swells the picture all round" {
  expect loss_from(square(), 0).is_all_round()
  expect not loss_from(square(), 1).is_all_round()
}

test "a wheel's bulges don't depend on when it was jammed" {
  expect loss_from(square(), 2, tick: 123_456) == loss_from(square(), 2)
}

// Someone outside a fence, who looks along all of it, ends up not having turned round.
fn is_outside(point: Vector, fence: [Vector]) -> Bool {
  var swept = 0.0
  for index in 1..fence.size {
    turn = (fence[index] - point).angle() - (fence[index - 1] - point).angle()
    swept += (turn + pi).floor_mod(2.0 * pi) - pi
  }

  swept.abs() < pi
}

// On so small a grid, points are often level with a fence's corners.
fn on_grid(corners: [(u8, u8)]) -> List<Vector> {
  corners.map(((x, y)) => Vector(F64(x % 9), F64(y % 9)))
}

test "the bulges are the runs of points outside a fence, however it crosses itself" (
  corners: List<(u8, u8)>,
  posts: List<(u8, u8)>,
) {
  fence = on_grid(posts + [posts.first() else return])
  ring = on_grid(corners).filter(point => distance_to_line(point, fence) > 1e-6)
  line = ring + [ring.first() else return]
  outside = line.map(point => is_outside(point, fence))
  found = stretches_outside(line, fence)
  if not outside.has(false) {
    expect found == [line]
    return
  }

  starts = List.filled_by(ring.size, index => outside[index + 1] and not outside[index])
  expect found.size == starts.count(it => it)
  expect found.sum(it => Int(it.size)) == outside[1..].count(it => it)
  expect found.all(bulge => bulge.all(point => is_outside(point, fence)))
}
