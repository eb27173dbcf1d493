import math { pi }
import ./doodle { Doodle }
import ./fit { Fit }
import ./presets { Preset }
import ./shapes { distance_to_line, scribble, square }
import ./stepping
import ./wheel { Tick }

fn loss_from(drawn: Doodle, index: Size, tick: Tick = 0) -> Loss {
  var rig = Machine(Fit(drawn), 500)
  rig.toggle(index, tick)
  Loss(rig)
}

test "a square's second wheel makes its four corners, whichever way round it's drawn" {
  backward = Doodle.of(square().corners.reversed()) else panic("it's as large as the square")
  found = loss_from(each(square(), backward), 1).bulges
  expect found.size == 4
  for corner in square().corners {
    expect found.count(bulge => bulge[bulge.size / 2].distance_to(corner) < 25.0) == 1
  }
}

test "a star's second wheel makes its five points" {
  expect loss_from(Preset.star.doodle(), 1).bulges.size == 5
}

test "the first wheel swells the picture all round" {
  expect loss_from(square(), 0).is_all_round()
  expect not loss_from(square(), 1).is_all_round()
}

test "a wheel's bulges don't depend on when it was jammed" {
  expect loss_from(square(), 2, tick: 123_456) == loss_from(square(), 2)
}

// Someone outside a fence is clear of it, and can look along all of it without turning round.
fn is_outside(point: Vector, fence: [Vector]) -> Bool {
  if distance_to_line(point, fence) <= 1e-6 { return false }
  var swept = 0.0
  for index in 1..fence.size {
    turn = (fence[index] - point).angle() - (fence[index - 1] - point).angle()
    swept += (turn + pi).floor_mod(2.0 * pi) - pi
  }

  swept.abs() < pi
}

// On so small a grid, points are often on a fence, or level with its corners.
fn on_grid(corners: [(u8, u8)]) -> List<Vector> {
  corners.map(((x, y)) => Vector(F64(x % 9), F64(y % 9)))
}

test "the bulges are the runs of points outside a fence, however it crosses itself" (
  corners: List<(u8, u8)>,
  posts: List<(u8, u8)>,
) {
  fence = on_grid(posts + [posts.first() else return])
  ring = on_grid(corners)
  line = ring + [ring.first() else return]
  outside = line.map(point => is_outside(point, fence))
  found = stretches_outside(line, fence)
  if not outside.has(false) {
    expect found == [line]
    return
  }

  starts = List.filled_by(ring.size, index => outside[index + 1] and not outside[index])
  expect found.size == starts.count(it => it)
  expect found.sum(it => Int(it.size)) == outside[1..].count(it => it)
  expect found.all(bulge => bulge.all(point => is_outside(point, fence)))
}

test "a dot is outside once it's over a millionth of a point from a side or a corner" (turn: u8) {
  // The fence is a square, upright or at any slant, with a post that's there twice.
  angle = each(0.0, F64(turn))
  (middle, along, across) =
    (Vector(320.0, 320.0), Vector.polar(200.0, angle), Vector.polar(200.0, angle + pi / 2.0))
  posts = [along + across, across - along, (along + across) * -1.0, along - across]
  fence = [0, 1, 1, 2, 3, 0].map(index => middle + posts[index])
  for spoke in posts[..] + [along, across, along * -1.0, across * -1.0] {
    for (gap, count) in [(0.0, 0), (0.9e-6, 0), (1.1e-6, 1)] {
      dot = middle + spoke * (1.0 + gap / spoke.length())
      expect stretches_outside([middle, dot, middle], fence).size == count
    }
  }
}

// A straight line's wheels come in pairs of one size, which turn opposite ways.
test "any pair of any straight line's wheels makes just its two tips" (
  from: (u8, u8),
  to: (u8, u8),
  pair: u8,
) {
  drawn = scribble([from, to]) else return
  var rig = Machine(Fit(drawn), 200)
  while rig.count() % 2 == 1 {
    rig.set_tolerance(
      stepping.tolerance_for_more(rig) else panic("the pair's other wheel comes closer")
    )
  }

  first = Size(pair) % (rig.count() / 2) * 2
  for index in [first, first + 1] { rig.toggle(index, 0) }

  loss = Loss(rig)
  expect loss.bulges.size == 2
  for tip in [loss.whole[0], loss.whole[512]] { expect loss.bulges.any(bulge => bulge.has(tip)) }
}
