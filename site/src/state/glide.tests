import test_tabs { css, wait }
import ../rules/vector { Vector }
import ../testing/opening { open_square_at }
import ../testing/reading {
  axle, is_on_diagonal, jammed_turns, path, position, rope_end, square_middle,
}
import ../testing/working { click_peg, click_peg_and_wait, slide_to, tap_wall }

with test_tabs

type Cause = jam | free | free_all | slide

test "after any change in the jams, the machine glides as one piece for under half a second" {
  tab = open_square_at(200, is_resting: true)
  click_peg_and_wait(tab, 2)
  start = axle(tab, 1)
  cause = each(Cause.all)
  match cause {
    :jam => click_peg(tab, 1)
    :free => click_peg(tab, 2)
    :free_all => tab.click("Free the wheel")
    :slide => slide_to(tab, 1400)
  }

  var hubs = List<Vector>()
  for _ in 0..9 {
    wait(50ms)
    hubs.push(axle(tab, 1))
    blue_start = path(tab, ".picture")[0] + position(tab, ".blue-line")
    expect blue_start.distance_to(position(tab, ".brush")) < 0.03
    expect rope_end(tab).distance_to(axle(tab, 1)) < 0.2
  }

  end = hubs[8]
  expect is_on_diagonal(end, if cause == :jam { 500.1 } else { 320.0 })
  expect hubs.count(hub => hub != start and hub != end) >= 4
  gaps = ([start] + hubs).map(hub => hub.distance_to(end))
  for index in 1..gaps.size { expect gaps[index] <= gaps[index - 1] }
}

test "pointing and a tap find a cross in mid-glide, and the machine turns back from there" {
  tab = open_square_at(200, is_resting: true)
  click_peg_and_wait(tab, 2)
  click_peg_and_wait(tab, 1, time: 100ms)
  tab.set_frame_rate(4)
  (hub, cross) = (axle(tab, 1), axle(tab, 2))
  expect 360.0 < hub.x < 460.0
  tab.point_at(css(".wall"), cross.x, cross.y)
  expect tab.count(css(".wheel.lit:nth-child(2)")) == 1
  tap_wall(tab, cross)
  expect jammed_turns(tab) == ["1 ↻"] and axle(tab, 1) == hub
  wait(500ms)
  expect is_on_diagonal(axle(tab, 1), 482.1)
}

test "a close-up follows the brush all through a glide" {
  tab = open_square_at(200, is_resting: true)
  tab.click("Close-up")
  click_peg(tab, 1)
  for _ in 0..5 {
    expect is_on_diagonal(position(tab, ".brush") * 5.0 + position(tab, ".wall .close"), 320.0)
    wait(100ms)
  }
}

test "a new doodle's machine is in its place at once, even in mid-glide" {
  tab = open_square_at(200, is_resting: true)
  tab.click("Star")
  click_peg_and_wait(tab, 1, time: each(100ms, 500ms))
  tab.click("Square")
  always(() => axle(tab, 1) == square_middle, () => wait(500ms))
}

test "for someone who asks for less motion, the machine is in its place at once" {
  tab = open_square_at(200, is_resting: true)
  tab.set_reduced_motion(true)
  click_peg(tab, 1)
  expect is_on_diagonal(axle(tab, 1), 482.1)
  tab.click("Free the wheel")
  expect axle(tab, 1) == square_middle
}
