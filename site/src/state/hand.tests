import test_tabs { css }
import ../testing/opening { open_bench, open_square_at }
import ../testing/reading { doodle_path, path, peg, square_path, triangle_path }
import ../testing/working { draw, trace_out, triangle }

with test_tabs

const invitation = "Drag on the wall to draw your own"

test "an open line is closed, and the wheels retrace it" {
  tab = open_square_at(500)
  trace_out(tab, triangle)
  expect path(tab, ".sketch").size == 3 and tab.count(css(".wheel")) == 0
  expect tab.attribute(css(".closing"), "d") == "M250,450 100,100"
  tab.pointer_up()
  expect doodle_path(tab) == triangle_path

  // The tolerance is 5% of a span of 400.
  picture = path(tab, ".picture")
  for corner in path(tab, ".doodle") {
    expect picture.any(point => point.distance_to(corner) <= 20.0)
  }
}

test "the wall invites a doodle until it has had one" {
  tab = open_square_at(500)
  expect tab.is_visible(invitation)
  draw(tab, triangle)
  expect not tab.is_visible(invitation)
}

test "the invitation goes during a jam or a close-up, and is back afterward" {
  tab = open_bench()
  for control in [css(peg(2)), "Close-up"] {
    expect tab.is_visible(invitation)
    tab.click(control)
    expect not tab.is_visible(invitation)
    tab.click(control)
    expect tab.is_visible(invitation)
  }
}

test "a line that runs off the wall keeps to its edge" {
  tab = open_square_at(500)
  draw(tab, [(100, 100), (-80, 300), (300, 300)])
  expect doodle_path(tab) == "M100,100 0,300 300,300Z"
}

test "a speck is refused with a word, and the doodle stays" {
  tab = open_square_at(500)
  draw(tab, [(20, 20), (45, 30)])
  expect tab.is_visible("That’s too small for the wheels. Try drawing it bigger.")
  expect doodle_path(tab) == square_path
}

test "a line that the wheels can't follow is refused with a word, and the doodle stays" {
  set_time_limit(120s)
  tab = open_square_at(500)
  tab.click("Rest")
  draw(tab, [(200, 300)] + List.filled_by(256, index => (500 - index % 2 * 400, 300)))
  expect tab.is_visible("That’s too long for the wheels to follow. Try a shorter line.")
  expect doodle_path(tab) == square_path
}

test "Escape abandons a line" {
  tab = open_square_at(500)
  trace_out(tab, triangle)
  tab.press("escape")
  tab.pointer_up()
  expect doodle_path(tab) == square_path
}

test "an interrupted touch changes nothing, and a second finger is ignored" {
  tab = open_square_at(500)
  wall = css(".wall")
  tab.finger_down(wall, 100.0, 100.0)
  tab.finger_move(wall, 400.0, 400.0)
  tab.cancel_touch()
  expect doodle_path(tab) == square_path

  tab.finger_down(wall, 100.0, 100.0)
  tab.finger_down(wall, 300.0, 500.0, finger: 2)
  tab.finger_move(wall, 500.0, 500.0, finger: 2)
  tab.finger_up(finger: 2)
  tab.finger_move(wall, 400.0, 100.0)
  tab.finger_up()
  expect path(tab, ".doodle").all(corner => corner.y == 100.0)
}
