import random
import test_tabs { css, open_tab, wait }
import ../rules/shapes { distance_to_line, points }
import ../rules/vector { Vector }
import ../testing/opening { open_on_screen, open_square_at }
import ../testing/reading {
  attribute, chosen_doodle, degrees, numbers, own_paths, path, position, rope_end,
}
import ../testing/working { triangle }

with test_tabs

test "on a phone, the wall fills the width and nothing spills out" {
  tab = open_tab("/")
  tab.resize(360, 740)
  expect tab.bounding_box(css(".wall")).width > 300.0
  expect not tab.overflows_horizontally(css("html"))
}

test "on a phone on its side, the whole wall shows, a swipe beside it scrolls, and one on it draws" {
  set_time_limit(120s)
  (width, height) = each((568, 320), (640, 360), (844, 390))
  tab = open_on_screen(width, height, has_touch: true, has_less_motion: true)
  wall = css(".wall")
  box = tab.bounding_box(wall)
  expect box.height <= F64(height) and box.width <= F64(width) * 2.0 / 3.0
  expect not tab.overflows_horizontally(css("html"))

  tab.scroll_by(css("h1"), 0.0, box.y - (F64(height) - box.height) / 2.0)
  top = tab.bounding_box(wall).y
  expect 0.0 <= top and top + box.height <= F64(height)

  // These are in the wall's coordinates, so the swipe is to the left of it.
  tab.finger_down(css(".backdrop"), -200.0, 500.0)
  tab.finger_move(css(".backdrop"), -200.0, 200.0)
  tab.finger_up()
  expect tab.bounding_box(wall).y < top - 50.0
  expect chosen_doodle(tab) == "Cat" and own_paths(tab).is_empty()

  tab.scroll_by(css(".pegs"), 0.0, tab.bounding_box(wall).y - top)
  corners = points(triangle)
  tab.finger_down(wall, corners[0].x, corners[0].y)
  for corner in corners[1..] { tab.finger_move(wall, corner.x, corner.y) }
  tab.finger_up()
  expect chosen_doodle(tab) == "Yours 1"
  drawn = path(tab, ".doodle")
  expect corners.all(corner => drawn.has(corner))
  expect drawn.all(point => distance_to_line(point, corners) < 1.0)
}

test "on any screen that's wider than it's high, the wall fits and leaves a third of the width" {
  set_time_limit(120s)
  tab = open_on_screen(390, 800, has_touch: true, has_less_motion: true)
  tab.click("Tinker")

  // The page is laid out anew past 640 and 960.
  var dice = random.new(1)
  widths = [568, 640, 641, 960, 961, 2560] + List.filled_by(10, _ => 568 + dice.below(900))
  for width in widths {
    for height in [320, 320 + dice.below(width - 320), width - 1] {
      tab.resize(width, height)
      wall = tab.bounding_box(css(".wall"))
      expect wall.height <= F64(height) and wall.width <= F64(width) * 2.0 / 3.0
      expect not tab.overflows_horizontally(css("html"))

      // A wall that fitted by being tiny would be no use to draw on.
      expect wall.height >= 280.0
    }
  }
}

test "an upright screen and a desktop's window keep their large wall" {
  tab = open_tab("/")
  for (width, height, size) in [
    (320, 568, 292.3), (390, 800, 361.5), (600, 600, 568.9), (1280, 800, 491.3),
  ] {
    tab.resize(width, height)
    expect tab.bounding_box(css(".wall")).width.is_near(size, 0.1)
  }
}

test "the donkey, the well wheel and a wheel of one turn keep in step" {
  tab = open_square_at(500)
  tab.set_frame_rate(10)
  start = position(tab, ".footprint")
  wait(6s)
  expect position(tab, ".footprint").distance_to(start * -1.0) < 10.0
  well_wheel = numbers(attribute(tab, ".well-wheel", "transform"))[2]
  expect well_wheel.is_near(180.0, 6.0)
  expect degrees(tab, 1).is_near(well_wheel - 135.0, 0.02)
  wait(6s)
  expect position(tab, ".footprint").distance_to(start) < 10.0
}

test "the rope runs to the chain's hub" {
  expect rope_end(open_square_at(500)).distance_to(Vector(320.0, 320.0)) < 0.2
}
