import test_tabs { css, wait }
import ../rules/vector { Vector }
import ../testing/opening { open_fine_cat, open_square_at }
import ../testing/reading { degrees, doodle_path, jammed_turns, position, triangle_path }
import ../testing/working { draw, triangle }

with test_tabs

test "in a close-up, a tap jams the wheel that shows under it" {
  tab = open_square_at(500)
  tab.click("Rest")
  tab.click("Close-up")

  // The brush is in the middle, so the third wheel's axle is 5 × 9.17 down the diagonal from there.
  draw(tab, [(352, 352)])
  expect jammed_turns(tab) == ["5 ↻"]

  (wall, brush) = (tab.bounding_box(css(".wall")), tab.bounding_box(css(".brush")))
  expect (brush.x + brush.width / 2.0).is_near(wall.x + wall.width / 2.0, 1.0)
}

test "a close-up keeps a long chain's brush in the middle" {
  tab = open_fine_cat()
  tab.click("Close-up")
  wait(each(0s, 2s))
  shown = position(tab, ".brush") * 5.0 + position(tab, ".wall .close")
  expect shown.distance_to(Vector(320.0, 320.0)) < 0.05
}

test "a close-up is in slow motion" {
  tab = open_square_at(500)
  tab.click("Close-up")
  wait(1s)
  expect degrees(tab, 1).is_near(225.0 + 30.0 / 5.0, 1.0)
}

test "drawing during a close-up uses the whole wall, and ends it" {
  tab = open_square_at(500)
  tab.click("Close-up")
  draw(tab, triangle)
  expect doodle_path(tab) == triangle_path
  expect tab.attribute("Close-up", "aria-pressed") == "false"
}
