import test_tabs { css }
import ../rules/vector { Vector }
import ../testing/opening { open_bench, open_on_screen }
import ../testing/reading { expect_pick, jammed, position }
import ../testing/working { click_peg, enter, slide_to, tap_wall, tinker }

with test_tabs

test "Tinker opens and closes the bench, whose pick starts at wheel 1" {
  tab = open_bench()
  expect_pick(tab, 1)
  expect tab.texts(css(".pegs .place")) == ["1", "2", "3", "4", "5", "6", "7", "8"]
  tab.click("Tinker")
  expect tab.count(css(".bench, .halo, [aria-current]")) == 0
}

test "a wheel is picked by its number, by Previous and Next, or by the arrow keys" {
  tab = open_bench()
  expect tab.attribute("Previous", "aria-disabled") == "true"
  tab.click("Next")
  expect_pick(tab, 2)
  enter(tab, "Wheel", "7")
  expect_pick(tab, 7)
  for _ in 0..2 { tab.press_in("Wheel", "up") }
  expect_pick(tab, 8)
  expect tab.attribute("Next", "aria-disabled") == "true"
  tab.click("Previous")
  expect_pick(tab, 7)
}

test "a wheel that isn't mounted can't be picked" {
  tab = open_bench()
  for tried, typed in ["0", "9", "2.5", "last", ""] {
    expect not tab.has_text(css(".bench"), "must be")
    enter(tab, "Wheel", typed)
    expect tab.texts(css(".refusal")) == ["Wheel must be a whole number from 1 to 8."]
    expect_pick(tab, tried + 1)
    enter(tab, "Wheel", "{tried + 2}")
  }
}

test "the pick falls to the last wheel if its own is taken off, and starts over on a new doodle" {
  tab = open_bench()
  enter(tab, "Wheel", "5")
  slide_to(tab, 1000)
  expect_pick(tab, 2)
  slide_to(tab, 200)
  expect_pick(tab, 2)
  tab.click("Star")
  expect_pick(tab, 1)
}

test "a picked wheel is marked on the wall, even if it's too small to be drawn" {
  tab = open_bench()
  slide_to(tab, 30)
  enter(tab, "Wheel", "44")
  expect position(tab, ".halo").distance_to(Vector(120.9, 120.9)) < 0.1
}

test "with the bench open, taps still jam, and leave the pick alone" {
  tab = open_bench()
  tap_wall(tab, Vector(172.0, 172.0))
  click_peg(tab, 3)
  expect jammed(tab) == ["2", "3"]
  expect_pick(tab, 1)
}

test "while a changed wheel is mounted, the page gives both strays, whatever is jammed" {
  tab = open_bench()
  plain = tab.texts(css(".verdict"))
  tinker(tab, 2, "Size", 100)
  expect tab.has_text(
    css(".verdict"),
    "The brush strays by 1.79% as built, and 19.26% as tinkered.",
  )
  tab.click("Put back")
  expect tab.texts(css(".verdict")) == plain

  tinker(tab, 3, "Size", 300)
  click_peg(tab, 3)
  expect tab.has_text(
    css(".verdict"),
    "Unjammed, the brush strays by 1.79% as built, and 73.18% as tinkered.",
  )

  slide_to(tab, 1000)
  expect tab.texts(css(".verdict")) == [
    "The brush strays by 7.03% of the doodle’s size. With one wheel fewer, it would stray by 13.4%.",
  ]
}

test "the bench counts the changed wheels, and Put all back reaches those off the wall" {
  tab = open_bench()
  tinker(tab, 3, "Size", 50)
  expect tab.texts(css(".tally")) == ["1 wheel is changed, and none is off the wall."]
  tinker(tab, 2, "Start", 0)
  expect tab.texts(css(".tally")) == ["2 wheels are changed, and none is off the wall."]
  slide_to(tab, 1000)
  expect tab.texts(css(".tally")) == ["2 wheels are changed, and 1 is off the wall."]
  slide_to(tab, 1400)
  expect tab.texts(css(".tally")) == ["2 wheels are changed, and 2 are off the wall."]
  tab.click("Put all back")
  expect tab.texts(css(".tally")) == ["No wheel is changed."]
}

test "as the bench opens, it's on the screen with the whole wall and the rack" {
  (width, has_touch) = each((1280, false), (390, false), (390, true))
  tab = open_on_screen(width, 800, has_touch: has_touch)
  tab.click("Tinker")
  for box in tab.bounding_boxes(css(".wall, .rack, .bench, .bench button, .bench input")) {
    expect box.x >= 0.0 and box.x + box.width <= F64(width)
    expect box.y >= 0.0 and box.y + box.height <= 800.0
  }

  expect not tab.bounding_box(css(".bench")).overlaps(tab.bounding_box(css(".wall")))
  expect not tab.overflows_horizontally(css("html, .bench"))
}

test "clicking about at random on the bench breaks nothing" {
  set_time_limit(120s)
  tab = open_bench()
  tinker(tab, 2, "Size", 100)
  tab.set_frame_rate(4)
  tab.run_random_steps(40)
}
