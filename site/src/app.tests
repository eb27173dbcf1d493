import test_tabs { css, open_tab }
import ./rules/link
import ./rules/presets { Preset }
import ./rules/shapes { distance_to_line, worst_miss, zigzag }
import ./rules/vector { Vector }
import ./testing/opening { open_fine_cat, open_square_at }
import ./testing/reading { chosen_doodle, count_and_tolerance, is_circle, path }
import ./testing/working { click_peg, draw, slide_to, triangle }

with test_tabs

test "the page opens on the cat, and shows whichever doodle is chosen" {
  tab = open_tab("/")
  expect chosen_doodle(tab) == "Cat"
  tab.click("Square")
  expect chosen_doodle(tab) == "Square"
  expect tab.attribute(css(".doodle"), "d") == "M120,120 520,120 520,520 120,520Z"
}

test "README.md's example gives the figures that it says" {
  tab = open_tab("/")
  expect chosen_doodle(tab) == "Cat" and count_and_tolerance(tab) == "33 wheels at 2%"
  tab.click("Square")
  expect count_and_tolerance(tab) == "8 wheels at 2%"
  expect tab.has_text(css(".verdict"), "The brush strays by 1.79% of the doodle’s size.")
  slide_to(tab, 500)
  expect count_and_tolerance(tab) == "3 wheels at 5%" and tab.has_text(css(".verdict"), "by 4.74%")

  earlier = path(tab, ".picture")
  click_peg(tab, 2)
  expect tab.texts(css(".report")) == [
    "Wheel 2 is jammed. With 3 turns counterclockwise in each lap, it pushed out the 4 bulges in gold.",
  ]
  click_peg(tab, 2)
  expect path(tab, ".picture") == earlier

  draw(tab, triangle)
  expect chosen_doodle(tab) == "Yours 1"
}

test "the slider adds and removes wheels, and the figures follow" {
  tab = open_square_at(500)
  expect tab.texts(css(".count, .limit, .verdict")) == [
    "3 wheels",
    "Tolerance 5%",
    "The brush strays by 4.74% of the doodle’s size. With one wheel fewer, it would stray by 7.03%.",
  ]

  slide_to(tab, 1400)
  expect tab.texts(css(".count, .verdict"))
    == ["1 wheel", "The brush strays by 13.4% of the doodle’s size."]
  expect is_circle(path(tab, ".picture"), Vector(320.0, 320.0), 229.27)
}

test "at the finest tolerance, the picture is within 0.3% of the square" {
  tab = open_square_at(500)
  slide_to(tab, 30)
  for point in path(tab, ".picture") {
    expect max((point.x - 320.0).abs(), (point.y - 320.0).abs()).is_near(200.0, 1.2)
  }
}

test "a long chain's picture strays from the doodle by just what the page says" {
  tab = open_fine_cat()
  expect tab.texts(css(".count")) == ["205 wheels"] and tab.count(css(".pegs button")) == 205
  expect tab.has_text(css(".verdict"), "The brush strays by 0.3% of")

  picture = path(tab, ".picture")
  worst = worst_miss(path(tab, ".doodle"), picture)

  // A path's points are rounded to hundredths.
  expect 452.0 * 0.0029 - 0.01 < worst <= 452.0 * 0.003 + 0.01
  expect path(tab, ".paint") == picture
}

test "the paint comes within the tolerance of the tips of the fish's fins" {
  tab = open_tab("/#fish")
  expect tab.texts(css(".limit")) == ["Tolerance 2%"]

  // The fish is 465 long.
  picture = path(tab, ".picture")
  for corner in path(tab, ".doodle") { expect distance_to_line(corner, picture) <= 465.0 * 0.02 }
}

test "if all of the wheels together miss the tolerance, the page says so" {
  tab = open_tab("/#{link.encode_doodle(zigzag())}")
  expect tab.texts(css(".count, .verdict")) == [
    "511 wheels",
    "The brush strays by 3.33% of the doodle’s size. That misses the tolerance, but there are no more wheels to add.",
  ]

  worst = worst_miss(zigzag().corners, path(tab, ".picture"))
  expect 500.0 * 0.0332 - 0.01 < worst <= 500.0 * 0.0333 + 0.01
}

test "every preset's picture closes" {
  tab = open_tab("/")
  for preset in Preset.all {
    tab.click(preset.label)
    points = path(tab, ".picture")
    expect points.size == 1025 and points.first() == points.last()
  }
}

test "going from many wheels to few, with a late one jammed and pointed at, leaves a whole page" {
  tab = open_tab("/")
  click_peg(tab, 13)
  slide_to(tab, 500)
  tab.click("Square")
  expect tab.count(css(".wheel")) == 3 and tab.count(css(".pegs button[tabindex='0']")) == 1
}

test "a straight line is retraced there and back, and survives a jam" {
  tab = open_square_at(500)
  draw(tab, [(100, 300), (500, 300)])
  expect path(tab, ".picture").all(point => point.y.is_near(300.0, 20.0))
  click_peg(tab, 1)
  expect tab.has_text(css(".report"), "Wheel 1 is jammed.")
}

test "clicking about at random breaks nothing" {
  set_time_limit(120s)
  tab = open_tab("/")
  tab.set_frame_rate(4)
  tab.run_random_steps(40)
}
