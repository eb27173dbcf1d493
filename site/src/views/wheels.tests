import test_tabs { css, open_blank_tab, wait }
import ../rules/vector { Vector }
import ../testing/opening { open_fine_cat, open_square_at }
import ../testing/reading { attribute, axle, degrees, numbers, path, peg, position, radius }
import ../testing/working { click_peg, slide_to }

with test_tabs

test "each wheel rides on the rim of the one before, and the last carries the brush" {
  tab = open_square_at(500)
  wait(700ms)
  tab.click("Rest")
  expect tab.count(css(".wheel")) == 3

  joints = [axle(tab, 1), axle(tab, 2), axle(tab, 3), position(tab, ".brush")]
  expect joints[0] == Vector(320.0, 320.0)
  for index, expected in [229.27, 25.48, 9.17] {
    expect joints[index].distance_to(joints[index + 1]).is_near(expected, 0.03)
    expect radius(tab, index + 1).is_near(expected, 0.01)
  }
}

test "a long chain's brush is on its picture, at the place that the donkey has reached" {
  tab = open_fine_cat()

  // The lap starts at the tip of an ear, which takes even the smallest wheels to reach.
  expect position(tab, ".brush") == path(tab, ".picture")[0]

  for nth in [151, 61, 3] {
    wait(3s)
    picture = path(tab, ".picture")
    steps = numbers(attribute(tab, ".well-wheel", "transform"))[2] / 360.0 * 1024.0
    step = steps.floor().to_int() else panic("the well wheel has no angle")
    reached = picture[step] + (picture[step + 1] - picture[step]) * (steps - F64(step))

    // The brush curves a little between two points, where the picture runs straight.
    expect position(tab, ".brush").distance_to(reached) < 0.2
    click_peg(tab, nth)
  }
}

test "a long chain's wheels are drawn largest first, each at the end of the last one's arm" {
  tab = open_fine_cat()
  wait(1s)
  for nth in 1..tab.count(css(".wheel")) {
    arm = Vector.polar(radius(tab, nth), degrees(tab, nth).to_radians())
    expect axle(tab, nth + 1).distance_to(axle(tab, nth) + arm) < 0.04
    expect radius(tab, nth + 1) <= radius(tab, nth)
  }
}

test "in a twelfth of a lap, the wheels turn by 30, -90 and 150 degrees" {
  tab = open_square_at(500)
  wait(1s)
  expect degrees(tab, 1).is_near(255.0, 2.0)
  expect degrees(tab, 2).is_near(135.0, 6.0)
  expect degrees(tab, 3).is_near(15.0, 10.0)
  expect numbers(attribute(tab, "{peg(3)} g", "transform"))[0].floor_mod(360.0) == degrees(tab, 3)
}

test "the donkey rests, and trots a lap in four seconds" {
  tab = open_square_at(500)
  tab.click("Rest")
  start = position(tab, ".brush")
  wait(1s)
  expect position(tab, ".brush") == start

  tab.click("Trot")
  wait(2s)
  expect position(tab, ".brush").distance_to(Vector(506.6, 506.6)) < 15.0
  wait(2s)
  expect position(tab, ".brush").distance_to(start) < 15.0
}

test "the paint follows the brush on the first lap, and then stays" {
  tab = open_square_at(500)
  tab.set_frame_rate(10)
  wait(3s)
  dashes = numbers(attribute(tab, ".paint", "stroke-dasharray"))
  expect (dashes[0] / dashes[1]).is_near(0.25, 0.02)
  wait(10s)
  expect attribute(tab, ".paint", "stroke-dasharray") == "none"
}

test "moving the slider or jamming a wheel paints the whole picture at once" {
  tab = open_square_at(500)
  if each(true, false) { slide_to(tab, 1000) } else { tab.click("Wheel 1, 1 turn clockwise") }
  expect attribute(tab, ".paint", "stroke-dasharray") == "none"
}

test "someone who asks for less motion finds the donkey resting, and the picture whole" {
  tab = open_blank_tab()
  tab.set_reduced_motion(true)
  tab.visit("/")
  tab.click("Star")
  expect tab.attribute("Rest", "aria-pressed") == "true"
  expect attribute(tab, ".paint", "stroke-dasharray") == "none"
}
