import test_tabs { css, open_blank_tab, wait }
import ../reading { attribute, axle, degrees, numbers, open_square, position, slide_to }

with test_tabs

test "each wheel rides on the rim of the one before, and the last carries the brush" {
  tab = open_square()
  wait(700ms)
  tab.click("Rest")
  expect tab.count(css(".wheel")) == 3

  joints = [axle(tab, 1), axle(tab, 2), axle(tab, 3), position(tab, ".brush")]
  expect joints[0] == Vector(320.0, 320.0)
  for index, radius in [229.27, 25.48, 9.17] {
    expect joints[index].distance_to(joints[index + 1]).is_near(radius, 0.03)
    expect numbers(attribute(tab, ".wheel:nth-child({index + 1}) .rim", "r"))[0]
      .is_near(radius, 0.01)
  }
}

test "in a twelfth of a lap, the wheels turn by 30, -90 and 150 degrees" {
  tab = open_square()
  wait(1s)
  expect degrees(tab, 1).is_near(255.0, 2.0)
  expect degrees(tab, 2).is_near(135.0, 6.0)
  expect degrees(tab, 3).is_near(15.0, 10.0)
  expect numbers(attribute(tab, "#wheel-2 g", "transform"))[0].floor_mod(360.0) == degrees(tab, 3)
}

test "the donkey rests, and trots a lap in four seconds" {
  tab = open_square()
  tab.click("Rest")
  start = position(tab, ".brush")
  wait(1s)
  expect position(tab, ".brush") == start

  tab.click("Trot")
  wait(2s)
  expect position(tab, ".brush").distance_to(Vector(506.6, 506.6)) < 15.0
  wait(2s)
  expect position(tab, ".brush").distance_to(start) < 15.0
}

test "the paint follows the brush on the first lap, and then stays" {
  tab = open_square()
  tab.set_frame_rate(10)
  wait(3s)
  dashes = numbers(attribute(tab, ".paint", "stroke-dasharray"))
  expect (dashes[0] / dashes[1]).is_near(0.25, 0.02)
  wait(10s)
  expect attribute(tab, ".paint", "stroke-dasharray") == "none"
}

test "moving the slider or jamming a wheel paints the whole picture at once" {
  tab = open_square()
  if each(true, false) { slide_to(tab, 1000) } else { tab.click("Wheel 1, 1 turn clockwise") }
  expect attribute(tab, ".paint", "stroke-dasharray") == "none"
}

test "someone who asks for less motion finds the donkey resting, and the picture whole" {
  tab = open_blank_tab()
  tab.set_reduced_motion(true)
  tab.visit("/")
  tab.click("Star")
  expect tab.attribute("Rest", "aria-pressed") == "true"
  expect attribute(tab, ".paint", "stroke-dasharray") == "none"
}
