import test_tabs { css, open_tab, wait }
import ../reading { attribute, degrees, numbers, open_square, position, rope_end }
import ../rules/vector { Vector }

with test_tabs

test "on a phone, the wall fills the width and nothing spills out" {
  tab = open_tab("/")
  tab.resize(360, 740)
  expect tab.bounding_box(css(".wall")).width > 300.0
  expect not tab.overflows_horizontally(css("html"))
}

test "the donkey, the well wheel and a wheel of one turn keep in step" {
  tab = open_square()
  tab.set_frame_rate(10)
  start = position(tab, ".footprint")
  wait(6s)
  expect position(tab, ".footprint").distance_to(start * -1.0) < 10.0
  well_wheel = numbers(attribute(tab, ".well-wheel", "transform"))[2]
  expect well_wheel.is_near(180.0, 6.0)
  expect degrees(tab, 1).is_near(well_wheel - 135.0, 0.02)
  wait(6s)
  expect position(tab, ".footprint").distance_to(start) < 10.0
}

test "the rope runs to the chain's hub" {
  expect rope_end(open_square()).distance_to(Vector(320.0, 320.0)) < 0.2
}
