import test_tabs { BrowserTab, css, wait }
import ../rules/vector { Vector }
import ../testing/opening { open_bench }
import ../testing/reading {
  attribute, axle, is_circle, is_on_diagonal, jammed, path, peg, position, radius,
}
import ../testing/working { click_peg, enter, slide_to, tap_wall, tinker }

with test_tabs

fn readings(tab: BrowserTab) -> Text {
  direction = tab.texts(css(".bench [aria-pressed=true]")).join(" and ")
  "{tab.value("Size")}, {tab.value("Turns")} {direction}, {tab.value("Start")}"
}

fn expect_places(tab: BrowserTab, hub: F64, brush: F64, dots: F64) {
  wait(500ms)
  expect is_on_diagonal(axle(tab, 1), hub) and is_on_diagonal(position(tab, ".brush"), brush)
  expect is_on_diagonal(path(tab, ".earlier")[0], dots)
}

test "a larger wheel moves the brush, and Put back restores the line point for point" {
  tab = open_bench()
  earlier = path(tab, ".picture")
  tab.click("Next")
  expect readings(tab) == "25.5, 3 Counterclockwise, 225"
  enter(tab, "Size", "100")
  expect is_on_diagonal(position(tab, ".brush"), 72.3) and radius(tab, 2) == 100.0
  expect tab.count(css(".changed")) == 1 and tab.count(css("{peg(2)} .changed")) == 1
  expect tab.name_of(css(peg(2))) == "Wheel 2, 3 turns counterclockwise, changed"

  tab.click("Put back")
  expect path(tab, ".picture") == earlier and tab.address() == "/#square"
  expect readings(tab) == "25.5, 3 Counterclockwise, 225" and tab.count(css(".changed")) == 0
}

fn bars(tab: BrowserTab) -> List<Text> {
  List.filled_by(
    tab.count(css(".bar")),
    index => attribute(tab, ".bar:nth-of-type({index + 1})", "y"),
  )
}

test "an enlarged wheel keeps its place, and a tap goes by the sizes as they now are" {
  tab = open_bench()
  chart = bars(tab)
  tinker(tab, 3, "Size", 300)
  expect tab.value("Wheel") == "3" and tab.texts(css(".count")) == ["8 wheels"]
  expect radius(tab, 3) == 300.0 and is_on_diagonal(axle(tab, 3), 139.9) and bars(tab) == chart
  expect attribute(tab, "{peg(3)} .rim", "r") == "22"
  tap_wall(tab, Vector(300.0, 300.0))
  expect jammed(tab) == ["1"]
}

test "two wheels that turn alike draw a circle, which a refused entry leaves alone" {
  set_time_limit(120s)
  tab = open_bench()
  slide_to(tab, 1000)
  tinker(tab, 2, "Turns", 1)
  tab.click("Clockwise")
  expect tab.texts(css(".pegs .turns")) == ["1 ↻", "1 ↻"]
  expect is_circle(path(tab, ".picture"), Vector(320.0, 320.0), 254.7)
  enter(tab, "Start", "45")
  circle = path(tab, ".picture")
  expect is_circle(circle, Vector(320.0, 320.0), 203.8)

  for typed in ["2.5", "0", "31", "many", "", "-1", "1e1", "99999999999999999999"] {
    enter(tab, "Turns", typed)
    expect tab.texts(css(".refusal")) == ["Turns must be a whole number from 1 to 30."]
    expect path(tab, ".picture") == circle and readings(tab) == "25.5, 1 Clockwise, 45"
  }

  tab.click("Put back")
  expect not tab.has_text(css(".bench"), "must be")
}

test "a changed wheel jams like any other, and is still changed once it's freed" {
  tab = open_bench()
  tinker(tab, 2, "Size", 100)
  tinkered = path(tab, ".picture")
  click_peg(tab, 2)
  expect_places(tab, 390.7, 143.1, 72.3)
  expect path(tab, ".earlier") == tinkered and path(tab, ".bulge-fill") == tinkered
  expect readings(tab) == "100, 3 Counterclockwise, 225"
  tab.click("Free the wheel")
  expect tab.value("Size") == "100" and path(tab, ".picture") == tinkered
}

test "the report goes by a jammed wheel's turns as they now are" {
  tab = open_bench()
  slide_to(tab, 1000)
  tinker(tab, 2, "Turns", 6)
  click_peg(tab, 2)
  expect tab.texts(css(".report")) == [
    "Wheel 2 is jammed. With 6 turns counterclockwise in each lap, it pushed out the 7 bulges in gold.",
  ]
}

test "changing a jammed wheel frees it, and so does undoing that, while other jams stay" {
  set_time_limit(120s)
  tab = open_bench()
  for nth in [2, 3] { click_peg(tab, nth) }
  tinker(tab, 2, "Start", 360)
  tab.click("Counterclockwise")
  expect jammed(tab) == ["2", "3"]

  enter(tab, "Start", "45")
  expect jammed(tab) == ["3"]
  expect_places(tab, 326.5, 167.6, 161.1)

  click_peg(tab, 2)
  tab.click(each("Put all back", "Put back"))
  expect jammed(tab) == ["3"]
  expect_places(tab, 326.5, 131.5, 125.0)
}

test "an enlarged speck is drawn and can be tapped, and keeps its own 87 turns" {
  set_time_limit(120s)
  tab = open_bench()
  slide_to(tab, 30)
  expect tab.count(css(".pegs button")) == 44 and tab.count(css(".wheel")) == 10
  tinker(tab, 44, "Size", 60)
  expect tab.count(css(".wheel")) == 11 and radius(tab, 11) == 60.0
  expect is_on_diagonal(axle(tab, 11), 120.9) and is_on_diagonal(position(tab, ".brush"), 78.4)
  expect readings(tab) == "60, 87 Counterclockwise, 225"
  line = path(tab, ".picture")
  expect line.size == 1025 and line.first() == line.last()

  tap_wall(tab, Vector(90.0, 90.0))
  expect jammed(tab) == ["44"]
  wait(500ms)
  tap_wall(tab, axle(tab, 11))
  expect jammed(tab).is_empty()

  tab.click("Clockwise")
  expect readings(tab) == "60, 87 Clockwise, 225"
}

test "Put back undoes only the picked wheel, and closing the bench undoes nothing" {
  tab = open_bench()
  tinker(tab, 2, "Size", 100)
  tinkered = path(tab, ".picture")
  tinker(tab, 3, "Turns", 2)
  tab.click("Put back")
  tab.click("Tinker")
  expect path(tab, ".picture") == tinkered and tab.count(css(".changed")) == 1
}

test "the keys step to whole numbers, and stepping back to a wheel's own value is no change" {
  tab = open_bench()
  tab.click("Next")
  tab.press_in("Turns", "up")
  tab.press_in("Start slider", "right")
  expect readings(tab) == "25.5, 4 Counterclockwise, 226"
  tab.press_in("Turns slider", "left")
  tab.press_in("Start", "down")
  expect tab.count(css(".changed")) == 0
  tab.press_in("Size slider", "left")
  expect readings(tab) == "25, 3 Counterclockwise, 225"
}

test "the wheel and the whole line follow a drag, and the donkey keeps its place" {
  tab = open_bench()
  for label in ["Amble", "Star"] { tab.click(label) }
  wait(300ms)
  tab.click("Rest")
  donkey = attribute(tab, ".well-wheel", "transform")
  slider = tab.bounding_box("Size slider")

  tab.point_at("Size slider", 10.0, slider.height / 2.0)
  tab.pointer_down()
  for share in [0.3, 0.6, 1.0] {
    (size, line) = (radius(tab, 1), path(tab, ".paint"))
    tab.point_at("Size slider", slider.width * share, slider.height / 2.0)
    expect radius(tab, 1) > size and tab.value("Size") == "{radius(tab, 1)}"
    expect path(tab, ".paint") != line and attribute(tab, ".paint", "stroke-dasharray") == "none"
  }

  tab.pointer_up()
  expect radius(tab, 1) == 300.0 and attribute(tab, ".well-wheel", "transform") == donkey
}
