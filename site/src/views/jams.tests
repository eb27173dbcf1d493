import test_tabs { BrowserTab, css, open_tab, wait }
import ../rules/fit { Fit }
import ../rules/link
import ../rules/presets { Preset }
import ../rules/shapes { distance_to_line, polygon }
import ../rules/vector { Vector }
import ../testing/opening { open_bench, open_fine_cat, open_square_at }
import ../testing/reading {
  attribute, axle, degrees, doodle_path, is_circle, jammed_turns, numbers, path, peg, position,
  square_path,
}
import ../testing/working { click_peg, draw, enter, slide_to, tap_wall, tinker, triangle }

with test_tabs

const second = "Wheel 2, 3 turns counterclockwise"
const third = "Wheel 3, 5 turns clockwise"

test "a tap on the wall jams a wheel, and a second tap restores the picture" {
  tab = open_square_at(500)
  tab.click("Rest")
  earlier = path(tab, ".picture")
  brush = position(tab, ".brush")

  // The second wheel's axle is at (158, 158), and the hand wobbles a little.
  draw(tab, [(172, 172), (176, 175)])
  expect jammed_turns(tab) == ["3 ↺"]
  expect path(tab, ".picture") != earlier
  wait(500ms)
  expect position(tab, ".brush").distance_to(brush + Vector(18.02, 18.02)) < 0.02
  expect doodle_path(tab) == square_path

  draw(tab, [(172, 172)])
  expect path(tab, ".picture") == earlier
}

test "a tap on the cross of the clef's first wheel frees it, though others overlap it" {
  tab = open_tab("/#clef")
  tab.click("Rest")
  earlier = path(tab, ".picture")
  click_peg(tab, 1)
  tap_wall(tab, axle(tab, 1))
  expect tab.count(css(".wheel.jammed")) == 0 and path(tab, ".picture") == earlier
}

test "a tap on a cross frees its wheel and no other, wherever it shows" {
  set_time_limit(120s)
  tab = open_tab("/#{each("cat", "clef")}")
  tab.set_frame_rate(4)
  wait(2s)
  tab.click("Rest")
  zoom = each(1.0, 5.0)
  if zoom > 1.0 { tab.click("Close-up") }

  var tapped = 0
  for nth in 1..=10 {
    // These are the cross's middle, and most of the way along one of its sticks.
    for along in [0.0, 1.0] {
      click_peg(tab, nth)
      size = numbers(attribute(tab, ".wedge", "transform"))[0]
      stick = Vector.polar(size * along, (degrees(tab, nth) + 45.0).to_radians())
      shown = (axle(tab, nth) + stick) * zoom + position(tab, ".wall > g")
      if 5.0 < shown.x < 635.0 and 5.0 < shown.y < 635.0 {
        tap_wall(tab, shown)
        tapped += 1
      } else {
        tab.click("Free the wheel")
      }

      expect tab.count(css(".wheel.jammed")) == 0
    }
  }

  expect tapped >= 6
}

test "a tap on bare wall jams nothing, and nor does a right click" {
  tab = open_square_at(500)
  draw(tab, [(620, 620)])
  tab.point_at(css(".wall"), 320.0, 400.0)
  tab.right_click(css(".wall"))
  expect tab.count(css(".jammed")) == 0
}

test "a tap on the brush never jams a wheel that's too small to be drawn" {
  tab = open_square_at(500)
  tab.click("Rest")
  slide_to(tab, 30)
  expect tab.count(css(".wheel")) < tab.count(css(".pegs button"))
  draw(tab, [(120, 120)])
  expect tab.count(css(".wheel.jammed")) == 1
}

test "a jammed wheel holds its angle, and is back in step once it's freed" {
  tab = open_square_at(500)
  slide_to(tab, 1000)
  earlier = path(tab, ".picture")
  wait(500ms)
  tab.click(second)
  held = degrees(tab, 2)
  expect held.is_near(225.0 - 45.0, 6.0)
  wait(1s)
  expect degrees(tab, 2) == held

  // Only the first wheel turns, so the brush draws its circle, moved from the hub by the stuck arm.
  middle = axle(tab, 1) + Vector.polar(25.48, held.to_radians())
  expect is_circle(path(tab, ".picture"), middle, 229.27)

  tab.click("Free the wheel")
  expect path(tab, ".picture") == earlier
}

test "the gold is what lies outside the other wheels' picture" {
  tab = open_square_at(500)
  slide_to(tab, 1000)
  earlier = path(tab, ".picture")
  tab.click(second)
  expect path(tab, ".bulge-fill") == earlier
  expect is_circle(path(tab, "mask path"), Vector(320.0, 320.0), 229.27)
}

test "with the cat's third wheel jammed, the gold ends on the blue line" {
  tab = open_tab("/")
  tab.click("Rest")
  click_peg(tab, 3)
  wait(500ms)
  blue = path(tab, ".picture")

  // A bulge's outline stops at its last point that's outside, and points are about 2 apart.
  gold = path(tab, ".earlier + .bulge")
  for end in [gold[0], gold[gold.size - 1]] { expect distance_to_line(end, blue) < 2.0 }
  expect path(tab, "mask path") == blue
}

test "a jam late in a long chain takes out just that wheel, and freeing puts it back" {
  tab = open_fine_cat()
  earlier = path(tab, ".picture")
  wait(1s)
  click_peg(tab, 71)
  expect tab.has_text(css(".report"), "Wheel 71 is jammed.")
  expect path(tab, ".picture") != earlier and path(tab, ".earlier") == earlier

  // Without the wheel, each point is off by its radius, give or take a path's rounding.
  lost = Fit(Preset.cat.doodle()).wheels[70].radius
  expect lost > 0.1
  for step, point in path(tab, "mask path") {
    expect point.distance_to(earlier[step]).is_near(lost, 0.015)
  }

  wait(1s)
  tab.click(css(each(peg(71), ".report ~ button")))
  expect path(tab, ".picture") == earlier
}

test "several wheels are freed at once" {
  tab = open_square_at(500)
  earlier = path(tab, ".picture")
  tab.click(second)
  tab.click(third)
  expect tab.count(css(".wheel.jammed")) == 2
  tab.click("Free them all")
  expect path(tab, ".picture") == earlier
}

test "a jam goes with its wheel, and with its doodle" {
  tab = open_square_at(500)
  tab.click(second)
  tab.click(third)
  slide_to(tab, 1000)
  slide_to(tab, 500)
  expect jammed_turns(tab) == ["3 ↺"]
  draw(tab, triangle)
  expect tab.count(css(".jammed")) == 0
}

test "a jam shows the wheel's bulges in gold, on the earlier picture" {
  tab = open_square_at(500)
  earlier = path(tab, ".picture")
  tab.click(second)
  expect tab.count(css(".bulge")) == 4 and path(tab, ".earlier") == earlier
  expect tab.has_text(css(".verdict"), "Unjammed, the brush strays by 4.74%")
  expect tab.texts(css(".report")) == [
    "Wheel 2 is jammed. With 3 turns counterclockwise in each lap, it pushed out the 4 bulges in gold.",
  ]

  tab.click(second)
  expect tab.count(css(".bulge, .earlier")) == 0
}

test "a straight line's jam has a bulge at each tip, and none along the blue line" {
  tab = open_tab("/#4457a328.AGQAlgISAaQ")
  tab.click("Rest")
  expect tab.texts(css(".count")) == ["12 wheels"]
  for first in [5, 3, 1] {
    for nth in [first, first + 1] { click_peg(tab, nth) }
    expect tab.texts(css(".report"))
      == ["2 wheels are jammed. Together, they pushed out the 2 bulges in gold."]
    expect tab.count(css(".bulge")) == 2
    tab.click("Free them all")
  }
}

test "a square's small wheels have their bulges counted, however thin" {
  tab = open_square_at(200, is_resting: true)
  for (nth, made) in [(2, 4), (3, 4), (4, 8), (8, 16)] {
    click_peg(tab, nth)
    expect tab.has_text(css(".report"), "it pushed out the {made} bulges in gold.")
    tab.click("Free the wheel")
  }
}

test "a wheel that turns once more than the first makes one bulge" {
  tab = open_bench()
  slide_to(tab, 1000)
  tinker(tab, 2, "Turns", 2)
  tab.click("Clockwise")
  click_peg(tab, 2)
  expect tab.count(css(".bulge")) == 1
  expect tab.texts(css(".report"))
    == ["Wheel 2 is jammed. With 2 turns clockwise in each lap, it pushed out the bulge in gold."]
}

test "a wheel that always points back at the hub makes no bulge" {
  tab = open_bench()
  slide_to(tab, 1000)
  tinker(tab, 2, "Turns", 1)
  tab.click("Clockwise")
  enter(tab, "Start", "45")
  click_peg(tab, 2)
  expect tab.count(css(".bulge")) == 0
  expect tab.texts(css(".report")) == [
    "Wheel 2 is jammed. With 1 turn clockwise in each lap, it made no bulge, and only pulled the line in to the dots.",
  ]
}

test "with every wheel jammed, the brush stands still and the whole outline is gold" {
  tab = open_square_at(500)
  for label in ["Wheel 1, 1 turn clockwise", second, third] { tab.click(label) }
  wait(500ms)
  brush = position(tab, ".brush")
  expect path(tab, ".picture").all(point => point == brush)
  expect tab.texts(css(".report"))
    == ["3 wheels are jammed. Together, they pushed out the whole outline in gold."]
}

test "each bulge that's counted is painted, even one of a single point" {
  tab = open_tab("/#clef")
  click_peg(tab, 8)
  expect tab.has_text(css(".report"), "the 8 bulges in gold")

  // SVG paints nothing for a path with no second point.
  expect tab.count(css(".bulge[d*=' ']")) == 8
}

// The gold shows only where the mask has its white rectangle.
fn expect_gold_uncut(tab: BrowserTab) {
  [left, top, width, height] = ["x", "y", "width", "height"].map(
    name => numbers(tab.attribute(css("mask rect"), name) else "0")[0]
  ) else panic("there are four names")
  for point in path(tab, ".bulge-fill") {
    expect left <= point.x <= left + width and top <= point.y <= top + height
  }
}

test "a close-up shows the gold that's past the wall's edge" {
  tab = open_tab("/#{link.encode_doodle(polygon([(0, 0), (640, 0), (640, 640), (0, 640)]))}")
  slide_to(tab, 1400)
  click_peg(tab, 1)
  tab.click("Close-up")
  expect_gold_uncut(tab)
}

test "no gold is cut off, whichever corner a doodle fills and however rough its picture is" {
  (x, y) = (each(0, 640), each(0, 640))
  tab = open_tab("/#{link.encode_doodle(polygon([(x, y), (640 - x, y), (x, 640 - y)]))}")
  click_peg(tab, 1)
  for limit in [4000, 2000, 1000, 500, 200] {
    slide_to(tab, limit)
    expect_gold_uncut(tab)
  }
}
