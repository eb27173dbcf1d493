import test_tabs { BrowserTab, css, wait }
import ../rules/vector { Vector }
import ../testing/opening { open_square_at }
import ../testing/reading { axle, is_on_diagonal, path, position, rope_end, square_middle }
import ../testing/working { click_peg_and_wait, slide_to, tap_wall }

with test_tabs

test "a jam sets the machine back, and a tap where its cross now shows undoes that" {
  tab = open_square_at(200, is_resting: true)
  brush = position(tab, ".brush")
  expect tab.count(css(".pegs button")) == 8 and is_on_diagonal(brush, 125.0)

  click_peg_and_wait(tab, 2)
  expect is_on_diagonal(axle(tab, 1), 338.0) and rope_end(tab).distance_to(axle(tab, 1)) < 0.2
  expect is_on_diagonal(position(tab, ".brush"), 143.1)
  expect path(tab, ".picture")[0] == position(tab, ".brush")
  expect path(tab, ".earlier")[0] == brush and tab.count(css(".bulge")) == 4
  expect tab.is_visible("The dots trace the earlier picture. The blue line is what’s left.")

  tap_wall(tab, axle(tab, 2))
  wait(500ms)
  expect axle(tab, 1) == square_middle and position(tab, ".brush") == brush
}

fn blue_and_gold(tab: BrowserTab) -> List<List<Vector>> {
  [".picture", ".bulge-fill", "mask path", ".earlier + .bulge"].map(it => path(tab, it))
}

test "the blue line and the gold are the same, whenever the wheel was jammed" {
  (early, late) = (open_square_at(200, is_resting: true), open_square_at(200, is_resting: true))
  click_peg_and_wait(early, 2)
  late.click("Amble")
  wait(each(700ms, 2s))
  click_peg_and_wait(late, 2)
  expect axle(late, 1).distance_to(square_middle).is_near(25.5, 0.05)
    and axle(late, 1) != axle(early, 1)
  expect blue_and_gold(late) == blue_and_gold(early)
}

test "the machine comes forward as the slider takes its jammed wheels off" {
  tab = open_square_at(200, is_resting: true)
  click_peg_and_wait(tab, 2)
  click_peg_and_wait(tab, 3)
  expect is_on_diagonal(axle(tab, 1), 344.5)
  slide_to(tab, 1000)
  wait(500ms)
  expect tab.count(css(".wheel")) == 2 and is_on_diagonal(axle(tab, 1), 338.0)
  slide_to(tab, 1400)
  wait(500ms)
  expect tab.count(css(".wheel")) == 1 and axle(tab, 1) == square_middle
  expect tab.count(css(".bulge, .bulge-fill")) == 0
}

test "a close-up follows the brush of a machine that sits far back" {
  tab = open_square_at(200, is_resting: true)
  click_peg_and_wait(tab, 1)
  expect is_on_diagonal(position(tab, ".wheel.jammed"), 482.1)
  expect is_on_diagonal(position(tab, ".brush"), 287.2)
  tab.click("Close-up")
  expect is_on_diagonal(position(tab, ".brush") * 5.0 + position(tab, ".wall .close"), 320.0)
}
