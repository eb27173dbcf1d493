import test_tabs { css }
import ../rules/fit { Fit }
import ../rules/presets { Preset }
import ../testing/opening { open_bench, open_fine_cat, open_square_at }
import ../testing/reading { jammed_turns, peg }
import ../testing/working { enter, slide_to, tinker }

with test_tabs

test "the rack lists the wheels, largest first" {
  expect open_square_at(500).texts(css(".pegs .turns")) == ["1 ↻", "3 ↺", "5 ↻"]
}

test "the rack lists all of a long chain's wheels, in their order" {
  expected = Fit(Preset.cat.doodle()).wheels[..205]
    .map(it => if it.turns > 0 { "{it.turns} ↻" } else { "{-it.turns} ↺" })
  expect open_fine_cat().texts(css(".pegs .turns")) == expected
}

test "the rack's heading says that its order is as built, while a changed wheel is mounted" {
  tab = open_bench()
  plain = "The wheels, largest first, with their turns in each donkey lap"
  expect tab.texts(css(".caption p")) == [plain]
  tinker(tab, 3, "Size", 50)
  expect tab.texts(css(".caption p"))
    == ["The wheels, largest first as built, with their turns in each donkey lap"]
  slide_to(tab, 1000)
  expect tab.texts(css(".caption p")) == [plain]
}

test "the rack scrolls to the picked wheel" {
  tab = open_bench()
  slide_to(tab, 30)
  for nth in [44, 20, 1] {
    enter(tab, "Wheel", "{nth}")
    (button, rack) = (tab.bounding_box(css(peg(nth))), tab.bounding_box(css(".pegs")))
    expect rack.x <= button.x and button.x + button.width <= rack.x + rack.width
  }
}

test "the keyboard moves along the rack, and jams" {
  tab = open_square_at(500)
  tab.press_in(css(peg(2)), "right")
  tab.press("enter")
  expect jammed_turns(tab) == ["5 ↻"]
}

test "Alt+Left, which is the browser's Back, doesn't move along the rack" {
  tab = open_square_at(500)
  tab.press_in(css(peg(2)), "alt+left")
  expect tab.is_focused(css(peg(2)))
}

test "the rack leaves any key that's pressed with Alt, Ctrl or Meta to the browser" {
  tab = open_square_at(500)
  for held in ["alt", "ctrl", "meta"] {
    for name in ["left", "right", "home", "end", "pageup", "pagedown"] {
      tab.press_in(css(peg(2)), "{held}+{name}")
      expect tab.is_focused(css(peg(2)))
    }
  }
}

test "a wheel lights up under the pointer, on the wall or in the rack" {
  tab = open_square_at(500)
  tab.hover(css(peg(3)))
  expect tab.count(css(".wheel.lit:nth-child(3)")) == 1
  tab.point_at(css(".wall"), 320.0, 400.0)
  expect tab.count(css(".wheel.lit")) == 1 and tab.count(css(".wheel.lit:nth-child(1)")) == 1
}

test "a wheel that was taken off under the pointer isn't lit when it comes back" {
  tab = open_square_at(500)
  tab.point_at(css(peg(3)), 10.0, 10.0)
  tab.press_in("Tolerance", "home")
  tab.hover("Rest")
  tab.press_in("Tolerance", "end")
  expect tab.count(css(".wheel.lit")) == 0
}

test "however the wheels come and go, the one that's lit is the one under the pointer" {
  tab = open_square_at(500)
  tab.click("Rest")
  tab.click("Cat")
  (is_by_slider, moves_away) = (each(true, false), each(true, false))
  for nth in [1, 6] {
    tab.point_at(css(peg(nth)), 10.0, 10.0)
    expect tab.count(css(".wheel.lit:nth-child({nth})")) == 1
    if is_by_slider { tab.press_in("Tolerance", "home") } else { tab.back() }
    tab.hover(if moves_away { css("h1") } else { css(peg(1)) })
    if is_by_slider { slide_to(tab, 500) } else { tab.forward() }

    lit = if moves_away { 0 } else { 1 }
    expect tab.count(css(".wheel.lit")) == lit and tab.count(css(".lit:first-child")) == lit
  }
}
