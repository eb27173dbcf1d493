// Helpers that work the page's controls. Wheels are counted from 1, as they are on the page.
import test_tabs { BrowserTab, css, wait }
import ../rules/doodle { Doodle }
import ../rules/link
import ../rules/tolerance
import ../rules/vector { Vector }
import ./reading { peg }

pub fn slide_to(tab: BrowserTab, limit: tolerance.Stray) {
  tab.type("Tolerance", "{tolerance.stops.find(limit) else panic("the slider has no such stop")}")
}

// Jams a wheel, or frees it, by its button in the rack.
pub fn click_peg(tab: BrowserTab, nth: Int) { tab.click(css(peg(nth))) }

// By default, the machine has glided to its place by the time that this returns.
pub fn click_peg_and_wait(tab: BrowserTab, nth: Int, time: Duration = 500ms) {
  click_peg(tab, nth)
  wait(time)
}

pub fn enter(tab: BrowserTab, field: Str, text: Str) {
  tab.type(field, text)
  tab.press("enter")
}

pub fn tinker(tab: BrowserTab, nth: Int, field: Str, number: Int) {
  enter(tab, "Wheel", "{nth}")
  enter(tab, field, "{number}")
}

// Presses at the first corner and drags through the rest, without letting go.
pub fn trace_out(tab: BrowserTab, corners: [(Int, Int)]) {
  for index, (x, y) in corners {
    tab.point_at(css(".wall"), F64(x), F64(y))
    if index == 0 { tab.pointer_down() }
  }
}

pub fn draw(tab: BrowserTab, corners: [(Int, Int)]) {
  trace_out(tab, corners)
  tab.pointer_up()
}

pub fn tap_wall(tab: BrowserTab, point: Vector) {
  tab.point_at(css(".wall"), point.x, point.y)
  tab.pointer_down()
  tab.pointer_up()
}

// The ways of going from one doodle to another.
pub type Move = choose_star | choose_square | paste_link | paste_broken_link | back | reload

pub fn make_move(tab: BrowserTab, move: Move, pasted: Doodle) {
  match move {
    :choose_star => tab.click("Star")
    :choose_square => tab.click("Square")
    :paste_link => tab.visit("/#{link.encode_doodle(pasted)}")
    :paste_broken_link => tab.visit("/#oops")
    :back => if tab.address() != "/" { tab.back() }
    :reload => tab.reload()
  }
}

pub const triangle = [(100, 100), (500, 150), (250, 450)]
