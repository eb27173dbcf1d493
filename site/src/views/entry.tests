import random
import test_tabs { BrowserTab, css, wait }
import ../rules/change { Dial }
import ../testing/opening { open_bench, open_on_screen }
import ../testing/reading { doodle_path, expect_pick, jammed, peg, radius, square_path }
import ../testing/working { enter, tinker }

with test_tabs

test "an entry that's ended by a click goes to the wheel that it was typed for" {
  tab = open_bench()
  tab.type("Size", "100")
  tab.click(each("Next", "Tinker"))
  expect radius(tab, 1) == 100.0 and tab.count(css(".changed")) == 1
}

test "an entry that's ended by Next is still refused in words, until the doodle changes" {
  tab = open_bench()
  tab.type("Size", "500")
  tab.click("Next")
  expect tab.texts(css(".refusal")) == ["Size must be a whole number from 1 to 300."]
  tab.click("Star")
  expect not tab.has_text(css(".bench"), "must be")
}

// All of the square's wheels start at 225, and Back doesn't take the focus from a field.
test "an unfinished entry doesn't pass to another wheel" {
  tab = open_bench()
  tinker(tab, 2, "Size", 100)
  tab.click("Square")
  tab.click("Next")
  tab.type("Start", "45")
  tab.back()
  tab.click("Rest")
  expect tab.value("Wheel") == "1" and tab.value("Start") == "225"
}

test "an arrow key drops a typed number, and steps from the value before" {
  tab = open_bench()
  expect tab.value("Size") == "229.3"
  tab.type("Size", "100")
  (key, size): (Text, F64) = each(("up", 230.0), ("down", 229.0))
  tab.press(key)
  expect tab.value("Size") == "{size}" and radius(tab, 1) == size
}

test "a finger's tap jams the wheel whose size has just been typed, and a second frees it" {
  tab = open_bench()
  tab.type("Size", "200")
  for expected in ["1", ""] {
    tab.finger_down(css(".wall"), 380.0, 380.0)
    tab.finger_up()
    wait(500ms)
    expect jammed(tab).join(" ") == expected and radius(tab, 1) == 200.0
  }
}

test "a number that's typed before a finger draws is still there after Back" {
  tab = open_bench()
  tab.type("Size", "200")
  tab.finger_down(css(".wall"), 100.0, 100.0)
  tab.finger_move(css(".wall"), 400.0, 400.0)
  tab.finger_up()
  expect doodle_path(tab) != square_path
  tab.back()
  expect doodle_path(tab) == square_path and radius(tab, 1) == 200.0
}

test "a click from the wheel's number into a field picks the wheel, and lands in the field" {
  tab = open_bench()
  tab.type("Wheel", "2")
  tab.click("Size")
  expect tab.is_focused("Size") and tab.value("Size") == "25.5"
}

// The point that's this share of the way along a control.
fn along(tab: BrowserTab, target: Str, share: F64) -> (F64, F64) {
  box = tab.bounding_box(target)
  (box.width * share, box.height / 2.0)
}

fn press_at(tab: BrowserTab, target: Str, point: (F64, F64), by_touch: Bool) {
  if by_touch {
    tab.finger_down(target, point.0, point.1)
  } else {
    tab.point_at(target, point.0, point.1)
    tab.pointer_down()
  }
}

fn drag_to(tab: BrowserTab, target: Str, point: (F64, F64), by_touch: Bool) {
  if by_touch {
    tab.finger_move(target, point.0, point.1)
  } else {
    tab.point_at(target, point.0, point.1)
  }
}

fn let_go(tab: BrowserTab, by_touch: Bool) {
  if by_touch { tab.finger_up() } else { tab.pointer_up() }
}

fn dials(tab: BrowserTab) -> List<F64> {
  Dial.all.map(dial => tab.value(dial.label).to_float() else panic("a dial shows a number"))
}

test "a click on a slider changes the wheel whose number has just been typed" {
  set_time_limit(120s)
  tab = open_bench()
  enter(tab, "Size", "200")
  tab.type("Wheel", "5")
  (dial, about, within) =
    each((Dial.size, 95.0, 5.0), (Dial.turns, 10.5, 0.5), (Dial.start, 113.0, 7.0))
  slider = "{dial.label} slider"
  press_at(tab, slider, along(tab, slider, 1.0 / 3.0), false)
  tab.pointer_up()
  expect_pick(tab, 5)

  var fifth: List<F64> = [2.8, 9.0, 225.0]
  fifth[Int(dial)] = dials(tab)[Int(dial)]
  expect dials(tab) == fifth and fifth[Int(dial)].is_near(about, within)

  tab.reload()
  tab.click("Tinker")
  expect dials(tab) == [200.0, 1.0, 225.0]
  enter(tab, "Wheel", "5")
  expect dials(tab) == fifth
}

test "all of a drag goes to the wheel whose number has just been typed" {
  tab = open_bench()
  enter(tab, "Size", "200")
  tab.type("Wheel", "5")
  (slider, by_touch) = ("Size slider", each(false, true))
  always(
    () => radius(tab, 1) == 200.0,
    () => {
      press_at(tab, slider, along(tab, slider, 1.0 / 3.0), by_touch)
      drag_to(tab, slider, along(tab, slider, 1.0 / 6.0), by_touch)
      let_go(tab, by_touch)
    },
  )

  expect_pick(tab, 5)
  expect 35.0 <= radius(tab, 5) <= 55.0 and dials(tab) == [radius(tab, 5), 9.0, 225.0]
}

test "if the typed number is refused, the pick stays, and a slider changes the picked wheel" {
  tab = open_bench()
  tab.click("Next")
  tab.type("Wheel", "9")
  (slider, by_touch) = ("Size slider", each(false, true))
  press_at(tab, slider, along(tab, slider, 1.0 / 3.0), by_touch)
  expect_pick(tab, 2)
  let_go(tab, by_touch)
  expect radius(tab, 2).is_near(95.0, 5.0) and tab.count(css(".changed")) == 1
}

// A button is pressed near its top, so that the press misses if the page shifts under it.
fn use_control(tab: BrowserTab, target: Str, by_touch: Bool) {
  if target == css(".wall") {
    press_at(tab, target, (380.0, 380.0), by_touch)
  } else if target.ends_with("slider") or target == "Tolerance" {
    press_at(tab, target, along(tab, target, 0.3), by_touch)
    drag_to(tab, target, along(tab, target, 0.7), by_touch)
  } else {
    press_at(tab, target, (along(tab, target, 0.5).0, 3.0), by_touch)
  }

  let_go(tab, by_touch)
  wait(600ms)
}

test "whatever is clicked or touched after a number is typed, it's as if Enter had come first" {
  set_time_limit(240s)
  (by_touch, types_wheel) = (each(false, true), each(false, true))

  // On a screen as narrow as a phone's, an entry can scroll the rack and move the gallery down.
  hasty = open_on_screen(360, 1600, address: "/#square", has_less_motion: true, browser: "hasty")
  careful = open_on_screen(360, 1600, address: "/#square", has_less_motion: true)
  for tab in [hasty, careful] { tab.click("Tinker") }

  controls: List<Text> = [
    "Star", "Square", css(peg(3)), css(".wall"), "Size slider", "Turns slider", "Start slider",
    "Counterclockwise", "Put back", "Tolerance", "Previous", "Turns", "More", "Put all back",
  ]

  var dice = random.new(1)
  for control in controls {
    field = if types_wheel { "Wheel" } else { ["Size", "Start"][dice.below(2)] }

    // Some of these are out of range.
    typed = if types_wheel { 5 + dice.below(5) } else { dice.below(400) }
    hasty.type(field, "{typed}")
    enter(careful, field, "{typed}")
    for tab in [hasty, careful] { use_control(tab, control, by_touch) }
    expect hasty.screen() == careful.screen()
  }
}
