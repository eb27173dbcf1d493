import random
import test_tabs { BrowserTab, css, open_tab }
import ../rules/link
import ../rules/presets { Preset }
import ../rules/shapes { polygon, with_checksum }
import ../testing/opening { open_square_at }
import ../testing/reading { chosen_doodle, doodle_path, jammed, own_paths, radius, triangle_path }
import ../testing/working { Move, click_peg, draw, enter, make_move, triangle }
import ./svg

with test_tabs

test "your own doodle waits in the gallery while you try a preset" {
  tab = open_square_at(500)
  expect not tab.is_visible("Yours 1")
  draw(tab, triangle)
  tab.click("Star")
  tab.click("Yours 1")
  expect doodle_path(tab) == triangle_path
}

test "both of two doodles are on offer after Back, a preset and a reload" {
  tab = open_square_at(500)
  tab.click("Rest")
  draw(tab, triangle)
  draw(tab, [(100, 300), (500, 300)])
  tab.back()
  tab.click("Star")
  tab.reload()
  expect chosen_doodle(tab) == "Star"
  expect own_paths(tab) == ["M100,300 500,300Z", triangle_path]

  tab.click("Yours 2")
  expect doodle_path(tab) == triangle_path
  expect chosen_doodle(tab) == "Yours 2"
  expect own_paths(tab) == ["M100,300 500,300Z", triangle_path]
}

test "however two tabs move about, both offer the six newest doodles that either has shown" {
  set_time_limit(120s)
  tabs = [open_tab("/"), open_tab("/")]
  preset_paths = Preset.all.map(it => svg.ring(it.doodle().corners))
  var dice = random.new(1), newest = List<Text>(), pushed_out = 0
  for _ in 0..50 {
    tab = tabs[dice.below(2)]
    move = if dice.below(2) == 0 { Move.paste_link } else { Move.all[dice.below(Move.all.size)] }
    before = doodle_path(tab)
    make_move(tab, move, polygon([(100, 100), (500, 150), (50 * dice.below(13), 450)]))

    shown = doodle_path(tab)
    if (shown != before or move == :reload)
        and not preset_paths.has(shown)
        and not newest.has(shown) {
      newest.insert(0, shown)
      if newest.size > 6 { pushed_out += 1 }
      newest.truncate(6)
    }

    for each_tab in tabs { expect own_paths(each_tab) == newest }
  }

  expect pushed_out >= 3
}

test "the gallery keeps a tinkered link's plain doodle, and choosing or drawing that starts afresh" {
  plain = link.encode_doodle(polygon(triangle))
  tab = open_tab("/#{with_checksum("500.2-100---.{plain}")}")
  expect own_paths(tab) == [triangle_path] and tab.stored_keys(:local) == ["doodle/{plain}"]
  if each(true, false) { tab.click("Yours 1") } else { draw(tab, triangle) }
  expect tab.count(css(".changed")) == 0 and tab.address() == "/#{plain}"
  tab.back()
  expect radius(tab, 2) == 100.0 and own_paths(tab) == [triangle_path]
}

test "tinkering doesn't bring back a forgotten doodle" {
  tab = open_tab("/#{link.encode_doodle(polygon(triangle))}")
  for label in ["Rest", "Forget mine", "Forget", "Tinker"] { tab.click(label) }
  enter(tab, "Size", "100")
  tab.click("Put back")
  expect own_paths(tab).is_empty()
}

// The triangle is on the wall at this tolerance, with wheel 1 jammed.
fn open_triangle(limit: Int, is_changed: Bool, browser: Str = "tab") -> BrowserTab {
  body = "{limit}.2-100---.{link.encode_doodle(polygon(triangle))}"
  tab = open_tab("/#{with_checksum(body)}", browser: browser)
  for label in ["Rest", "Tinker"] { tab.click(label) }
  if not is_changed { tab.click("Put all back") }
  click_peg(tab, 1)
  tab
}

test "whichever doodle is chosen or drawn, the tolerance is kept, within the slider's ends" {
  set_time_limit(120s)
  (limit, shown): (Int, Text) = each((4001, "40%"), (143, "1.43%"), (29, "0.3%"))
  tab = open_triangle(limit, each(false, true))
  choice = each("Star", "Yours 1", "drawn")
  if choice == "drawn" { draw(tab, triangle) } else { tab.click(choice) }
  expect tab.texts(css(".limit b")) == [shown]
}

test "choosing the unchanged doodle on the wall is just a slide to the end, or else nothing" {
  (limit, end): (Int, Text?) =
    each((4500, "home"), (4000, none), (143, none), (30, none), (20, "end"))
  (tab, slid) = (open_triangle(limit, false), open_triangle(limit, false, browser: "slid"))
  tab.click("Yours 1")
  if end is some(key) { slid.press_in("Tolerance", key) }
  expect tab.screen() == slid.screen() and jammed(tab) == ["1"]
}

test "choosing the doodle on the wall leaves its first lap alone, within the slider's ends" {
  tab = open_square_at(500)
  tab.click("Square")
  expect tab.attribute(css(".paint"), "stroke-dasharray") != "none"
}
