import random
import test_tabs { BrowserTab, css, open_tab }
import ../rules/link
import ../rules/presets { Preset }
import ../rules/shapes { bare_link, polygon, shuttle_link, with_checksum }
import ../testing/opening { open_bench, open_square_at }
import ../testing/reading { chosen_doodle, doodle_path, is_on_diagonal, jammed, own_paths, path, position, radius, square_path, triangle_path }
import ../testing/working { click_peg, draw, enter, slide_to, tinker, triangle }
import ../views/svg

with test_tabs

const unreadable = "The doodle in that link couldn’t be read."
const too_long = "The doodle in that link is too long for the wheels to follow."

test "a reload keeps the doodle, and Back brings back the one before" {
  tab = open_square_at(500)
  draw(tab, triangle)
  tab.reload()
  expect doodle_path(tab) == triangle_path
  tab.back()
  expect doodle_path(tab) == square_path
}

test "your own doodle waits in the gallery while you try a preset" {
  tab = open_square_at(500)
  expect not tab.is_visible("Yours 1")
  draw(tab, triangle)
  tab.click("Star")
  tab.click("Yours 1")
  expect doodle_path(tab) == triangle_path
}

test "both of two doodles are on offer after Back, a preset and a reload" {
  tab = open_square_at(500)
  tab.click("Rest")
  draw(tab, triangle)
  draw(tab, [(100, 300), (500, 300)])
  tab.back()
  tab.click("Star")
  tab.reload()
  expect chosen_doodle(tab) == "Star"
  expect own_paths(tab) == ["M100,300 500,300Z", triangle_path]

  tab.click("Yours 2")
  expect doodle_path(tab) == triangle_path
  expect chosen_doodle(tab) == "Yours 2"
  expect own_paths(tab) == ["M100,300 500,300Z", triangle_path]
}

test "a friend who opens the link sees the same doodle" {
  tab = open_square_at(500)
  draw(tab, triangle)
  tab.click("Copy link")
  copied = tab.copied() else panic("nothing was copied")
  (_, some(fragment)) = copied.cut('#') else panic("the link has no doodle")
  expect doodle_path(open_tab("/#{fragment}", browser: "friend")) == triangle_path
}

test "Copy link says that it copied, and a preset's link ends with its name" {
  tab = open_bench()
  tab.click("Copy link")
  expect tab.is_visible("Copied a link to this doodle.")
  expect tab.copied()?.ends_with("#square") == true
}

test "a broken link says so, and shows the cat" {
  tab = open_tab("/#oops")
  expect tab.is_visible(unreadable)
  expect chosen_doodle(tab) == "Cat"
}

test "a link whose line would get no wheels is refused as too long" {
  tab = open_tab("/#{shuttle_link(512)}")
  expect tab.is_visible(too_long)
  expect chosen_doodle(tab) == "Cat" and tab.texts(css(".count")) == ["33 wheels"]
}

test "a link that runs to and fro 512 times is too long, unless its checksum is wrong" {
  tab = open_tab("/#star")
  (text, message) =
    each((with_checksum(shuttle_link(512)), too_long), ("00000000.{shuttle_link(512)}", unreadable))
  tab.visit("/#{text}")
  expect tab.is_visible(message) and tab.count(css(".toast")) == 1
  expect chosen_doodle(tab) == "Star" and tab.address() == "/#star"
  expect tab.count(css(".gallery button")) == 6
}

test "a refused link is called too long just when it's whole, and the wheels can't follow it" {
  square = [(100, 120), (500, 120), (500, 520), (100, 520)]
  (body, if_whole) = each(
    (shuttle_link(256), too_long),
    (bare_link(square, 128), too_long),
    (bare_link([(200, 300), (500, 300), (100, 300)], 128), too_long),
    (bare_link([(100, 300), (139, 300)], 512), unreadable),
    (bare_link([(100, 300)], 1), unreadable),
    (bare_link(square, 501), unreadable),
  )

  whole = with_checksum(body)
  (text, message): (Text, Text) =
    each((whole, if_whole), (body, if_whole), (whole[..whole.size - 1], unreadable))
  tab = open_tab("/#{text}")
  expect tab.is_visible(message) and tab.count(css(".toast")) == 1
}

test "after a broken link, Copy link shares the doodle that's on the wall" {
  tab = open_square_at(500)
  tab.visit("/#oops")
  tab.click("Copy link")
  expect doodle_path(tab) == square_path and tab.copied()?.ends_with("/#square") == true
}

test "after a broken link, a reload keeps the doodle that's on the wall" {
  tab = open_square_at(500)
  tab.visit("/#oops")
  tab.reload()
  expect doodle_path(tab) == square_path
}

type Move = choose_star | choose_square | paste_link | paste_broken_link | back | reload

fn make(move: Move, tab: BrowserTab, pasted: Doodle) {
  match move {
    :choose_star => tab.click("Star")
    :choose_square => tab.click("Square")
    :paste_link => tab.visit("/#{link.encode(pasted)}")
    :paste_broken_link => tab.visit("/#oops")
    :back => if tab.address() != "/" { tab.back() }
    :reload => tab.reload()
  }
}

test "however you move about, the address holds the doodle that's on the wall" {
  set_time_limit(120s)
  tab = open_tab("/")

  // Each kind of move follows each other kind.
  for move in Move.all.flat_map(first => Move.all.flat_map(second => [first, second])) {
    make(move, tab, polygon(triangle))
    address = tab.address()
    expect link.decode(address.cut('#').1 else "").corners == path(tab, ".doodle")
  }
}

test "however two tabs move about, both offer the six newest doodles that either has shown" {
  set_time_limit(120s)
  tabs = [open_tab("/"), open_tab("/")]
  ready_made = Preset.all.map(it => svg.ring(it.doodle().corners))
  var dice = random.new(1), newest = List<Text>(), pushed_out = 0
  for _ in 0..50 {
    tab = tabs[dice.below(2)]
    move = if dice.below(2) == 0 { Move.paste_link } else { Move.all[dice.below(Move.all.size)] }
    before = doodle_path(tab)
    make(move, tab, polygon([(100, 100), (500, 150), (50 * dice.below(13), 450)]))

    shown = doodle_path(tab)
    if (shown != before or move == :reload)
        and not ready_made.has(shown)
        and not newest.has(shown) {
      newest.insert(0, shown)
      if newest.size > 6 { pushed_out += 1 }
      newest.truncate(6)
    }

    for each_tab in tabs { expect own_paths(each_tab) == newest }
  }

  expect pushed_out >= 3
}

test "a reload keeps the tolerance, and the changes of a wheel that's off the wall" {
  tab = open_bench()
  tinker(tab, 3, "Size", 50)
  expect is_on_diagonal(position(tab, ".brush"), 96.2)
  slide_to(tab, 1000)
  expect tab.value("Wheel") == "2"
  expect tab.texts(css(".tally")) == ["1 wheel is changed, and is off the wall."]
  expect tab.has_text(css(".verdict"), "7.03%") and not tab.has_text(css(".verdict"), "tinkered")

  tab.reload()
  expect tab.texts(css(".limit")) == ["Tolerance 10%"]
  slide_to(tab, 200)
  expect is_on_diagonal(path(tab, ".picture")[0], 96.2)
  expect tab.has_text(css(".verdict"), "10.69% as tinkered")
}

fn copied_address(tab: BrowserTab) -> Text {
  tab.click("Copy link")
  copied = tab.copied() else panic("nothing was copied")
  "/#{copied.cut('#').1 else panic("the link has no doodle")}"
}

test "a tinkered link opens in another browser, and tinkering adds no steps to Back" {
  tab = open_bench()
  slide_to(tab, 500)
  for size in [60, 100] { tinker(tab, 2, "Size", size) }
  copied = copied_address(tab)

  friend = open_tab(copied, browser: "friend")
  expect friend.texts(css(".count, .limit")) == ["3 wheels", "Tolerance 5%"]
  expect is_on_diagonal(path(friend, ".picture")[0], 80.7) and own_paths(friend).is_empty()
  expect path(friend, ".picture") == path(tab, ".picture")

  tab.click("Square")
  expect tab.texts(css(".tally")) == ["No wheel is changed."] and tab.address() == "/#square"
  tab.back()
  expect radius(tab, 2) == 100.0 and tab.address() == copied
  tab.back()
  expect chosen_doodle(tab) == "Cat"
  expect tab.count(css(".changed")) == 0
}

test "a tinkered link that's cut short leaves the wall, its jams and its address as they were" {
  tab = open_bench()
  tinker(tab, 2, "Size", 100)
  copied = copied_address(tab)
  tinker(tab, 3, "Turns", 2)
  click_peg(tab, 1)
  (line, address) = (path(tab, ".picture"), tab.address())
  tab.visit(copied[..copied.size - 3])
  expect tab.is_visible(unreadable)
  expect path(tab, ".picture") == line and jammed(tab) == ["1"] and tab.address() == address
}

test "a link whose tolerance would mount no wheel leaves the wall and the gallery as they were" {
  tab = open_square_at(500)
  tab.visit("/#{with_checksum("9000.2-100---.{link.encode(polygon(triangle))}")}")
  expect tab.is_visible(unreadable) and tab.address() == "/#square"
  expect doodle_path(tab) == square_path and own_paths(tab).is_empty()
}

test "the gallery keeps a tinkered link's plain doodle, and choosing or drawing that starts afresh" {
  plain = link.encode(polygon(triangle))
  tab = open_tab("/#{with_checksum("500.2-100---.{plain}")}")
  expect own_paths(tab) == [triangle_path] and tab.stored_keys(:local) == ["doodle/{plain}"]
  if each(true, false) { tab.click("Yours 1") } else { draw(tab, triangle) }
  expect tab.count(css(".changed")) == 0 and tab.address() == "/#{plain}"
  tab.back()
  expect radius(tab, 2) == 100.0 and own_paths(tab) == [triangle_path]
}

// The triangle is on the wall at this tolerance, with wheel 1 jammed.
fn open_triangle(limit: Int, is_changed: Bool, browser: Str = "tab") -> BrowserTab {
  body = "{limit}.2-100---.{link.encode(polygon(triangle))}"
  tab = open_tab("/#{with_checksum(body)}", browser: browser)
  for label in ["Rest", "Tinker"] { tab.click(label) }
  if not is_changed { tab.click("Put all back") }
  click_peg(tab, 1)
  tab
}

test "whichever doodle is chosen or drawn, the tolerance is kept, within the slider's ends" {
  set_time_limit(120s)
  (limit, shown): (Int, Text) = each((4001, "40%"), (143, "1.43%"), (29, "0.3%"))
  tab = open_triangle(limit, each(false, true))
  choice = each("Star", "Yours 1", "drawn")
  if choice == "drawn" { draw(tab, triangle) } else { tab.click(choice) }
  expect tab.texts(css(".limit b")) == [shown]
}

test "choosing the unchanged doodle on the wall is just a slide to the end, or else nothing" {
  (limit, end): (Int, Text?) =
    each((4500, "home"), (4000, none), (143, none), (30, none), (20, "end"))
  (tab, slid) = (open_triangle(limit, false), open_triangle(limit, false, browser: "slid"))
  tab.click("Yours 1")
  if end is some(key) { slid.press_in("Tolerance", key) }
  expect tab.screen() == slid.screen() and jammed(tab) == ["1"]
}

test "choosing the doodle on the wall leaves its first lap alone, within the slider's ends" {
  tab = open_square_at(500)
  tab.click("Square")
  expect tab.attribute(css(".paint"), "stroke-dasharray") != "none"
}

test "tinkering doesn't bring back a forgotten doodle" {
  tab = open_tab("/#{link.encode(polygon(triangle))}")
  for label in ["Rest", "Forget mine", "Forget", "Tinker"] { tab.click(label) }
  enter(tab, "Size", "100")
  tab.click("Put back")
  expect own_paths(tab).is_empty()
}

// A browser ignores changes of address once they've come too fast.
test "the last of hundreds of quick steps is the one that a reload or Back finds" {
  set_time_limit(120s)
  tab = open_bench()
  slide_to(tab, 1400)
  tab.press_in("Size slider", "home")
  tab.key_down("right")
  for _ in 0..208 { tab.key_repeat("right") }
  tab.key_up("right")
  tab.click("Star")
  tab.back()
  expect radius(tab, 1) == 210.0
  tab.press_in("Size slider", "right")
  tab.reload()
  expect radius(tab, 1) == 211.0
}

type Fiddle = resize | reverse_turns | jam | slide | put_back | choose | back

test "however you tinker and move about, the address opens to your picture with its wheels free" {
  set_time_limit(120s)
  (tab, friend) = (open_bench(), open_tab("/", browser: "friend"))
  friend.click("Rest")
  var dice = random.new(1), compared = 0
  for _ in 0..40 {
    nth = 1 + dice.below(tab.count(css(".pegs button")))
    match Fiddle.all[dice.below(Fiddle.all.size)] {
      :resize => tinker(tab, nth, "Size", 1 + dice.below(300))
      :reverse_turns => tab.click(css(".bench [aria-pressed=false]"))
      :jam => click_peg(tab, nth)
      :slide => slide_to(tab, [200, 500, 1000][dice.below(3)])
      :put_back => tab.press_in("Put back", "enter")
      :choose => tab.click("Square")
      :back => if tab.address() == "/#square" { tab.back() }
    }

    if tab.texts(css(".tally")) == ["No wheel is changed."] {
      expect not tab.address().has('.')
      continue
    }

    if friend.address() != tab.address() { friend.visit(tab.address()) }
    free_line = path(tab, if jammed(tab).is_empty() { ".picture" } else { ".earlier" })
    expect path(friend, ".picture") == free_line and jammed(friend).is_empty()
    compared += 1
  }

  expect compared >= 15
}
