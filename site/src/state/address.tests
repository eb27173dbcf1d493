import random
import test_tabs { BrowserTab, css, open_tab }
import ../rules/link
import ../rules/shapes { bare_link, polygon, shuttle_link, with_checksum }
import ../testing/opening { open_bench, open_square_at }
import ../testing/reading {
  chosen_doodle, doodle_path, is_on_diagonal, jammed, own_paths, path, position, radius,
  square_path, triangle_path,
}
import ../testing/working { Move, click_peg, draw, make_move, slide_to, tinker, triangle }

with test_tabs

const unreadable = "The doodle in that link couldn’t be read."
const too_long = "The doodle in that link is too long for the wheels to follow."

test "a reload keeps the doodle, and Back brings back the one before" {
  tab = open_square_at(500)
  draw(tab, triangle)
  tab.reload()
  expect doodle_path(tab) == triangle_path
  tab.back()
  expect doodle_path(tab) == square_path
}

test "a friend who opens the link sees the same doodle" {
  tab = open_square_at(500)
  draw(tab, triangle)
  tab.click("Copy link")
  copied = tab.copied() else panic("nothing was copied")
  (_, some(fragment)) = copied.cut('#') else panic("the link has no doodle")
  expect doodle_path(open_tab("/#{fragment}", browser: "friend")) == triangle_path
}

test "Copy link says that it copied, and a preset's link ends with its name" {
  tab = open_bench()
  tab.click("Copy link")
  expect tab.is_visible("Copied a link to this doodle.")
  expect tab.copied()?.ends_with("#square") == true
}

test "a broken link says so, and shows the cat" {
  tab = open_tab("/#oops")
  expect tab.is_visible(unreadable)
  expect chosen_doodle(tab) == "Cat"
}

test "a link whose line would get no wheels is refused as too long" {
  tab = open_tab("/#{shuttle_link(512)}")
  expect tab.is_visible(too_long)
  expect chosen_doodle(tab) == "Cat" and tab.texts(css(".count")) == ["33 wheels"]
}

test "a link that runs to and fro 512 times is too long, unless its checksum is wrong" {
  tab = open_tab("/#star")
  (text, message) =
    each((with_checksum(shuttle_link(512)), too_long), ("00000000.{shuttle_link(512)}", unreadable))
  tab.visit("/#{text}")
  expect tab.is_visible(message) and tab.count(css(".toast")) == 1
  expect chosen_doodle(tab) == "Star" and tab.address() == "/#star"
  expect tab.count(css(".gallery button")) == 6
}

test "a refused link is called too long just when it's whole, and the wheels can't follow it" {
  square = [(100, 120), (500, 120), (500, 520), (100, 520)]
  (body, if_whole) = each(
    (shuttle_link(256), too_long),
    (bare_link(square, 128), too_long),
    (bare_link([(200, 300), (500, 300), (100, 300)], 128), too_long),
    (bare_link([(100, 300), (139, 300)], 512), unreadable),
    (bare_link([(100, 300)], 1), unreadable),
    (bare_link(square, 501), unreadable),
  )

  whole = with_checksum(body)
  (text, message): (Text, Text) =
    each((whole, if_whole), (body, if_whole), (whole[..whole.size - 1], unreadable))
  tab = open_tab("/#{text}")
  expect tab.is_visible(message) and tab.count(css(".toast")) == 1
}

test "after a broken link, Copy link shares the doodle that's on the wall" {
  tab = open_square_at(500)
  tab.visit("/#oops")
  tab.click("Copy link")
  expect doodle_path(tab) == square_path and tab.copied()?.ends_with("/#square") == true
}

test "after a broken link, a reload keeps the doodle that's on the wall" {
  tab = open_square_at(500)
  tab.visit("/#oops")
  tab.reload()
  expect doodle_path(tab) == square_path
}

test "however you move about, the address holds the doodle that's on the wall" {
  set_time_limit(120s)
  tab = open_tab("/")

  // Each kind of move follows each other kind.
  for move in Move.all.flat_map(first => Move.all.flat_map(second => [first, second])) {
    make_move(tab, move, polygon(triangle))
    address = tab.address()
    expect link.decode_doodle(address.cut('#').1 else "").corners == path(tab, ".doodle")
  }
}

test "a reload keeps the tolerance, and the changes of a wheel that's off the wall" {
  tab = open_bench()
  tinker(tab, 3, "Size", 50)
  expect is_on_diagonal(position(tab, ".brush"), 96.2)
  slide_to(tab, 1000)
  expect tab.value("Wheel") == "2"
  expect tab.texts(css(".tally")) == ["1 wheel is changed, and is off the wall."]
  expect tab.has_text(css(".verdict"), "7.03%") and not tab.has_text(css(".verdict"), "tinkered")

  tab.reload()
  expect tab.texts(css(".limit")) == ["Tolerance 10%"]
  slide_to(tab, 200)
  expect is_on_diagonal(path(tab, ".picture")[0], 96.2)
  expect tab.has_text(css(".verdict"), "10.69% as tinkered")
}

fn copied_address(tab: BrowserTab) -> Text {
  tab.click("Copy link")
  copied = tab.copied() else panic("nothing was copied")
  "/#{copied.cut('#').1 else panic("the link has no doodle")}"
}

test "a tinkered link opens in another browser, and tinkering adds no steps to Back" {
  tab = open_bench()
  slide_to(tab, 500)
  for size in [60, 100] { tinker(tab, 2, "Size", size) }
  copied = copied_address(tab)

  friend = open_tab(copied, browser: "friend")
  expect friend.texts(css(".count, .limit")) == ["3 wheels", "Tolerance 5%"]
  expect is_on_diagonal(path(friend, ".picture")[0], 80.7) and own_paths(friend).is_empty()
  expect path(friend, ".picture") == path(tab, ".picture")

  tab.click("Square")
  expect tab.texts(css(".tally")) == ["No wheel is changed."] and tab.address() == "/#square"
  tab.back()
  expect radius(tab, 2) == 100.0 and tab.address() == copied
  tab.back()
  expect chosen_doodle(tab) == "Cat"
  expect tab.count(css(".changed")) == 0
}

test "a tinkered link that's cut short leaves the wall, its jams and its address as they were" {
  tab = open_bench()
  tinker(tab, 2, "Size", 100)
  copied = copied_address(tab)
  tinker(tab, 3, "Turns", 2)
  click_peg(tab, 1)
  (line, address) = (path(tab, ".picture"), tab.address())
  tab.visit(copied[..copied.size - 3])
  expect tab.is_visible(unreadable)
  expect path(tab, ".picture") == line and jammed(tab) == ["1"] and tab.address() == address
}

test "a link whose tolerance would mount no wheel leaves the wall and the gallery as they were" {
  tab = open_square_at(500)
  tab.visit("/#{with_checksum("9000.2-100---.{link.encode_doodle(polygon(triangle))}")}")
  expect tab.is_visible(unreadable) and tab.address() == "/#square"
  expect doodle_path(tab) == square_path and own_paths(tab).is_empty()
}

// A browser ignores changes of address once they've come too fast.
test "the last of hundreds of quick steps is the one that a reload or Back finds" {
  set_time_limit(120s)
  tab = open_bench()
  slide_to(tab, 1400)
  tab.press_in("Size slider", "home")
  tab.key_down("right")
  for _ in 0..208 { tab.key_repeat("right") }
  tab.key_up("right")
  tab.click("Star")
  tab.back()
  expect radius(tab, 1) == 210.0
  tab.press_in("Size slider", "right")
  tab.reload()
  expect radius(tab, 1) == 211.0
}

type Fiddle = resize | reverse_turns | jam | slide | put_back | choose | back

test "however you tinker and move about, the address opens to your picture with its wheels free" {
  set_time_limit(120s)
  (tab, friend) = (open_bench(), open_tab("/", browser: "friend"))
  friend.click("Rest")
  var dice = random.new(1), compared = 0
  for _ in 0..40 {
    nth = 1 + dice.below(tab.count(css(".pegs button")))
    match Fiddle.all[dice.below(Fiddle.all.size)] {
      :resize => tinker(tab, nth, "Size", 1 + dice.below(300))
      :reverse_turns => tab.click(css(".bench [aria-pressed=false]"))
      :jam => click_peg(tab, nth)
      :slide => slide_to(tab, [200, 500, 1000][dice.below(3)])
      :put_back => tab.press_in("Put back", "enter")
      :choose => tab.click("Square")
      :back => if tab.address() == "/#square" { tab.back() }
    }

    if tab.texts(css(".tally")) == ["No wheel is changed."] {
      expect not tab.address().has('.')
      continue
    }

    if friend.address() != tab.address() { friend.visit(tab.address()) }
    free_line = path(tab, if jammed(tab).is_empty() { ".picture" } else { ".earlier" })
    expect path(friend, ".picture") == free_line and jammed(friend).is_empty()
    compared += 1
  }

  expect compared >= 15
}
