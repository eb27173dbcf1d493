import test_tabs { BrowserTab, css, open_tab, wait }
import ../rules/link
import ../rules/shapes { bow_tie, with_checksum, zigzag }
import ../rules/vector { Vector }
import ../testing/opening { open_bench, open_on_screen, open_square_at }
import ../testing/reading {
  attribute, chosen_doodle, count_and_tolerance, is_circle, is_on_diagonal, jammed, numbers, path,
  position, thumb,
}
import ../testing/working { click_peg, slide_to, tinker }

with test_tabs

// The address of a square at this tolerance, which only a tinkered link can hold.
fn tinkered_square(limit: Int) -> Text { "/#{with_checksum("{limit}.2-100---.square")}" }

test "the thumb shows at the nearest stop, and the rougher on a tie" {
  (limit, shown, stop): (Int, Text, Int) = each(
    (143, "10 wheels at 1.43%", 140),
    (130, "11 wheels at 1.3%", 140),
    (4713, "1 wheel at 47.13%", 4000),
    (29, "45 wheels at 0.29%", 30),
  )
  tab = open_tab(tinkered_square(limit))
  expect count_and_tolerance(tab) == shown and thumb(tab) == stop
}

test "an arrow key goes to the next stop that way, if there is one, and Home and End to the ends" {
  (from, keys, to): (Int, List<Text>, Int) = each(
    (200, ["left", "down"], 220),
    (200, ["right", "up"], 180),
    (143, ["left", "down"], 160),
    (143, ["right", "up"], 140),
    (4713, ["left"], 4713),
    (4713, ["right", "home"], 4000),
    (29, ["left", "end"], 30),
    (29, ["right"], 29),
  )
  tab = open_tab("/")
  for key in keys {
    tab.visit(tinkered_square(from))
    tab.press_in("Tolerance", key)
    expect tab.texts(css(".limit b")) == [percent(to)] and tab.address() == tinkered_square(to)
  }
}

// Returns the count and the tolerance after each click.
fn figures_after(tab: BrowserTab, labels: [Str]) -> List<Text> {
  var found = List<Text>()
  for label in labels {
    tab.click(label)
    found.push(count_and_tolerance(tab))
  }

  found
}

fn is_brush_at(tab: BrowserTab, at: F64) -> Bool {
  wait(500ms)
  is_on_diagonal(position(tab, ".brush"), at)
}

test "More adds a wheel at a time, and Fewer gives back the line, all at the plain address" {
  tab = open_square_at(200, is_resting: true)
  line = path(tab, ".picture")
  always(
    () => tab.address() == "/#square",
    () => {
      expect figures_after(tab, ["More"]) == ["9 wheels at 1.59%"] and is_brush_at(tab, 124.5)
      expect figures_after(tab, ["More", "Fewer", "Fewer"])
        == ["10 wheels at 1.43%", "9 wheels at 1.59%", "8 wheels at 1.79%"]
    },
  )

  expect path(tab, ".picture") == line
  dashed_line = numbers(attribute(tab, ".threshold", "d"))[1]
  expect dashed_line == numbers(attribute(tab, ".chosen", "y"))[0]
  tab.back()
  expect tab.address() == "/"
}

test "Fewer goes down to one wheel, and is then off" {
  tab = open_square_at(200, is_resting: true)
  for shown in ["2.04%", "2.38%", "2.86%", "3.57%", "4.74%", "7.03%", "13.4%"] {
    expect not tab.is_disabled("Fewer")
    tab.press_in("Fewer", "enter")
    expect tab.texts(css(".limit b")) == [shown]
  }

  expect is_circle(path(tab, ".picture"), Vector(320.0, 320.0), 229.3)
  expect tab.is_disabled("Fewer") and tab.is_focused("Fewer")
  tab.press("enter")
  expect count_and_tolerance(tab) == "1 wheel at 13.4%"
  tab.press("tab")
  tab.press("space")
  expect count_and_tolerance(tab) == "2 wheels at 7.03%"
}

test "after More, the slider's arrows go to the stops on either side" {
  tab = open_square_at(200, is_resting: true)
  expect figures_after(tab, ["More"]) == ["9 wheels at 1.59%"] and thumb(tab) == 160
  (key, shown): (Text, Text) = each(("left", "9 wheels at 1.6%"), ("right", "11 wheels at 1.4%"))
  tab.press_in("Tolerance", key)
  expect count_and_tolerance(tab) == shown
}

test "a wheel that Fewer takes off comes back free, and the other jams stay" {
  tab = open_square_at(200, is_resting: true)
  for nth in [2, 8] { click_peg(tab, nth) }
  expect figures_after(tab, ["Fewer"]) == ["7 wheels at 2.04%"]
  expect jammed(tab) == ["2"] and is_brush_at(tab, 143.8)
  expect figures_after(tab, ["More"]) == ["8 wheels at 1.79%"]
  expect jammed(tab) == ["2"] and is_brush_at(tab, 143.1)
}

test "a wheel that Fewer takes off keeps its changes, and the pick falls to the last wheel" {
  tab = open_bench()
  tinker(tab, 8, "Size", 50)
  line = path(tab, ".picture")
  tab.click("Fewer")
  expect tab.value("Wheel") == "7" and tab.is_visible("1 wheel is changed, and is off the wall.")
  tab.click("More")
  expect tab.value("Wheel") == "7" and path(tab, ".picture") == line
}

test "a tinkered link holds the tolerance that More set, and More adds no step to Back" {
  tab = open_bench()
  tinker(tab, 2, "Size", 100)
  expect figures_after(tab, ["More", "More"])[1] == "10 wheels at 1.43%" and is_brush_at(tab, 71.3)
  expect tab.has_text(css(".verdict"), "by 1.43% as built, and 19.14% as tinkered.")

  line = path(tab, ".picture")
  tab.reload()
  for opened in [tab, open_tab(tab.address(), browser: "friend")] {
    expect count_and_tolerance(opened) == "10 wheels at 1.43%" and path(opened, ".picture") == line
  }

  tab.back()
  expect chosen_doodle(tab) == "Cat"
}

test "another doodle keeps a tolerance that's between the stops" {
  expect figures_after(open_square_at(200, is_resting: true), ["More", "More", "Star"])[2]
    == "9 wheels at 1.43%"
}

test "Fewer goes past the Rough end, and another doodle comes back to it" {
  tab = open_square_at(200, is_resting: true)
  tab.click("Cat")
  slide_to(tab, 4000)
  expect count_and_tolerance(tab) == "2 wheels at 40%"
  expect figures_after(tab, ["Fewer"]) == ["1 wheel at 47.13%"] and thumb(tab) == 4000
  expect figures_after(tab, ["More", "Fewer", "Star"])
    == ["2 wheels at 35.89%", "1 wheel at 47.13%", "1 wheel at 40%"]
}

test "More goes past the Fine end, and another doodle comes back to it" {
  tab = open_square_at(200, is_resting: true)
  slide_to(tab, 30)
  expect count_and_tolerance(tab) == "44 wheels at 0.3%"
  expect figures_after(tab, ["More"]) == ["45 wheels at 0.29%"] and thumb(tab) == 30
  expect figures_after(tab, ["Star"]) == ["49 wheels at 0.3%"]
}

test "choosing the doodle that's on the wall comes back to the Rough end" {
  tab = open_tab("/")
  tab.click("Rest")
  slide_to(tab, 4000)
  expect figures_after(tab, ["Fewer", "Cat"]) == ["1 wheel at 47.13%", "2 wheels at 40%"]
}

test "choosing it comes back to the Fine end too, keeps the other jams, and adds no step to Back" {
  tab = open_tab("/")
  for label in ["Rest", "Star", "Square"] { tab.click(label) }
  slide_to(tab, 30)
  expect figures_after(tab, ["More"]) == ["45 wheels at 0.29%"]
  for nth in [2, 45] { click_peg(tab, nth) }
  expect jammed(tab) == ["2", "45"]
  expect figures_after(tab, ["Square"]) == ["44 wheels at 0.3%"] and jammed(tab) == ["2"]
  tab.back()
  expect chosen_doodle(tab) == "Star"
}

test "the buttons pass over the cat's 17 wheels, which stray more than 16" {
  tab = open_tab("/")
  slide_to(tab, 450)
  line = path(tab, ".picture")
  expect figures_after(tab, ["More", "Fewer"]) == ["18 wheels at 4.17%", "16 wheels at 4.31%"]
  expect path(tab, ".picture") == line
}

test "a button with nowhere to go is off, and does nothing" {
  (address, label, shown): (Text, Text, Text) = each(
    ("/#{link.encode_doodle(zigzag())}", "More", "511 wheels at 2%"),
    (tinkered_square(9), "More", "90 wheels at 0.09%"),
    (
      "/#{with_checksum("5039.2-100---.{link.encode_doodle(bow_tie())}")}",
      "Fewer",
      "2 wheels at 50.39%",
    ),
  )
  tab = open_tab(address)
  expect tab.is_disabled(label)
  tab.press_in(label, "enter")
  expect count_and_tolerance(tab) == shown and tab.address() == address
  expect attribute(tab, ".paint", "stroke-dasharray") != "none"
}

test "if all of the wheels miss the tolerance and one is changed, the miss is said to be as built" {
  tab = open_tab("/#84972be9.ABQAFABQAmwAjAAUAMgCbAEEABQBQAJsAXwAFAG4AmwB9AAUAjACbAJsABQ")
  for label in ["Rest", "Tinker"] { tab.click(label) }
  slide_to(tab, 30)
  tinker(tab, 1, "Size", 100)
  expect tab.texts(css(".count, .verdict")) == [
    "511 wheels",
    "The brush strays by 0.73% as built, and 5.66% as tinkered. That misses the tolerance as built, but there are no more wheels to add.",
  ]
}

test "a press shows the whole line on a first lap, and the donkey keeps its place" {
  tab = open_tab("/#square")
  wait(300ms)
  tab.click("Rest")
  donkey = attribute(tab, ".well-wheel", "transform")
  tab.click(each("Fewer", "More"))
  expect attribute(tab, ".paint", "stroke-dasharray") == "none"
  expect attribute(tab, ".well-wheel", "transform") == donkey
}

// The tolerance's two lines make the row 32 high.
test "the buttons make the count's row no taller, and hold still as the figures change" {
  tab = open_on_screen(each(1280, 320), 800, address: tinkered_square(4713), has_touch: true)
  places = tab.bounding_boxes(css(".reading button")).map(box => box.x)
  for limit in [4713, 1] {
    tab.visit(tinkered_square(limit))
    expect tab.bounding_boxes(css(".reading button")).map(box => box.x) == places
    expect tab.bounding_box(css(".reading")).height <= 32.0
    expect not tab.overflows_horizontally(css("html, .count, .limit"))
  }
}
