import test_tabs { css, open_tab }
import ../reading { reading, thumb }
import ../rules/shapes { with_checksum }

with test_tabs

fn square_at(limit: Int) -> Text { "/#{with_checksum("{limit}.2-100---.square")}" }

test "the thumb shows at the nearest stop, and the rougher on a tie" {
  (limit, shown, stop): (Int, Text, Int) = each(
    (143, "10 wheels at 1.43%", 140),
    (130, "11 wheels at 1.3%", 140),
    (4713, "1 wheel at 47.13%", 4000),
    (29, "45 wheels at 0.29%", 30),
  )
  tab = open_tab(square_at(limit))
  expect reading(tab) == shown and thumb(tab) == stop
}

test "an arrow key goes to the next stop that way, if there is one, and Home and End to the ends" {
  (from, keys, to): (Int, List<Text>, Int) = each(
    (200, ["left", "down"], 220),
    (200, ["right", "up"], 180),
    (143, ["left", "down"], 160),
    (143, ["right", "up"], 140),
    (4713, ["left"], 4713),
    (4713, ["right", "home"], 4000),
    (29, ["left", "end"], 30),
    (29, ["right"], 29),
  )
  tab = open_tab("/")
  for key in keys {
    tab.visit(square_at(from))
    tab.press_in("Tolerance", key)
    expect tab.texts(css(".limit b")) == [percent(to)] and tab.address() == square_at(to)
  }
}
