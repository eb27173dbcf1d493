import test_tabs { BrowserTab, open_tab }
import ../reading { reading, thumb }
import ../rules/shapes { with_checksum }

with test_tabs

fn open_square_at(limit: Int) -> BrowserTab {
  open_tab("/#{with_checksum("{limit}.2-100---.square")}")
}

test "the thumb shows at the nearest stop, and the rougher on a tie" {
  (limit, shown, stop): (Int, Text, Int) = each(
    (143, "10 wheels at 1.43%", 140),
    (130, "11 wheels at 1.3%", 140),
    (4713, "1 wheel at 47.13%", 4000),
    (29, "45 wheels at 0.29%", 30),
  )
  tab = open_square_at(limit)
  expect reading(tab) == shown and thumb(tab) == stop
}
