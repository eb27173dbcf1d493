// Helpers that open the page in a known state. A tolerance is in hundredths of a percent.
import test_tabs { BrowserTab, open_blank_tab, open_tab }
import ../rules/tolerance { Stray }
import ./working { slide_to }

// The square runs clockwise from (120, 120) to (520, 520), and its wheels can be worked out by
// hand. The one that makes n turns has a radius of 229.27 / n², for n = 1, -3, 5, -7 and so on, and
// all of them start out pointing at the top left corner. It has 3 at 5%, and 8 at 2%.
pub fn open_square_at(limit: Stray, is_resting: Bool = false) -> BrowserTab {
  tab = open_tab("/")
  if is_resting { tab.click("Rest") }
  slide_to(tab, limit)
  tab.click("Square")
  tab
}

// The square is at 2%, and at rest.
pub fn open_bench() -> BrowserTab {
  tab = open_square_at(200, is_resting: true)
  tab.click("Tinker")
  tab
}

// The cat is 452 high, and at 0.3% it has the longest chain of any preset.
pub fn open_fine_cat() -> BrowserTab {
  tab = open_tab("/")
  tab.set_frame_rate(4)
  slide_to(tab, 30)
  tab
}

// The screen is set up before the page loads. With less motion, the donkey starts at rest.
pub fn open_on_screen(
  width: Int,
  height: Int,
  address: Str = "/",
  has_touch: Bool = false,
  has_less_motion: Bool = false,
  browser: Str = "tab",
) -> BrowserTab {
  tab = open_blank_tab(browser: browser)
  if has_touch { tab.add_touch_screen() }
  if has_less_motion { tab.set_reduced_motion(true) }
  tab.resize(width, height)
  tab.visit(address)
  tab
}
