import test_tabs { BrowserTab, css, open_tab }
import ../rules/shapes { polygon }
import ../testing/reading { chosen_doodle, doodle_path, own_paths }
import ../testing/working { draw }

with test_tabs

// Each number has a triangle of its own.
fn corners(number: Int) -> List<(Int, Int)> { [(100, 100), (500, 150), (50 * number, 450)] }
fn link_to(number: Int) -> Text { link.encode_doodle(polygon(corners(number))) }
fn paths(numbers: [Int]) -> List<Text> { numbers.map(it => "M100,100 500,150 {50 * it},450Z") }

fn open_links(tab: BrowserTab, numbers: [Int]) {
  for number in numbers { tab.visit("/#{link_to(number)}") }
}

fn open_at_rest() -> BrowserTab {
  tab = open_tab("/")
  tab.click("Rest")
  tab
}

test "a seventh doodle pushes out the oldest, and a repeat or a speck changes nothing" {
  set_time_limit(120s)
  tab = open_at_rest()
  for number in 1..=7 { draw(tab, corners(number)) }
  expect own_paths(tab) == paths([7, 6, 5, 4, 3, 2]) and tab.stored_keys(:local).size == 6
  expect tab.texts(css(".gallery button"))[6..]
    == ["Yours 1", "Yours 2", "Yours 3", "Yours 4", "Yours 5", "Yours 6"]

  open_links(tab, [4])
  draw(tab, [(20, 20), (45, 30)])
  expect own_paths(tab) == paths([7, 6, 5, 4, 3, 2])
  expect chosen_doodle(tab) == "Yours 4"
}

test "a refused link changes nothing, though another tab has pushed out the wall's doodle" {
  tab = open_tab("/#{link_to(1)}")
  open_links(open_tab("/"), [2, 3, 4, 5, 6, 7])
  tab.visit("/#oops")
  expect own_paths(tab) == paths([7, 6, 5, 4, 3, 2]) and [doodle_path(tab)] == paths([1])
}

test "doodles are there on a later visit, in this browser alone" {
  tab = open_tab("/#{link_to(1)}")
  open_links(tab, [2])
  tab.close()
  expect own_paths(open_tab("/")) == paths([2, 1])
  expect own_paths(open_tab("/", browser: "friend")).is_empty()
}

test "what other tabs saved at the same moment, and unheard, isn't lost" {
  tab = open_tab("/")
  for number in [1, 2] {
    tab.store(:local, "doodle/{link_to(number)}", "2001-01-01T00:00:00.000Z", is_heard: false)
  }

  open_links(tab, [3])
  if each(true, false) { tab.reload() }
  expect own_paths(tab)[..1] == paths([3]) and own_paths(tab).sorted() == paths([1, 2, 3]).sorted()
}

test "a new doodle comes first, though the clock has been put back" {
  tab = open_tab("/")
  tab.store(:local, "doodle/{link_to(1)}", "2999-01-01T00:00:00.000Z")
  open_links(tab, [2, 3, 4])
  tab.reload()
  expect own_paths(tab) == paths([4, 3, 2, 1])
}

test "doodles that the browser won't store last for this visit, and cost none that it has" {
  tab = open_tab("/")
  open_links(tab, [1, 2])
  tab.set_storage_full(true)
  open_links(tab, [3, 4, 5, 6, 7, 4])
  expect own_paths(tab) == paths([7, 6, 5, 4, 3, 2])
  open_links(tab, [1])
  tab.click("Star")
  expect own_paths(tab) == paths([1, 7, 6, 5, 4, 3])
  tab.reload()
  expect own_paths(tab) == paths([2, 1])
}

test "another tab's save doesn't wipe out a doodle that couldn't be stored" {
  tab = open_tab("/")
  tab.set_storage_full(true)
  open_links(tab, [1])
  tab.set_storage_full(false)
  tab.store(:local, "doodle/{link_to(2)}", "2999-01-01T00:00:00.000Z")
  expect own_paths(tab) == paths([2, 1])
}

test "what's stored but can't be read is skipped, and the rest are kept" {
  tab = open_tab("/#{link_to(1)}")
  tab.click("Star")
  for ending in ["", "star", "oops", link_to(2)[1..]] {
    tab.store(:local, "doodle/{ending}", "2001-01-01T00:00:00.000Z")
  }

  tab.store(:local, "doodle/{link_to(3)}", "not a time")
  tab.reload()
  expect own_paths(tab) == paths([1]) and tab.count(css(".toast")) == 0
  open_links(tab, [3, 4])
  tab.reload()
  expect own_paths(tab) == paths([4, 3, 1])
}

fn forget(tab: BrowserTab) {
  tab.click("Forget mine")
  tab.click("Forget")
}

test "Forget mine asks first, and then empties both tabs' galleries and leaves their walls" {
  set_time_limit(120s)
  (first, second) = (open_at_rest(), open_at_rest())
  expect not first.is_visible("Forget mine")
  draw(first, corners(1))
  draw(second, corners(2))
  first.reload()
  expect own_paths(first) == paths([2, 1])

  first.click("Forget mine")
  first.click("Cancel")
  expect own_paths(first) == paths([2, 1])

  forget(first)
  expect own_paths(first).is_empty() and own_paths(second).is_empty()
  expect [doodle_path(first), doodle_path(second)] == paths([1, 2])
  expect first.is_focused(css(".panel section:first-child"))
}

test "forgotten doodles, stored or not, stay away through a refused link and a new doodle" {
  tab = open_tab("/#{link_to(1)}")
  tab.set_storage_full(true)
  open_links(tab, [2])
  forget(tab)
  tab.visit("/#oops")
  expect own_paths(tab).is_empty() and tab.stored_keys(:local).is_empty()
  open_links(tab, [3])
  expect own_paths(tab) == paths([3])
}

test "a forgotten doodle is kept again if it's drawn again, or its address is loaded" {
  tab = open_tab("/#{link_to(1)}")
  tab.click("Rest")
  forget(tab)
  if each(true, false) { draw(tab, corners(1)) } else { tab.reload() }
  expect own_paths(tab) == paths([1])
}

test "forgetting leaves alone what else the site has stored" {
  tab = open_tab("/#{link_to(1)}")
  tab.store(:local, "theme", "dark")
  forget(tab)
  expect tab.stored_keys(:local) == ["theme"]
}
