import test_tabs { css, open_tab }
import ../testing/opening { open_fine_cat, open_square_at }
import ../testing/reading { attribute, count_and_tolerance, numbers }

test "the chosen bar is the first that's under the tolerance" with test_tabs {
  tab = open_square_at(500)
  expect tab.count(css(".bar")) == 12 and tab.count(css(".too-few")) == 2

  // These are the levels of 7.03%, 5% and 4.74%.
  expect numbers(attribute(tab, ".bar:nth-of-type(2)", "y"))[0].is_near(40.59, 0.01)
  expect numbers(attribute(tab, ".threshold", "d"))[1].is_near(45.03, 0.01)
  expect numbers(attribute(tab, ".chosen", "y"))[0].is_near(45.73, 0.01)
}

test "with a long chain too, the chosen bar is the first under the tolerance" with test_tabs {
  tab = open_fine_cat()
  expect tab.count(css(".too-few")) == 204

  // A taller bar has a smaller y.
  threshold = numbers(attribute(tab, ".threshold", "d"))[1]
  expect numbers(attribute(tab, ".chosen", "y"))[0] >= threshold
  for nth in 1..=204 {
    expect numbers(attribute(tab, ".bar:nth-of-type({nth})", "y"))[0] < threshold
  }
}

test "below 0.1%, the dashed line lies on the floor and the chosen bar has no height"
    with test_tabs {
  tab = open_tab("/#16c81398.9.2-100---.square")
  tab.click("Rest")
  expect count_and_tolerance(tab) == "90 wheels at 0.09%"

  // The first gridline is the floor, and its label follows it.
  expect tab.texts(css(".gridline:first-of-type + text")) == ["0.1%"]
  expect attribute(tab, ".threshold", "d") == attribute(tab, ".gridline:first-of-type", "d")
  expect numbers(attribute(tab, ".chosen", "y"))[0] == numbers(attribute(tab, ".threshold", "d"))[1]
  expect attribute(tab, ".chosen", "height") == "0"
}

expect bars_for(11, 511) == 12 and bars_for(12, 511) == 24 and bars_for(511, 511) == 511
