import test_tabs
import ../helpers { open_game, text_of }

with test_tabs

test "the news has only this year's moves" {
  tab = open_game([(0, :you), (5, :crane)], cash: 0)
  tab.click("End 1830")
  expect text_of(tab, ".gazette li").starts_with("At Heron Bend, Crane ")
  first = text_of(tab, ".gazette li")
  tab.click("End 1831")
  expect not text_of(tab, ".gazette li").contains(first)
}
