import test_tabs { css, open_tab }

import ./helpers { open_game, text_of }

with test_tabs

test "the valley opens with seven little mills, each with a pond up to its crest" {
  tab = open_tab("/")
  expect tab.count(css(".building")) == 7 and tab.count(css(".building.miller-you")) == 1

  // Heron Bend's crest is 19 + 6 feet above a sea that's drawn at 420, at 5 pixels a foot.
  expect tab.attribute(css(".pond[data-site='5']"), "y") == "295"
}

test "each plate gives a site's owner, fall and earnings, and the gauge has its stretch" {
  tab = open_game([(4, :crane), (5, :you)])
  expect text_of(tab, ".owner") == "Crane | You"
  expect text_of(tab, "#plate-5 .figures") == "6 ft · $217"
  expect text_of(tab, "#plate-6 .figures") == "For sale"
  stretch = css(".gauge [data-site='5']")
  expect tab.attribute(stretch, "y") == "295" and tab.attribute(stretch, "height") == "30"
}

test "ending a year pays the income that was shown, and is saved" {
  tab = open_game([(5, :you)], cash: 500)
  expect text_of(tab, "header dd") == "$500 | $217 | $890 1st | 20"
  tab.click("End 1830")
  expect tab.is_visible("Your rivals have built nothing this year.")
  tab.reload()
  expect text_of(tab, "header dd") == "$717 | $217 | $1,107 1st | 19"
}

test "the news has only this year's moves" {
  tab = open_game([(0, :you), (5, :crane)], cash: 0)
  tab.click("End 1830")
  expect text_of(tab, ".gazette li").starts_with("At Heron Bend, Crane ")
  first = text_of(tab, ".gazette li")
  tab.click("End 1831")
  expect not text_of(tab, ".gazette li").contains(first)
}
