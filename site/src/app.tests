import test_tabs { css, open_tab }

with test_tabs

test "the valley opens with seven little mills, each with a pond up to its crest" {
  tab = open_tab("/")
  expect tab.count(css(".building")) == 7 and tab.count(css(".building.miller-you")) == 1

  // Heron Bend's crest is 19 + 6 feet above a sea that's drawn at 420, at 5 pixels a foot.
  expect tab.attribute(css(".pond[data-site='5']"), "y") == "295"
}
