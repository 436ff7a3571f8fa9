import test_tabs { css }
import ../helpers { open_game, saved_game, text_of }

with test_tabs

test "the almanac gives this year's weather and prices, and charts the rest" {
  tab = open_game([(5, :you)])
  expect text_of(tab, "#this-year")
    == "1830 is a fair year, with 3 months of freshet and 3 of drought. "
      + "Grain pays 10¢ a bushel, and cloth 15¢ a yard."
  expect (tab.attribute(css("polyline.cloth"), "points") else "").starts_with("10,30 30,30 ")
  expect (tab.attribute(css("polyline.grain"), "points") else "").ends_with(" 390,60")
}

test "the fortunes and the chronicle grow with the years" {
  tab = open_game([(5, :you)], cash: 10)
  tab.click("Chronicle")
  expect tab.is_visible("Nothing has been built yet.")
  tab.click("End 1830")
  tab.click("Pond the night's water")
  tab.click("Build it")
  tab.click("Pull it down, and get $390")
  expect tab.texts(css(".chronicle li")) == [
    "1831 At Heron Bend, you pulled down the mill.",
    "1831 At Heron Bend, you began ponding at night.",
  ]

  // The fortunes are $400 and $617, on a scale of $2,000 to 150 pixels.
  tab.click("Fortunes")
  expect tab.attribute(css(".line.miller-you"), "d") == "M 0,120 20,104 h 0"
}

test "a dry year is forecast, and earns less" {
  tab = open_game([(5, :you)])
  tab.store(:local, "campaign", saved_game(tab).replace("fair", "dry"))
  expect text_of(tab, "#this-year").contains("dry year, with 1 month of freshet and 6 of drought")
  expect text_of(tab, "#income") == "$179"
}
