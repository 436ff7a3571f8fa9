import test_tabs { css }
import ../helpers { friends, open_game, open_saved, saved_game, text_of }
import ../rules/helpers as rule_helpers { first_game }

with test_tabs

test "the millers are listed by fortune" {
  tab = open_game([(4, :pike), (5, :you), (8, :pike)], cash: 100)
  expect text_of(tab, "tbody :is(td, th)")
    .starts_with("Pike | 11 ft | $459 | $947 | You | 6 ft | $217 | $490 | Crane | 0 ft | $0 | $100")
}

test "the almanac gives this year's weather and prices, and charts the rest" {
  tab = open_game([(5, :you)])
  expect text_of(tab, "#this-year")
    == "1830 is a fair year, with 3 months of freshet and 3 of drought. "
      + "Grain pays 10¢ a bushel, and cloth 15¢ a yard."
  expect (tab.attribute(css("polyline.cloth"), "points") else "").starts_with("10,30 30,30 ")
  expect (tab.attribute(css("polyline.grain"), "points") else "").ends_with(" 390,60")
}

test "the fortunes and the chronicle grow with the years" {
  tab = open_game([(5, :you)], cash: 10)
  tab.click("Chronicle")
  expect tab.is_visible("Nothing has been built yet.")
  tab.click("End 1830")
  tab.click("Pond the night's water")
  tab.click("Build it")
  tab.click("Pull it down, and get $390")
  expect tab.texts(css(".chronicle li")) == [
    "1831 At Heron Bend, you pulled down the mill.",
    "1831 At Heron Bend, you began ponding at night.",
  ]

  // The fortunes are $400 and $617, on a scale of $2,000 to 150 pixels.
  tab.click("Fortunes")
  expect tab.attribute(css(".line.miller-you"), "d") == "M 0,120 20,104 h 0"
}

test "a dry year is forecast, and earns less" {
  tab = open_game([(5, :you)])
  tab.store(:local, "campaign", saved_game(tab).replace("fair", "dry"))
  expect text_of(tab, "#this-year").contains("dry year, with 1 month of freshet and 6 of drought")
  expect text_of(tab, "#income") == "$179"
}

test "on a phone, a friend's badge leaves room for the fortunes" {
  tab = open_saved(first_game(1844).with_friend(:thayer, true))
  tab.resize(390, 800)
  expect friends(tab) == "Thayer"
  expect tab.bounding_box(css("table:has(.badge)")).width
    <= tab.bounding_box(css(".card-panel:has(.badge) h2")).width
}
