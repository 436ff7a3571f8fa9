import test_tabs { css }
import ../helpers { friends, open_game, open_saved, text_of }
import ../rules/helpers as rule_helpers { first_game }

with test_tabs

test "the millers are listed by fortune" {
  tab = open_game([(4, :pike), (5, :you), (8, :pike)], cash: 100)
  expect text_of(tab, "tbody :is(td, th)")
    .starts_with("Pike | 11 ft | $459 | $947 | You | 6 ft | $217 | $490 | Crane | 0 ft | $0 | $100")
}

test "on a phone, a friend's badge leaves room for the fortunes" {
  tab = open_saved(first_game(1844).with_friend(:thayer, true))
  tab.resize(390, 800)
  expect friends(tab) == "Thayer"
  expect tab.bounding_box(css("table:has(.badge)")).width
    <= tab.bounding_box(css(".card-panel:has(.badge) h2")).width
}
