import test_tabs { css }
import ../helpers { open_game, text_of }

with test_tabs

test "each plate gives a site's owner, fall and earnings, and the gauge has its stretch" {
  tab = open_game([(4, :crane), (5, :you)])
  expect text_of(tab, ".owner") == "Crane | You"
  expect text_of(tab, "#plate-5 .figures") == "6 ft · $217"
  expect text_of(tab, "#plate-6 .figures") == "For sale"
  stretch = css(".gauge [data-site='5']")
  expect tab.attribute(stretch, "y") == "295" and tab.attribute(stretch, "height") == "30"
}
