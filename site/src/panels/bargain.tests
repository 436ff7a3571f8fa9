import test_tabs { BrowserTab }
import ../helpers { open_game, text_of }
import ../rules/millers { Dollars }

with test_tabs

// Two more feet cost $140 to build, and take $79 a year from Crane.
fn bargain_with_crane(cash: Dollars = 10_000) -> BrowserTab {
  tab = open_game([(4, :crane), (5, :you)], cash: cash)
  tab.type("Height of the dam", "8")
  tab.click("Make an offer…")
  tab
}

test "a neighbor takes the price that they asked" {
  tab = bargain_with_crane()
  expect text_of(tab, ".terms") == "Would lose $1,580 by 1850, and asks $2,370."
  expect tab.is_visible("That's sure to be accepted.")
  tab.click("Offer and build")
  expect text_of(tab, "#cash") == "$7,490"
  expect text_of(tab, "#plate-4 span") == "Crane | 4 ft · $138"
}

test "an offer under the loss is refused, and a reload doesn't mend the offense" {
  tab = bargain_with_crane()
  tab.type("Offer to Crane", "1579")
  expect tab.is_visible("That doesn't cover the loss, so it will be refused.")
  tab.click("Offer and build")
  expect tab.is_visible("Josiah Crane turns you down. Nothing was paid or built.")
  tab.reload()
  expect text_of(tab, "#cash") == "$10,000" and text_of(tab, "#plate-4 .figures") == "6 ft · $217"
  tab.type("Height of the dam", "7")
  expect tab.is_visible("Crane won't hear another offer this year.")
  expect tab.is_disabled("Make an offer…")
}

test "someone who can't pay the asking price can still try a lower offer" {
  tab = bargain_with_crane(cash: 2000)
  expect tab.is_disabled("Offer and build")
  tab.type("Offer to Crane", "1860")
  expect text_of(tab, "#total") == "With the building, that comes to $2,000. You have $2,000."
  expect not tab.is_disabled("Offer and build")
}

test "walking away costs nothing, and the next talk starts afresh" {
  tab = bargain_with_crane()
  tab.type("Offer to Crane", "5")
  tab.click("Not now")
  tab.click("Make an offer…")
  expect tab.value("Offer to Crane") == "2370"
}
