import test_tabs { BrowserTab, open_tab }
import ../helpers {
  agree_in, asks, bill, choose, friends, open_game, open_saved, saved_game, text_of,
}
import ../rules/helpers as rule_helpers { fair_game, first_game, flour_mill, gristmill }
import ../rules/millers { Dollars }

with test_tabs

// Two more feet cost $140 to build, and take $79 a year from Crane.
fn bargain_with_crane(cash: Dollars = 10_000) -> BrowserTab {
  tab = open_game([(4, :crane), (5, :you)], cash: cash)
  tab.type("Height of the dam", "8")
  tab.click("Make an offer…")
  tab
}

test "a neighbor takes the price that they asked" {
  tab = bargain_with_crane()
  expect text_of(tab, ".terms") == "Would lose $1,580 by 1850, and asks $2,370."
  expect tab.is_visible("That's sure to be accepted.")
  tab.click("Offer and build")
  expect text_of(tab, "#cash") == "$7,490"
  expect text_of(tab, "#plate-4 span") == "Crane | 4 ft · $138"
}

test "an offer under the loss is refused, and a reload doesn't mend the offense" {
  tab = bargain_with_crane()
  tab.type("Offer to Crane", "1579")
  expect tab.is_visible("That doesn't cover the loss, so it will be refused.")
  tab.click("Offer and build")
  expect tab.is_visible("Josiah Crane turns you down. Nothing was paid or built.")
  tab.reload()
  tab.click("Discard")
  expect text_of(tab, "#cash") == "$10,000" and text_of(tab, "#plate-4 .figures") == "6 ft · $217"
  tab.type("Height of the dam", "7")
  expect tab.is_visible("Crane won't hear another offer this year.")
  expect tab.is_disabled("Make an offer…")
}

test "someone who can't pay the asking price can still try a lower offer" {
  tab = bargain_with_crane(cash: 2000)
  expect tab.is_disabled("Offer and build")
  tab.type("Offer to Crane", "1860")
  expect text_of(tab, "#total") == "With the building, that comes to $2,000. You have $2,000."
  expect not tab.is_disabled("Offer and build")
}

test "walking away costs nothing, and the next talk starts afresh" {
  tab = bargain_with_crane()
  tab.type("Offer to Crane", "5")
  tab.click("Not now")
  tab.click("Make an offer…")
  expect tab.value("Offer to Crane") == "2370"
}

// Crane's mill above would be flooded by a foot, and your pond can help or hurt his mill below.
fn bargain_between_two_mills(works: Str, ponds: Bool) -> BrowserTab {
  tab = open_saved(fair_game([
    (4, :crane, gristmill(4)), (5, :you, gristmill(5)), (6, :crane, flour_mill(6)),
  ]))
  tab.type("Height of the dam", "7")
  choose(tab, "Breast")
  choose(tab, works)
  if ponds { tab.click("Pond the night's water") }
  expect tab.is_visible("Crane asks")
  tab.click("Make an offer…")
  tab
}

test "a neighbor's mill that gains doesn't offset one that loses" {
  // With ponding, Two Waters would gain $1,700.
  tab = bargain_between_two_mills("Flour mill", each(false, true))
  expect text_of(tab, ".terms") == "Would lose $720 by 1850, and asks $1,080."
  tab.type("Offer to Crane", "719")
  tab.click("Offer and build")
  expect tab.is_visible("Josiah Crane turns you down. Nothing was paid or built.")
}

test "the losses of a neighbor's mills are added up" {
  // Middle Ford would lose $720, and Two Waters $120.
  tab = bargain_between_two_mills("Merchant mill", true)
  expect text_of(tab, ".terms") == "Would lose $840 by 1850, and asks $1,260."
}

test "in the first game, ponding doesn't let you flood Thayer for nothing" {
  tab = open_tab("/")
  tab.click("End 1830")
  tab.type("Height of the dam", "13")
  choose(tab, "Fulling mill")
  if each(false, true) { tab.click("Pond the night's water") }
  expect text_of(tab, ".slip dt, .slip dd").contains("Thayer asks | $1,302")
}

test "talks end when another tab changes the game, since their figures may not hold" {
  tab = open_game([(2, :crane), (5, :you)])
  tab.click("Otter Leap")
  tab.type("Height of the dam", "9")
  choose(tab, "Breast")
  tab.click("Make an offer…")
  expect tab.is_visible("Offer and build")
  other = open_tab("/")
  other.click("Tide End")
  other.click("Buy the site and build")
  expect not tab.is_visible("Offer and build")
}

// In 1834 you build a 14 ft dam at Heron Bend, ponding, and then draw it open.
fn draw_a_tall_pond_open() -> BrowserTab {
  tab = open_saved(first_game(1834))
  tab.type("Height of the dam", "14")
  choose(tab, "Flour mill")
  tab.click("Pond the night's water")
  expect asks(tab) == "Thayer asks | $12,970 | Pike asks | $16,644"
  tab.click("Make an offer…")
  tab.click("Offer and build")
  tab.click("Pond the night's water")
  tab
}

test "opening a tall dam's sluice needs the consent of those who'd lose by it" {
  tab = draw_a_tall_pond_open()
  expect asks(tab) == "Crane asks | $3,858 | Pike asks | $3,901 | Lyman asks | $7,108"
  tab.click("Make an offer…")
  expect text_of(tab, ".terms").starts_with("Would lose $2,572 by 1850, and asks $3,858.")
  tab.type("Offer to Crane", "2571")
  tab.click("Offer and build")
  expect tab.is_visible("Josiah Crane turns you down. Nothing was paid or built.")
}

test "lowering a tall pond as it's opened is free only at the natural fall" {
  tab = draw_a_tall_pond_open()
  tab.type("Height of the dam", "13")
  expect asks(tab) == "Crane asks | $2,934 | Pike asks | $2,673 | Lyman asks | $5,787"
  tab.type("Height of the dam", "6")
  expect asks(tab) == "" and tab.is_visible("Build it")
}

test "a friend asks and takes a fifth less, and one who is offended is still a friend" {
  tab = agree_in(1845)
  tab.type("Height of the dam", "7")
  expect asks(tab) == "Pike asks | $1,115" and bill(tab).has("Total: $1,180")
  tab.click("Make an offer…")
  expect text_of(tab, ".terms, .favor")
    == "Would lose $929 by 1850, and asks $1,115. | As your friend, Pike has taken off $278."
  (offer, cash) = each((1018, "$28,917"), (1017, "$30,000"))
  tab.type("Offer to Pike", "{offer}")
  tab.click("Offer and build")
  expect text_of(tab, "#cash") == cash and friends(tab) == "Pike"
  expect tab.is_visible("Pike won't hear another offer this year.") == (offer == 1017)
}

test "of two neighbors who are owed, only the friend takes anything off" {
  tab = open_saved(first_game(1834).with_friend(:thayer, true))
  tab.type("Height of the dam", "14")
  choose(tab, "Flour mill")
  tab.click("Pond the night's water")
  expect asks(tab) == "Thayer asks | $10,376 | Pike asks | $16,644"
  tab.click("Make an offer…")
  expect text_of(tab, ".favor") == "As your friend, Thayer has taken off $2,594."
}

test "neighbors hear your offers in turn, so only the first to refuse is offended" {
  tab = open_saved(first_game(1834))
  tab.type("Height of the dam", "14")
  expect text_of(tab, ".slip dt.named").contains("Thayer asks | Pike asks")
  tab.click("Make an offer…")
  for name in ["Thayer", "Pike"] { tab.type("Offer to {name}", "0") }
  tab.click("Offer and build")
  expect saved_game(tab).contains(`"offended":["thayer"]`)
}
