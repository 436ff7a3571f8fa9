import test_tabs { BrowserTab, open_tab }
import ../helpers {
  agree_in, bill, draw, game_in, open_first_game, open_game, open_saved, saved_game, set_cash,
  switch_sluice, terms_for, text_of,
}
import ../rules/design { Design }
import ../rules/helpers as rule_helpers { fair_game, first_game, giant, gristmill }

with test_tabs

test "a rival's only mill costs all that it would have earned" {
  tab = open_game([(4, :crane), (5, :you)], cash: 4719)
  tab.click("Next site upstream")
  expect text_of(tab, "#particulars dd")
    == "6 ft, with 6 ft of fall | Undershot, at 35% | Gristmill | Let by | 2,376 bushels, for $217 clear"
  expect text_of(tab, "#price dd") == "$380 | $4,340 | $0"
  expect tab.is_disabled("Buy Crane out for $4,720") and tab.is_visible("You need $1 more.")
}

test "a lesser mill can be bought, pulled down and flooded" {
  tab = open_game([(4, :crane), (5, :you), (8, :crane)])
  tab.click("Middle Ford")
  expect text_of(tab, "#price dd") == "$380 | $1,302 | +$3,038"
  tab.click("Buy Crane out for $1,682")
  expect text_of(tab, "#cash, #income") == "$8,318 | $434"
  tab.click("Pull it down, and get $380")
  expect text_of(tab, "#plate-4 .figures") == "For sale"
    and text_of(tab, "#site-name") == "Heron Bend"
  tab.type("Height of the dam", "12")
  tab.click("Build it")
  expect text_of(tab, "#cash") == "$8,158"
}

test "a double click pulls down one mill, and not your next one too" {
  tab = open_game([(4, :you), (5, :you)])
  tab.double_click("Pull it down, and get $380")
  expect text_of(tab, "#cash, #plate-5 .figures") == "$10,380 | 6 ft · $217"
}

fn pond_heron_bend_in_1832() -> BrowserTab {
  tab = open_saved(first_game(1832))
  switch_sluice(tab)
  tab
}

test "a pond that's started for free doesn't cut a mill's price, even after a reload" {
  tab = pond_heron_bend_in_1832()
  if each(false, true) { tab.reload() }
  expect terms_for(tab, "Middle Ford") == "Buy Pike out for $11,718"
  expect text_of(tab, "#terms").contains("the best mill I have")
  expect text_of(tab, ".put-back")
    == "This counts Heron Bend's sluice as it was, before you switched it this year."
  tab.click("Buy Pike out for $11,718")
  expect text_of(tab, "#cash") == "$88,282"
  expect saved_game(tab).contains("At Middle Ford, you bought Pike out for $11,718.")
}

test "a pond can raise a mill's price, until it's undone" {
  tab = pond_heron_bend_in_1832()
  expect terms_for(tab, "Two Waters") == "Buy Pike out for $11,931"
  expect text_of(tab, "#terms").contains("the best mill I have") and text_of(tab, ".put-back") == ""
  tab.click("Undo")
  expect terms_for(tab, "Two Waters") == "Buy Pike out for $4,212"
  expect terms_for(tab, "Middle Ford") == "Buy Pike out for $11,718"
    and text_of(tab, ".put-back") == ""
}

test "a pond that was started last year can cut a mill's price" {
  tab = pond_heron_bend_in_1832()
  tab.click("End 1832")
  expect terms_for(tab, "Alder Fork") == "Buy Lyman out for $4,184"
  tab.click("Heron Bend")
  switch_sluice(tab)
  expect terms_for(tab, "Alder Fork") == "Buy Lyman out for $10,769"
}

test "a double click on Discard doesn't buy the mill whose terms take the plan's place" {
  tab = open_game([(4, :crane), (5, :you)])
  tab.resize(1366, 800)
  tab.click("Middle Ford")
  tab.click("Draw a plan here")
  tab.type("Height of the dam", "5")
  tab.double_click("Discard")
  expect text_of(tab, "#cash") == "$10,000" and tab.is_visible("Buy Crane out for $4,720")
}

test "a friend takes a fifth off their mill, and nobody else does" {
  tab = agree_in(1844)
  expect terms_for(tab, "Middle Ford") == "Buy Pike out for $4,944" and text_of(tab, "#favor") == ""
  expect terms_for(tab, "Raven Gorge") == "Buy Thayer out for $10,503"
  expect text_of(tab, "#favor") == "As your friend, Thayer has taken off $2,625."
  tab.click("Buy Thayer out for $10,503")
  expect text_of(tab, "#cash") == "$19,497" and game_in(tab).purse(:thayer) == 15_948
  expect saved_game(tab).contains("At Raven Gorge, you bought Thayer out for $10,503.")
}

test "a friend's terms add up, and never come to less than the mill is worth" {
  // The mill is worth $380. It earns $217 a year as a gristmill, and nothing with looms.
  idle = Design { ..gristmill(4), works: :woolen_mill }
  worth = dollars(idle.worth(4))
  (design, figures, favor) = each(
    (gristmill(4), "$380 | $4,340 | −$944 | +$944", "$944."),
    (idle, "{worth} | $0 | $0", "$0. Even a friend won't sell a mill for less than it's worth."),
  )
  tab = open_saved(fair_game([(4, :crane, design)]).with_friend(:crane, true))
  tab.click("Middle Ford")
  expect text_of(tab, "#price dd") == figures
  expect text_of(tab, "#favor") == "As your friend, Crane has taken off {favor}"
}

test "a friend's fifth comes off the price with your free switch put back, and both are told of" {
  tab = open_saved(first_game(1832).with_friend(:pike, true))
  switch_sluice(tab)
  expect terms_for(tab, "Middle Ford") == "Buy Pike out for $9,375"
  expect text_of(tab, "#favor") == "As your friend, Pike has taken off $2,343."
  expect text_of(tab, ".put-back").starts_with("This counts Heron Bend's sluice as it was")
}

test "a finished giant is told just what holds it back" {
  tab = open_first_game(1844)
  set_cash(tab, 30_000)
  draw(tab, giant(24, :turbine), marks: ["Otter Leap", "Middle Ford"])
  tab.click("Make an offer…")
  tab.click("Offer and build")
  (season, note) = each(
    ("Spring freshet", "The works run flat out all day."),
    ("Ordinary water", "The works run flat out all day."),
    ("Summer drought", "The works could use more power, but there's too little water."),
  )
  tab.click(season)
  expect text_of(tab, "#verdict") == note
}

test "a first gristmill in the freshet is advised to get larger works" {
  tab = open_first_game(1830)
  tab.click("Spring freshet")
  expect text_of(tab, "#verdict")
    == "The works run flat out all day. Larger ones could use more of the river's power."
}

test "a mill that your new pond starves is priced as it was, on its terms and on the bill" {
  tab = open_tab("/")
  switch_sluice(tab)
  note = "counts Heron Bend's sluice as it was, before you switched it this year."
  expect terms_for(tab, "Tide End") == "Buy Lyman out for $5,527"
  expect text_of(tab, "#price dd") == "$436 | $5,091 | −$362"
  expect text_of(tab, ".put-back") == "This {note}"
  tab.click("Draw a plan here")
  expect bill(tab) == [
    "Buy Tide End: $5,527",
    "Total: $5,527",
    "Your income: $277 → $519",
    "Your fortune in 1850: −$362",
  ]

  expect text_of(tab, ".put-back") == "The price of Tide End {note}"
}

test "with fewer than six years left, a lesser mill costs just the earnings of those" {
  tab = open_first_game(1847)
  expect terms_for(tab, "Tide End") == "Buy Lyman out for $1,226"
  expect text_of(tab, "#terms")
    == "“I could spare it, for what it's worth and up to 6 years of its earnings.”"
  expect text_of(tab, "#price dd") == "$436 | $790 | $0"
}

test "work that needs consent but hurts nobody can cut a mill's price, as README.md admits" {
  tab = open_first_game(1832)
  tab.type("Height of the dam", "5")
  tab.click("Build it")
  tab.type("Height of the dam", "6")
  switch_sluice(tab)
  expect text_of(tab, "#cash") == dollars(2003 - 55)
  expect terms_for(tab, "Middle Ford") == "Buy Pike out for $4,647"
}
