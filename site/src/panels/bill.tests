import test_tabs { BrowserTab, css, open_tab }
import ../helpers {
  agree_in, asks, bill, choose, draw, friends, game_in, open_game, open_saved, switch_sluice,
  text_of,
}
import ../rules/helpers as rule_helpers { first_game, giant }

with test_tabs

test "a better wheel and works cost and earn what the bill says" {
  tab = open_game([(5, :you)])
  choose(tab, "Breast")
  choose(tab, "Flour mill")

  // 97, 64 and 32 hp make 4,626 bushels. Over 20 years that's $3,500 more, and the mill is worth
  // $500 more.
  expect text_of(tab, ".slip dd") == "$1,150 | $1,150 | $217 → $392 | +$2,850"
  expect text_of(tab, ".wheels .earns") == "earns $196 | earns $392 | earns $0 | from 1840"
  expect text_of(tab, ".change") == "+$175 a year" and text_of(tab, "#cash") == "$10,000"
  tab.click("Build it")
  expect text_of(tab, "#cash, #income") == "$8,850 | $392"
  expect not tab.is_visible("Build it") and tab.count(css(".change")) == 0
}

test "a site that's for sale can be bought and built on" {
  tab = open_game([(5, :you)])
  tab.click("Middle Ford")
  tab.click("Buy the site and build")
  expect text_of(tab, "#cash, #income") == "$9,240 | $434"
}

test "a plan that's too dear waits on the board until there's money for it" {
  tab = open_game([(5, :you)], cash: 200)
  choose(tab, "Breast")
  expect tab.is_visible("You need $150 more.") and tab.is_disabled("Build it")
  tab.click("End 1830")
  tab.click("Build it")
  expect text_of(tab, "#cash") == "$67"
}

test "a plan can be discarded, and doesn't follow you to another site" {
  tab = open_game([(0, :you), (5, :you)])
  tab.click("Heron Bend")
  tab.type("Height of the dam", "20")
  expect text_of(tab, "#dam-note")
    == "It backs 14 ft of water onto Middle Ford, and reaches Alder Fork."
  expect text_of(tab, "#plate-2 .figures") == "Under water"
  tab.click("Discard")
  expect tab.value("Height of the dam") == "6"
  tab.type("Height of the dam", "20")
  tab.click("High Force")
  expect tab.value("Height of the dam") == "8" and text_of(tab, "#plate-2 .figures") == "For sale"
}

test "a higher dam shows what it takes from the mill above" {
  tab = open_game([(4, :crane), (5, :you)])
  tab.type("Height of the dam", "8")
  expect text_of(tab, "#plate-4 span") == "Crane | 4 ft · $138 | −$79 a year"
  expect tab.attribute(css(".gauge [data-site='4']"), "height") == "20"

  // Crane asks for 20 years of $79, and half as much again.
  expect text_of(tab, ".slip dd").starts_with("$140 | $2,370 | ")
}

fn draw_a_pond_above_pike(dam: Int) -> BrowserTab {
  tab = open_game([(5, :pike)])
  tab.click("Middle Ford")
  tab.type("Height of the dam", "{dam}")
  choose(tab, "Breast")
  choose(tab, "Merchant mill")
  tab.click("Pond the night's water")
  tab
}

test "a new dam of the natural fall ponds for free, though the mill below loses by it" {
  tab = draw_a_pond_above_pike(6)
  expect text_of(tab, "#plate-5 .change") == "−$31 a year" and not tab.is_visible("Pike asks")
  tab.click("Buy the site and build")
  expect text_of(tab, "#cash, #plate-5 .figures") == "$6,740 | 6 ft · $186"
}

test "a new dam that's a foot taller needs consent" {
  tab = draw_a_pond_above_pike(7)
  tab.click("Make an offer…")
  expect text_of(tab, ".terms") == "Would lose $580 by 1850, and asks $870."
}

test "in the first game, nobody is paid for a pond of the natural height at Raven Gorge" {
  tab = open_tab("/")
  tab.click("Raven Gorge")
  choose(tab, "Fulling mill")
  tab.click("Pond the night's water")
  tab.click("Buy the site and build")
  expect text_of(tab, "#cash") == "${1500 - 220 - 192 - 100 - 600}"
}

fn pond_raven_gorge(wheel: Str) -> BrowserTab {
  tab = open_saved(first_game(1830))
  tab.click("Raven Gorge")
  choose(tab, wheel)
  choose(tab, "Fulling mill")
  tab.click("Pond the night's water")
  tab.click("Buy the site and build")
  tab.click("Heron Bend")
  tab
}

test "a new pond that's built for free doesn't cut what any neighbor asks" {
  (wheel, to_thayer) = each(("Undershot", "$5,899"), ("Breast", "$6,366"))
  tab = pond_raven_gorge(wheel)
  tab.type("Height of the dam", "20")
  expect asks(tab) == "Thayer asks | {to_thayer} | Lyman asks | $2,409"
}

test "the bill and the talks say whose loss counts a sluice as it was" {
  (wheel, rivals, count) = each(("Undershot", "Thayer and Lyman", 2), ("Breast", "Lyman", 1))
  tab = pond_raven_gorge(wheel)
  tab.type("Height of the dam", "20")
  note = "counts Raven Gorge's sluice as it was, before you switched it this year."
  expect text_of(tab, ".put-back") == "The loss to {rivals} {note}"
  tab.click("Make an offer…")
  expect text_of(tab, ".offer.miller-lyman .put-back") == "This {note}"
  expect tab.count(css(".offer .put-back")) == count
}

test "the bill names each sluice that's put back, and none that has been switched back" {
  tab = pond_raven_gorge("Undershot")
  switch_sluice(tab)
  tab.type("Height of the dam", "20")
  expect text_of(tab, ".put-back")
    .contains("the sluices at Raven Gorge and Heron Bend as they were")
  tab.click("Discard")
  tab.click("Raven Gorge")
  switch_sluice(tab)
  tab.click("Heron Bend")
  switch_sluice(tab)
  tab.type("Height of the dam", "20")
  expect asks(tab) == "Thayer asks | $5,899 | Lyman asks | $2,409"
    and text_of(tab, ".put-back") == ""
}

test "ponding and then raising a dam costs what both would at once, and settles its sluice" {
  tab = open_saved(first_game(1830))
  if each(false, true) { tab.click("Pond the night's water") } else { switch_sluice(tab) }
  tab.type("Height of the dam", "7")
  expect asks(tab) == "Crane asks | $67 | Lyman asks | $355"
  tab.click("Make an offer…")
  tab.click("Offer and build")
  tab.type("Height of the dam", "8")
  expect asks(tab) == "Crane asks | $147 | Pike asks | $237 | Lyman asks | $63"
}

test "a plan that's too dear is priced in full, with the first year in which you could pay" {
  (cash, lacking, chance) = each(
    (10_000, "$4,086", "1839. Your fortune would change by +$9,959."),
    (2526, "$11,560", "1847. Your fortune would change by +$2,610."),
  )
  tab = open_saved(first_game(1834, cash: cash))
  draw(tab, giant(12, :overshot, :woolen_mill), marks: ["Middle Ford"])
  expect bill(tab).has("Total: $14,086") and bill(tab).has("Your fortune in 1850: +$14,840")
  expect tab.is_visible("You need {lacking} more.") and tab.is_disabled("Carry out the plan")
  expect text_of(tab, "#first-chance") == "Saving up, you could first pay what's asked in {chance}"
}

test "the bill says when there's no year in which you could pay" {
  tab = open_saved(first_game(1834, cash: 2526))
  draw(tab, giant(18), marks: ["Otter Leap", "Middle Ford"])
  expect text_of(tab, "#first-chance")
    == "Saving up, there's no year in which you could pay what's asked."
}

test "the year is given just if you can't pay what's asked, though you could still make an offer" {
  // The work is $140, and Crane asks $2,370 for a loss of $1,580.
  cash = each(2509, 2510)
  tab = open_game([(4, :crane), (5, :you)], cash: cash)
  tab.type("Height of the dam", "8")
  expect text_of(tab, "#first-chance").contains("first pay what's asked in 1831") == (cash == 2509)
  expect tab.count(css("#first-chance")) == 2510 - cash and not tab.is_disabled("Make an offer…")
}

test "a plan buys a friend's mill at a friend's price, and Undo keeps the friend" {
  tab = agree_in(1844)
  draw(tab, giant(24, :turbine), marks: ["Otter Leap", "Middle Ford"])
  expect bill(tab)[..2] == ["Buy Middle Ford: $4,944", "Buy Otter Leap: $11,010"]
  expect bill(tab).has("Total: $24,856") and bill(tab).has("Your fortune in 1850: +$16,003")
  tab.click("Carry out the plan")
  expect text_of(tab, "#cash") == "$5,144" and game_in(tab).purse(:thayer) == 16_455
  tab.click("Undo")
  expect text_of(tab, "#cash") == "$30,000" and friends(tab) == "Thayer"
}

test "what you lack, and the first year in which you could pay, are at a friend's price" {
  tab = agree_in(1844, cash: 4862)
  tab.click("Raven Gorge")
  tab.click("Draw a plan here")
  expect tab.is_visible("You need $5,641 more.")
  expect text_of(tab, "#first-chance").ends_with("in 1848. Your fortune would change by +$1,241.")
}
