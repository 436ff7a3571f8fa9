import test_tabs { BrowserTab, css, open_tab }
import ../helpers {
  agree_in, asks, bill, choose, draw, draw_heron_giant, friends, game_in, open_game, open_saved,
  planned_sites, switch_sluice, text_of,
}
import ../rules/helpers as rule_helpers { fair_game, first_game, giant, gristmill }
import ../rules/millers { Miller }

with test_tabs

test "a better wheel and works cost and earn what the bill says" {
  tab = open_game([(5, :you)])
  choose(tab, "Breast")
  choose(tab, "Flour mill")

  // 97, 64 and 32 hp make 4,626 bushels. Over 20 years that's $3,500 more, and the mill is worth
  // $500 more.
  expect text_of(tab, ".slip dd") == "$1,150 | $1,150 | $217 → $392 | +$2,850"
  expect text_of(tab, ".wheels .earns") == "earns $196 | earns $392 | earns $0 | from 1840"
  expect text_of(tab, ".change") == "+$175 a year" and text_of(tab, "#cash") == "$10,000"
  tab.click("Build it")
  expect text_of(tab, "#cash, #income") == "$8,850 | $392"
  expect not tab.is_visible("Build it") and tab.count(css(".change")) == 0
}

test "a site that's for sale can be bought and built on" {
  tab = open_game([(5, :you)])
  tab.click("Middle Ford")
  tab.click("Buy the site and build")
  expect text_of(tab, "#cash, #income") == "$9,240 | $434"
}

test "a plan that's too dear waits on the board until there's money for it" {
  tab = open_game([(5, :you)], cash: 200)
  choose(tab, "Breast")
  expect tab.is_visible("You need $150 more.") and tab.is_disabled("Build it")
  tab.click("End 1830")
  tab.click("Build it")
  expect text_of(tab, "#cash") == "$67"
}

test "a higher dam shows what it takes from the mill above" {
  tab = open_game([(4, :crane), (5, :you)])
  tab.type("Height of the dam", "8")
  expect text_of(tab, "#plate-4 span") == "Crane | 4 ft · $138 | −$79 a year"
  expect tab.attribute(css(".gauge [data-site='4']"), "height") == "20"

  // Crane asks for 20 years of $79, and half as much again.
  expect text_of(tab, ".slip dd").starts_with("$140 | $2,370 | ")
}

fn draw_a_pond_above_pike(dam: Int) -> BrowserTab {
  tab = open_game([(5, :pike)])
  tab.click("Middle Ford")
  tab.type("Height of the dam", "{dam}")
  choose(tab, "Breast")
  choose(tab, "Merchant mill")
  tab.click("Pond the night's water")
  tab
}

test "a new dam of the natural fall ponds for free, though the mill below loses by it" {
  tab = draw_a_pond_above_pike(6)
  expect text_of(tab, "#plate-5 .change") == "−$31 a year" and not tab.is_visible("Pike asks")
  tab.click("Buy the site and build")
  expect text_of(tab, "#cash, #plate-5 .figures") == "$6,740 | 6 ft · $186"
}

test "a new dam that's a foot taller needs consent" {
  tab = draw_a_pond_above_pike(7)
  tab.click("Make an offer…")
  expect text_of(tab, ".terms") == "Would lose $580 by 1850, and asks $870."
}

test "in the first game, nobody is paid for a pond of the natural height at Raven Gorge" {
  tab = open_tab("/")
  tab.click("Raven Gorge")
  choose(tab, "Fulling mill")
  tab.click("Pond the night's water")
  tab.click("Buy the site and build")
  expect text_of(tab, "#cash") == "${1500 - 220 - 192 - 100 - 600}"
}

fn pond_raven_gorge(wheel: Str) -> BrowserTab {
  tab = open_saved(first_game(1830))
  tab.click("Raven Gorge")
  choose(tab, wheel)
  choose(tab, "Fulling mill")
  tab.click("Pond the night's water")
  tab.click("Buy the site and build")
  tab.click("Heron Bend")
  tab
}

test "a new pond that's built for free doesn't cut what any neighbor asks" {
  (wheel, to_thayer) = each(("Undershot", "$5,899"), ("Breast", "$6,366"))
  tab = pond_raven_gorge(wheel)
  tab.type("Height of the dam", "20")
  expect asks(tab) == "Thayer asks | {to_thayer} | Lyman asks | $2,409"
}

test "the bill and the talks say whose loss counts a sluice as it was" {
  (wheel, rivals, count) = each(("Undershot", "Thayer and Lyman", 2), ("Breast", "Lyman", 1))
  tab = pond_raven_gorge(wheel)
  tab.type("Height of the dam", "20")
  note = "counts Raven Gorge's sluice as it was, before you switched it this year."
  expect text_of(tab, ".put-back") == "The loss to {rivals} {note}"
  tab.click("Make an offer…")
  expect text_of(tab, ".offer.miller-lyman .put-back") == "This {note}"
  expect tab.count(css(".offer .put-back")) == count
}

test "the bill names each sluice that's put back, and none that has been switched back" {
  tab = pond_raven_gorge("Undershot")
  switch_sluice(tab)
  tab.type("Height of the dam", "20")
  expect text_of(tab, ".put-back")
    .contains("the sluices at Raven Gorge and Heron Bend as they were")
  tab.click("Discard")
  tab.click("Raven Gorge")
  switch_sluice(tab)
  tab.click("Heron Bend")
  switch_sluice(tab)
  tab.type("Height of the dam", "20")
  expect asks(tab) == "Thayer asks | $5,899 | Lyman asks | $2,409"
    and text_of(tab, ".put-back") == ""
}

test "ponding and then raising a dam costs what both would at once, and settles its sluice" {
  tab = open_saved(first_game(1830))
  if each(false, true) { tab.click("Pond the night's water") } else { switch_sluice(tab) }
  tab.type("Height of the dam", "7")
  expect asks(tab) == "Crane asks | $67 | Lyman asks | $355"
  tab.click("Make an offer…")
  tab.click("Offer and build")
  tab.type("Height of the dam", "8")
  expect asks(tab) == "Crane asks | $147 | Pike asks | $237 | Lyman asks | $63"
}

test "a plan that's too dear is priced in full, with the first year in which you could pay" {
  (cash, lacking, chance) = each(
    (10_000, "$4,086", "1839. Your fortune would change by +$9,959."),
    (2526, "$11,560", "1847. Your fortune would change by +$2,610."),
  )
  tab = open_saved(first_game(1834, cash: cash))
  draw(tab, giant(12, :overshot, :woolen_mill), marks: ["Middle Ford"])
  expect bill(tab).has("Total: $14,086") and bill(tab).has("Your fortune in 1850: +$14,840")
  expect tab.is_visible("You need {lacking} more.") and tab.is_disabled("Carry out the plan")
  expect text_of(tab, "#first-chance") == "Saving up, you could first pay what's asked in {chance}"
}

test "the bill says when there's no year in which you could pay" {
  tab = open_saved(first_game(1834, cash: 2526))
  draw(tab, giant(18), marks: ["Otter Leap", "Middle Ford"])
  expect text_of(tab, "#first-chance")
    == "Saving up, there's no year in which you could pay what's asked."
}

test "the year is given just if you can't pay what's asked, though you could still make an offer" {
  // The work is $140, and Crane asks $2,370 for a loss of $1,580.
  cash = each(2509, 2510)
  tab = open_game([(4, :crane), (5, :you)], cash: cash)
  tab.type("Height of the dam", "8")
  expect text_of(tab, "#first-chance").contains("first pay what's asked in 1831") == (cash == 2509)
  expect tab.count(css("#first-chance")) == 2510 - cash and not tab.is_disabled("Make an offer…")
}

test "a plan buys a friend's mill at a friend's price, and Undo keeps the friend" {
  tab = agree_in(1844)
  draw(tab, giant(24, :turbine), marks: ["Otter Leap", "Middle Ford"])
  expect bill(tab)[..2] == ["Buy Middle Ford: $4,944", "Buy Otter Leap: $11,010"]
  expect bill(tab).has("Total: $24,856") and bill(tab).has("Your fortune in 1850: +$16,003")
  tab.click("Carry out the plan")
  expect text_of(tab, "#cash") == "$5,144" and game_in(tab).purse(:thayer) == 16_455
  tab.click("Undo")
  expect text_of(tab, "#cash") == "$30,000" and friends(tab) == "Thayer"
}

test "what you lack, and the first year in which you could pay, are at a friend's price" {
  tab = agree_in(1844, cash: 4862)
  tab.click("Raven Gorge")
  tab.click("Draw a plan here")
  expect tab.is_visible("You need $5,641 more.")
  expect text_of(tab, "#first-chance").ends_with("in 1848. Your fortune would change by +$1,241.")
}

test "one press carries out the plan on the bill, and one Undo takes it all back" {
  tab = draw_heron_giant(["Otter Leap", "Middle Ford"])
  before = game_in(tab)
  expect bill(tab) == [
    "Buy Otter Leap: $3,698",
    "Buy Middle Ford: $11,976",
    "Pull down Otter Leap: −$702",
    "Pull down Middle Ford: −$880",
    "Building, less trade-ins: $7,690",
    "Total: $21,782",
    "Your income: $251 → $3,643",
    "Your fortune in 1850: +$25,851",
  ]

  shown = text_of(tab, ".owner, .figures:not(.vacant), #water-totals span")
  expect text_of(tab, "[aria-pressed=true] .earns") == "earns $3,643 | earns $3,643"
  tab.click("Carry out the plan")
  expect [Miller.you, :thayer, :pike].map(it => game_in(tab).purse(it)) == [8218, 6000, 13_584]
  expect text_of(tab, ".owner, .figures:not(.vacant), #water-totals span") == shown
  expect text_of(tab, "#income") == "$3,643" and planned_sites(tab) == ""
  tab.click("Chronicle")
  expect tab.count(css(".chronicle li")) == 5
  tab.click("Undo")
  expect game_in(tab) == before and tab.is_disabled("Undo")
  expect text_of(tab, "#plate-3 .owner, #plate-4 .owner, #income") == "$251 | Thayer | Pike"
}

test "you need the cash for the purchases before anything is pulled down" {
  cash = each(11_975, 11_976)
  tab = open_saved(first_game(1834, cash: cash))
  tab.type("Height of the dam", "7")
  tab.click("Clear Middle Ford")
  expect bill(tab).has("Buy Middle Ford: $11,976") and bill(tab).has("Total: $11,161")
  expect tab.is_visible("You need $1 more. Purchases are paid for first.") == (cash == 11_975)
  expect tab.is_disabled("Carry out the plan") == (cash == 11_975)
  if cash == 11_975 { return }
  tab.click("Carry out the plan")
  expect text_of(tab, "#cash") == "$815"
}

test "a plan's price has the note about a sluice that's put back" {
  tab = open_saved(first_game(1832, cash: 30_000))
  switch_sluice(tab)
  draw(tab, giant(12, :overshot, :woolen_mill), marks: ["Middle Ford"])
  expect bill(tab).has("Buy Middle Ford: $11,718") and bill(tab).has("Total: $14,762")
  expect asks(tab) == "Crane asks | $436 | Pike asks | $69 | Lyman asks | $279"
  expect tab.texts(css(".put-back")).first()
    == "The price of Middle Ford counts Heron Bend's sluice as it was, before you switched it this year."
  tab.click("Make an offer…")
  expect text_of(tab, "#total")
    == "With the rest of the plan, that comes to $14,762. You have $30,000."
  tab.click("Offer and build")
  expect text_of(tab, "#cash") == "$15,238"
}

test "a plan that only clears your own mill builds nothing, and pays you" {
  tab = open_saved(fair_game([(4, :you, gristmill(4)), (5, :you, giant(12))], cash: 0))
  tab.click("Heron Bend")
  tab.click("Clear Middle Ford")
  expect bill(tab)[..2] == ["Pull down Middle Ford: −$380", "Total: −$380"]
  tab.click("Carry out the plan")
  tab.click("Chronicle")
  expect text_of(tab, "#cash, .chronicle li")
    == "$380 | 1830 At Middle Ford, you pulled down the mill."
}

test "a plan at a rival's mill starts from its design, and buys it" {
  tab = open_game([(4, :crane), (5, :you)])
  tab.click("Middle Ford")
  tab.double_click("Draw a plan here")
  expect text_of(tab, "[aria-pressed=true].choice b, #plate-4 .owner")
    == "You | Undershot | Gristmill"
  expect bill(tab) == [
    "Buy Middle Ford: $4,720",
    "Total: $4,720",
    "Your income: $217 → $434",
    "Your fortune in 1850: $0",
  ]

  tab.click("Discard")
  expect tab.is_visible("Buy Crane out for $4,720") and planned_sites(tab) == ""
}

fn two_waters_giant() -> BrowserTab {
  tab = open_saved(first_game(1832, cash: 30_000))
  tab.click("Two Waters")
  tab.click("Draw a plan here")
  draw(tab, giant(17), marks: ["Middle Ford", "Heron Bend"])
  tab
}

test "a plan buys the lesser mill first, and can't be undone once damages are paid" {
  tab = two_waters_giant()
  expect bill(tab)[..8] == [
    "Buy Two Waters: $4,212",
    "Buy Middle Ford: $11,718",
    "Pull down Middle Ford: −$730",
    "Pull down Heron Bend: −$390",
    "Building, less trade-ins: $7,548",
    "Crane asks: $435",
    "Lyman asks: $724",
    "Total: $23,517",
  ]

  expect bill(tab).last() == "Your fortune in 1850: +$45,139"
  tab.click("Make an offer…")
  tab.click("Offer and build")
  expect text_of(tab, "#cash, #site-name") == "$6,483 | Two Waters" and tab.is_disabled("Undo")
}

test "a plan that's refused changes nothing and is kept, and its mill can be bought by itself" {
  tab = two_waters_giant()
  before = game_in(tab)
  tab.click("Make an offer…")
  tab.type("Offer to Crane", "289")
  tab.click("Offer and build")
  expect tab.is_visible("Josiah Crane turns you down. Nothing was paid or built.")
  expect game_in(tab) == before and text_of(tab, "#bill-total") == "$23,517"
  expect tab.is_visible("Crane won't hear another offer this year.")
  expect tab.is_disabled("Make an offer…")
  tab.click("Buy it by itself…")
  expect text_of(tab, "#plate-5 .owner, #plate-6 .owner") == "You | Pike"
  tab.click("Back to your plan")
  tab.click("Buy it by itself…")
  tab.click("Buy Pike out for $4,212")
  expect bill(tab)[0] == "Buy Middle Ford: $11,718" and text_of(tab, "#bill-total") == "$19,305"
}

test "a kept plan is priced on the river as it is now" {
  tab = open_saved(first_game(1838, cash: 30_000))
  tab.click("Alder Fork")
  tab.click("Draw a plan here")
  draw(tab, giant(23, :overshot), marks: ["High Force", "Raven Gorge"])
  expect text_of(tab, "#bill-total") == "$29,187"
  tab.click("Heron Bend")
  tab.reload()
  tab.click("End 1838")
  expect text_of(tab, ".gazette li").contains("At High Force, Thayer pulled down the mill.")
  expect planned_sites(tab) == "Alder Fork"
  tab.click("Alder Fork")
  expect bill(tab)[..2] == ["Buy Alder Fork: $8,508", "Buy Raven Gorge: $20,698"]
  expect text_of(tab, ".mark .named, #bill-total") == "Raven Gorge | $35,088"
  tab.click("New game")
  tab.click("Begin")
  expect planned_sites(tab) == ""
}
