import test_tabs { BrowserTab, css, open_tab }
import ../helpers {
  asks, bill, choose, draw, game_in, open_saved, planned_sites, switch_sluice, text_of,
}
import ../rules/helpers as rule_helpers { fair_game, first_game, giant, gristmill }
import ../rules/millers { Dollars, Miller }

with test_tabs

fn heron_giant(marks: [Str], cash: Dollars = 30_000) -> BrowserTab {
  tab = open_saved(first_game(1834, cash: cash))
  draw(tab, giant(18), marks: marks)
  tab
}

const both: [Str; 2] = ["Otter Leap", "Middle Ford"]

test "each mill that the dam reaches can be marked, and says what changing that would do" {
  tab = heron_giant([])
  expect text_of(tab, ".mark .named") == "Otter Leap | Middle Ford"
  expect not tab.is_checked("Clear Otter Leap") and not tab.is_checked("Clear Middle Ford")
  expect asks(tab) == "Thayer asks | $12,970 | Pike asks | $16,644"
  expect bill(tab).last() == "Your fortune in 1850: +$10,329"
  expect text_of(tab, ".mark small") == "+$11,311 if cleared | +$5,548 if cleared"
  tab.click("Clear Otter Leap")
  expect asks(tab) == "Pike asks | $15,307"

  // Clearing both gains $25,851, which is $4,211 more than $10,329 + $11,311.
  expect text_of(tab, ".mark small") == "−$11,311 if left | +$4,211 if cleared"
}

test "one press carries out the plan on the bill, and one Undo takes it all back" {
  tab = heron_giant(both)
  before = game_in(tab)
  expect bill(tab) == [
    "Buy Otter Leap: $3,698",
    "Buy Middle Ford: $11,976",
    "Pull down Otter Leap: −$702",
    "Pull down Middle Ford: −$880",
    "Building, less trade-ins: $7,690",
    "Total: $21,782",
    "Your income: $251 → $3,643",
    "Your fortune in 1850: +$25,851",
  ]

  shown = text_of(tab, ".owner, .figures:not(.vacant), #water-totals span")
  expect text_of(tab, "[aria-pressed=true] .earns") == "earns $3,643 | earns $3,643"
  tab.click("Carry out the plan")
  expect [Miller.you, :thayer, :pike].map(it => game_in(tab).purse(it)) == [8218, 6000, 13_584]
  expect text_of(tab, ".owner, .figures:not(.vacant), #water-totals span") == shown
  expect text_of(tab, "#income") == "$3,643" and planned_sites(tab) == ""
  tab.click("Chronicle")
  expect tab.count(css(".chronicle li")) == 5
  tab.click("Undo")
  expect game_in(tab) == before and tab.is_disabled("Undo")
  expect text_of(tab, "#plate-3 .owner, #plate-4 .owner, #income") == "$251 | Thayer | Pike"
}

test "a mark counts only while the dam reaches its mill" {
  tab = heron_giant(both)
  tab.type("Height of the dam", "12")
  expect text_of(tab, "#bill-total, .mark .named") == "Middle Ford | $17,886"
  expect not bill(tab).join("").contains("Otter Leap")
    and text_of(tab, "#plate-3 .owner") == "Thayer"
  tab.type("Height of the dam", "6")
  tab.reload()
  tab.type("Height of the dam", "13")
  expect text_of(tab, "#bill-total") == "$21,007" and tab.is_checked("Clear Otter Leap")
}

test "you need the cash for the purchases before anything is pulled down" {
  cash = each(11_975, 11_976)
  tab = open_saved(first_game(1834, cash: cash))
  tab.type("Height of the dam", "7")
  tab.click("Clear Middle Ford")
  expect bill(tab).has("Buy Middle Ford: $11,976") and bill(tab).has("Total: $11,161")
  expect tab.is_visible("You need $1 more. Purchases are paid for first.") == (cash == 11_975)
  expect tab.is_disabled("Carry out the plan") == (cash == 11_975)
  if cash == 11_975 { return }
  tab.click("Carry out the plan")
  expect text_of(tab, "#cash") == "$815"
}

test "a plan's price has the note about a sluice that's put back" {
  tab = open_saved(first_game(1832, cash: 30_000))
  switch_sluice(tab)
  draw(tab, giant(12, :overshot, :woolen_mill), marks: ["Middle Ford"])
  expect bill(tab).has("Buy Middle Ford: $11,718") and bill(tab).has("Total: $14,762")
  expect asks(tab) == "Crane asks | $436 | Pike asks | $69 | Lyman asks | $279"
  expect tab.texts(css(".put-back")).first()
    == "The price of Middle Ford counts Heron Bend's sluice as it was, before you switched it this year."
  tab.click("Make an offer…")
  expect text_of(tab, "#total")
    == "With the rest of the plan, that comes to $14,762. You have $30,000."
  tab.click("Offer and build")
  expect text_of(tab, "#cash") == "$15,238"
}

test "a plan that only clears your own mill builds nothing, and pays you" {
  tab = open_saved(fair_game([(4, :you, gristmill(4)), (5, :you, giant(12))], cash: 0))
  tab.click("Heron Bend")
  tab.click("Clear Middle Ford")
  expect bill(tab)[..2] == ["Pull down Middle Ford: −$380", "Total: −$380"]
  tab.click("Carry out the plan")
  tab.click("Chronicle")
  expect text_of(tab, "#cash, .chronicle li")
    == "$380 | 1830 At Middle Ford, you pulled down the mill."
}

test "the figure beside each mark is at a friend's prices" {
  tab = open_saved(first_game(1834).with_friend(:pike, true))
  draw(tab, giant(18))

  // Pike takes $3,328 off his ask. He'd take $3,061 off it with Otter Leap cleared, or $2,395 off
  // Middle Ford. So the $11,311 and $5,548 of a stranger fall by $267 and $933.
  expect text_of(tab, ".mark small") == "+$11,044 if cleared | +$4,615 if cleared"
}

test "a wheel with too little fall is warned of, and can still be built" {
  tab = open_tab("/")
  choose(tab, "Overshot")
  expect text_of(tab, "[data-choice='Overshot'] .loss") == "Needs 8 ft of fall"
  expect tab.is_visible("8 am to 10 am") and text_of(tab, ".bubble") == "Can't turn!"
  expect bill(tab) == [
    "Building, less trade-ins: $350",
    "Total: $350",
    "Your income: $241 → $0",
    "Your fortune in 1850: −$4,925",
  ]

  tab.click("Build it")
  expect text_of(tab, "#verdict")
    == "This wheel can't turn here. It has too little fall, or too much backwater."
}

test "an empty site's notes allow for the pond below it" {
  tab = open_tab("/")
  tab.type("Height of the dam", "8")
  expect bill(tab).has("Total: $140") and bill(tab).has("Your income: $241 → $267")
  tab.click("Build it")
  expect text_of(tab, "#cash, #income") == "$1,360 | $267"
  tab.click("Middle Ford")
  expect text_of(tab, "#dam-note")
    .ends_with("The pond below stands 2 ft deep here, leaving 4 ft of fall.")
  expect text_of(tab, "#pond-note").starts_with("It saves up to 16 units ")
}
