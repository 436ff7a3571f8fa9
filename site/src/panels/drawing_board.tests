import test_tabs { open_tab }
import ../helpers { asks, bill, choose, draw, draw_heron_giant, open_saved, text_of }
import ../rules/helpers as rule_helpers { first_game, giant }

with test_tabs

test "each mill that the dam reaches can be marked, and says what changing that would do" {
  tab = draw_heron_giant([])
  expect text_of(tab, ".mark .named") == "Otter Leap | Middle Ford"
  expect not tab.is_checked("Clear Otter Leap") and not tab.is_checked("Clear Middle Ford")
  expect asks(tab) == "Thayer asks | $12,970 | Pike asks | $16,644"
  expect bill(tab).last() == "Your fortune in 1850: +$10,329"
  expect text_of(tab, ".mark small") == "+$11,311 if cleared | +$5,548 if cleared"
  tab.click("Clear Otter Leap")
  expect asks(tab) == "Pike asks | $15,307"

  // Clearing both gains $25,851, which is $4,211 more than $10,329 + $11,311.
  expect text_of(tab, ".mark small") == "−$11,311 if left | +$4,211 if cleared"
}

test "a mark counts only while the dam reaches its mill" {
  tab = draw_heron_giant(["Otter Leap", "Middle Ford"])
  tab.type("Height of the dam", "12")
  expect text_of(tab, "#bill-total, .mark .named") == "Middle Ford | $17,886"
  expect not bill(tab).join("").contains("Otter Leap")
    and text_of(tab, "#plate-3 .owner") == "Thayer"
  tab.type("Height of the dam", "6")
  tab.reload()
  tab.type("Height of the dam", "13")
  expect text_of(tab, "#bill-total") == "$21,007" and tab.is_checked("Clear Otter Leap")
}

test "the figure beside each mark is at a friend's prices" {
  tab = open_saved(first_game(1834).with_friend(:pike, true))
  draw(tab, giant(18))

  // Pike takes $3,328 off his ask. He'd take $3,061 off it with Otter Leap cleared, or $2,395 off
  // Middle Ford. So the $11,311 and $5,548 of a stranger fall by $267 and $933.
  expect text_of(tab, ".mark small") == "+$11,044 if cleared | +$4,615 if cleared"
}

test "a wheel with too little fall is warned of, and can still be built" {
  tab = open_tab("/")
  choose(tab, "Overshot")
  expect text_of(tab, "[data-choice='Overshot'] .loss") == "Needs 8 ft of fall"
  expect tab.is_visible("8 am to 10 am") and text_of(tab, ".bubble") == "Can't turn!"
  expect bill(tab) == [
    "Building, less trade-ins: $350",
    "Total: $350",
    "Your income: $241 → $0",
    "Your fortune in 1850: −$4,925",
  ]

  tab.click("Build it")
  expect text_of(tab, "#verdict")
    == "This wheel can't turn here. It has too little fall, or too much backwater."
}

test "an empty site's notes allow for the pond below it" {
  tab = open_tab("/")
  tab.type("Height of the dam", "8")
  expect bill(tab).has("Total: $140") and bill(tab).has("Your income: $241 → $267")
  tab.click("Build it")
  expect text_of(tab, "#cash, #income") == "$1,360 | $267"
  tab.click("Middle Ford")
  expect text_of(tab, "#dam-note")
    .ends_with("The pond below stands 2 ft deep here, leaving 4 ft of fall.")
  expect text_of(tab, "#pond-note").starts_with("It saves up to 16 units ")
}
