import json
import test_tabs { BrowserTab, css, open_tab }
import ./helpers {
  Deed, any_deed_but_undo, bill, choose, friends, game_under_way, height, letter_from_crane,
  open_first_game, open_game, open_letter_of, open_saved, planned_sites, play_elsewhere, prepare,
  rewrite_save, saved_game, switch_sluice, terms_for, text_of, two_plans,
}
import ./rules/game { Move }
import ./rules/helpers as rule_helpers { first_game, higher }

with test_tabs

// Two tabs.

test "two tabs play the same game, and neither can undo the other's move" {
  tab = open_game([(5, :you)])
  other = open_tab("/")
  other.click("Middle Ford")
  tab.click("Middle Ford")
  tab.click("Buy the site and build")
  expect not other.is_visible("Buy the site and build")
  other.click("Pull it down, and get $380")
  expect text_of(tab, "#cash") == "$9,620" and tab.is_disabled("Undo")
}

test "a plan is kept when another tab changes the game" {
  tab = open_game([(5, :you)])
  tab.type("Height of the dam", "9")
  open_tab("/").click("End 1830")
  expect tab.value("Height of the dam") == "9"
}

test "a new game drops every plan, in every tab" {
  tab = two_plans()
  other = open_tab("/")
  expect planned_sites(other) == "Heron Bend | Two Waters"
  tab.click("New game")
  tab.click("Begin")
  expect planned_sites(tab) == "" and planned_sites(other) == ""
  tab.reload()
  expect planned_sites(tab) == ""
}

test "Undo in a tab that has fallen behind doesn't erase the years that were played since" {
  tab = open_game([(0, :you), (5, :you)])
  tab.click("Pull it down, and get $346")
  play_elsewhere(tab, false, other => {
    other.click("End 1830")
    other.click("End 1831")
  })

  tab.click("Undo")
  expect text_of(tab, "#years-left") == "18" and tab.is_disabled("Undo")
}

test "a tab that has fallen behind doesn't buy at a price that it hasn't shown" {
  tab = open_game([(4, :crane), (5, :you), (8, :crane)], cash: 20_000)
  tab.click("Middle Ford")
  play_elsewhere(tab, false, other => other.click("End 1830"))
  tab.click("Buy Crane out for $1,682")
  expect text_of(tab, "#cash") == "$20,217"

  // A letter came with the new year, and it's still waiting.
  expect tab.is_visible("Agree")
}

test "an offer from a tab that has fallen behind isn't heard, so it offends nobody" {
  tab = open_first_game(1832)
  tab.type("Height of the dam", "7")
  tab.click("Make an offer…")
  tab.type("Offer to Pike", "0")
  play_elsewhere(tab, false, other => other.click("End 1832"))
  tab.click("Offer and build")
  expect tab.is_visible("The game has moved on in another tab, so that wasn't done.")
  expect not tab.screen().contains("turns you down")
  expect tab.is_visible("End 1833") and saved_game(tab).contains(`"offended":[]`)
  expect planned_sites(tab) == "Heron Bend" and tab.value("Height of the dam") == "7"
}

test "a tab that has fallen behind neither draws nor loses a plan, and catches up" {
  tab = two_plans()
  play_elsewhere(tab, false, other => other.click("End 1830"))
  match each(0..3) {
    0 => tab.click("Build it")
    1 => tab.click("Discard")
    else => tab.type("Height of the dam", "11")
  }

  expect tab.is_visible("The game has moved on in another tab, so that wasn't done.")
  expect tab.is_visible("End 1831") and height(tab) == "9"
}

// Changes the saved game as another tab might have, before this one has heard of it.
fn change_unheard(tab: BrowserTab, from: Str, to: Str) {
  saved = saved_game(tab)
  expect saved.contains(from)
  tab.store(:local, "campaign", saved.replace(from, to), is_heard: false)
}

test "a letter that's open in two tabs is answered once" {
  tab = letter_from_crane([:build(5, higher, [1975, 0, 0, 0, 0])])
  other = open_tab("/")
  unanswered = saved_game(tab)
  expect other.is_visible("Agree")
  tab.click("Agree")
  expect not other.is_visible("Agree") and text_of(other, "#cash") == "$11,975"

  // The same goes for a tab that's still showing the letter.
  answered = saved_game(tab)
  tab.store(:local, "campaign", unanswered)
  change_unheard(tab, unanswered, answered)
  tab.click(each("Agree", "Refuse"))
  expect text_of(tab, "#cash, #plate-4 .figures") == "$11,975 | 4 ft · $138"
}

test "a tab that has fallen behind can't agree to a letter that it hasn't shown" {
  shown = Move.build(5, higher, [1975, 0, 0, 0, 0])
  tab = letter_from_crane([shown])
  change_unheard(tab, json.encode(shown), json.encode(Move.buy_out(4)))
  tab.click("Agree")
  expect text_of(tab, "#cash, #income") == "$10,000 | $459"
  expect text_of(tab, "#letter-text").ends_with("I offer you $1,682.")
}

test "a tab changes the game only as it has shown it, whatever was done elsewhere" {
  tab = game_under_way()
  button = prepare(tab, Deed.all[each(0..Deed.all.size)])
  is_behind = each(false, true)
  if is_behind {
    play_elsewhere(tab, false, other => other.click(prepare(other, any_deed_but_undo())))
  }

  newest = saved_game(tab)
  tab.click(button)
  expect (saved_game(tab) == newest) == is_behind
  expect tab.is_visible("The game has moved on in another tab, so that wasn't done.") == is_behind
  if is_behind { expect tab.is_disabled("Undo") }
}

test "a tab that catches up offers just what a fresh one would, whatever was under way in it" {
  tab = open_game([(2, :crane), (4, :crane), (5, :you)])
  site = each("Otter Leap", "Heron Bend")
  tab.click(site)
  tab.type("Height of the dam", "9")
  choose(tab, "Breast")
  if each(false, true) { tab.click("Make an offer…") }
  play_elsewhere(tab, true, other => other.click(prepare(other, each(Deed.refit, Deed.offend))))
  offered = text_of(tab, ".site-panel, dialog")
  tab.reload()
  tab.click(site)
  expect offered == text_of(tab, ".site-panel, dialog")
}

// A save that fails.

test "a tab that can't save isn't taken to be behind, and plays on" {
  tab = open_game([(5, :you)])
  if each(false, true) { tab.store(:local, "campaign", "?") }
  tab.set_storage_full(true)
  tab.click("End 1830")
  tab.click("End 1831")
  expect tab.screen().contains("couldn't be saved") and not says_unreadable(tab)
  tab.set_storage_full(false)
  tab.click("End 1832")
  tab.reload()
  expect text_of(tab, "#years-left") == "17"
}

test "a tab that can't save still draws, and keeps the years that it has played" {
  tab = two_plans()
  tab.set_storage_full(true)
  tab.click("End 1830")
  tab.type("Height of the dam", "11")
  expect tab.is_visible("End 1831") and height(tab) == "11"
  expect tab.screen().split_text("couldn't be saved").list().size == 2
}

test "once there's room, the next move or drawing saves the game with the plans that it has by then" {
  tab = two_plans()
  tab.set_storage_full(true)
  tab.click("Build it")
  tab.click("End 1830")
  tab.click("High Force")
  choose(tab, "Breast")
  expect planned_sites(tab) == "High Force | Two Waters"
  tab.set_storage_full(false)
  is_a_move = each(false, true)
  if is_a_move { tab.click("End 1831") } else { choose(tab, "Overshot") }
  tab.reload()
  expect planned_sites(tab) == "High Force | Two Waters"
  expect text_of(tab, "#years-left") == (if is_a_move { "18" } else { "19" })
}

test "plans that couldn't be saved never replace what another tab has saved since" {
  tab = two_plans()
  tab.set_storage_full(true)
  tab.click("End 1830")
  tab.click("Discard")
  tab.set_storage_full(false)
  saved_plans = tab.stored(:local, "plans") else panic("no plan is saved")
  tab.store(
    :local,
    "plans",
    saved_plans.replace(`"site":6`, `"site":7`),
    is_heard: each(false, true),
  )
  tab.click("End 1831")
  tab.reload()
  expect tab.is_visible("End 1832") and planned_sites(tab) == "Heron Bend | Long Meadow"
}

test "a tab whose save failed erases neither the game that another has played on, nor its plans" {
  tab = two_plans()
  tab.set_storage_full(true)
  tab.click("Build it")
  tab.set_storage_full(false)
  play_elsewhere(tab, each(false, true), other => other.click("End 1830"))
  if each(false, true) { tab.click("End 1830") } else { choose(tab, "Breast") }
  tab.reload()
  expect text_of(tab, "#cash") == "$10,438" and planned_sites(tab) == "Heron Bend | Two Waters"
  tab.click("Heron Bend")
  expect height(tab) == "9"
}

test "a new game drops another tab's plans, even after this tab's couldn't be saved" {
  tab = two_plans()
  saved_plans = tab.stored(:local, "plans") else panic("no plan is saved")
  tab.set_storage_full(true)
  tab.click("Discard")
  tab.set_storage_full(false)
  tab.store(
    :local,
    "plans",
    saved_plans.replace(`"site":6`, `"site":7`),
    is_heard: each(false, true),
  )
  tab.click("New game")
  tab.click("Begin")
  expect tab.stored(:local, "plans") == `{"seed":0,"turn":0,"kept":[]}`
}

// A save that can't be read.

test "a save that can't be read gives a new game" {
  tab = open_game([(5, :you)], cash: 77)
  rewrite_save(tab, "[77,", each("[", "[-1,", "?"))
  expect text_of(tab, "#cash") == "$1,500"
}

fn says_unreadable(tab: BrowserTab) -> Bool {
  tab.is_visible("Your saved game couldn't be read. Playing on will replace it.")
}

test "the page says that a save can't be read, until you play on" {
  tab = open_tab("/")
  expect not says_unreadable(tab)
  tab.store(:local, "campaign", `{"game": 1`)
  for _ in 0..2 {
    tab.reload()
    expect says_unreadable(tab) and tab.is_visible("End 1830")
  }

  tab.click("End 1830")
  expect not says_unreadable(tab)
  tab.reload()
  expect not says_unreadable(tab) and tab.is_visible("End 1831")
}

test "any save that can't be read is told of, and kept, until a move or a new game in any tab" {
  tab = open_game([(5, :you)], cash: 77)
  whole = saved_game(tab)
  expect not says_unreadable(tab)
  damaged = each(
    "",
    "null",
    whole.first_bytes(whole.size - 1),
    whole.replace("[77,", "[-1,"),
    whole.replace(`"switched":[false`, `"switched":[true`),
  )
  tab.store(:local, "campaign", damaged)
  expect says_unreadable(tab)
  other = open_tab("/")

  // Looking about and drawing change nothing.
  choose(other, "Breast")
  other.click("New game")
  other.click("Cancel")
  expect says_unreadable(other) and saved_game(other) == damaged
  for button in each<List<Text>>(["Build it"], ["End 1830"], ["New game", "Begin"]) {
    other.click(button)
  }

  expect not says_unreadable(other) and not says_unreadable(tab)
}

test "the game that replaces an unreadable one doesn't get its plans" {
  tab = two_plans()
  tab.click("End 1830")
  tab.store(:local, "campaign", "?")
  tab.reload()
  expect planned_sites(tab) == ""
  tab.click("End 1830")
  expect planned_sites(tab) == ""
}

test "an old save, or one whose plans can't be read, opens with none" {
  tab = two_plans()
  tab.store(:local, "plans", each<Text?>(none, "?"))
  tab.reload()
  expect planned_sites(tab) == "" and text_of(tab, "#cash") == "$10,000"
  expect tab.count(css(".alert")) == 0
}

// A save from an earlier page.

test "a game that was saved before switches were recorded has nothing to put back" {
  tab = open_saved(first_game(1832))
  switch_sluice(tab)
  rewrite_save(tab, `,"switched":[false,false,false,false,false,true,false,false,false,false]`, "")
  expect terms_for(tab, "Middle Ford") == "Buy Pike out for $4,647"
}

test "a save from before there were friends has none" {
  tab = open_letter_of(1844)
  tab.click("Agree")
  rewrite_save(tab, `,"friends":["thayer"]`, "")
  expect friends(tab) == "" and text_of(tab, "#cash") == "$4,861"
  expect terms_for(tab, "Raven Gorge") == "Buy Thayer out for $13,128"
}

// What the page saved in January 2027, after the presses in the second test below. These stand for
// the saves that players have, so don't make them again from a newer page.
const old_campaign: [u8] = embed "old_save/campaign.json"
const old_plans: [u8] = embed "old_save/plans.json"

test "an earlier page's save opens with its plan, its mark, its free switch and its offense" {
  tab = open_tab("/")
  tab.store(:local, "campaign", old_campaign.utf8_lossy())
  tab.store(:local, "plans", old_plans.utf8_lossy())
  tab.reload()
  expect text_of(tab, "#cash") == "$2,003" and tab.value("Height of the dam") == "7"
  expect tab.is_checked("Clear Middle Ford") and bill(tab)[0] == "Buy Middle Ford: $11,718"
  tab.click("Clear Middle Ford")
  expect tab.is_visible("Pike won't hear another offer this year.")
}

test "the same presses save just what that page saved" {
  tab = open_first_game(1832)
  switch_sluice(tab)
  tab.type("Height of the dam", "7")
  tab.click("Make an offer…")
  tab.type("Offer to Pike", "0")
  tab.click("Offer and build")
  tab.click("Clear Middle Ford")
  expect saved_game(tab) == old_campaign.utf8_lossy()
  expect tab.stored(:local, "plans") == old_plans.utf8_lossy()
}
