import test_tabs { BrowserTab, open_tab }
import ./helpers {
  bill, choose, open_first_game, open_game, planned_sites, play_elsewhere, saved_game,
  switch_sluice, text_of,
}

with test_tabs

test "Undo in a tab that has fallen behind doesn't erase the years that were played since" {
  tab = open_game([(0, :you), (5, :you)])
  tab.click("Pull it down, and get $346")
  play_elsewhere(tab, false, other => {
    other.click("End 1830")
    other.click("End 1831")
  })

  tab.click("Undo")
  expect text_of(tab, "#years-left") == "18" and tab.is_disabled("Undo")
}

test "a tab that has fallen behind doesn't buy at a price that it hasn't shown" {
  tab = open_game([(4, :crane), (5, :you), (8, :crane)], cash: 20_000)
  tab.click("Middle Ford")
  play_elsewhere(tab, false, other => other.click("End 1830"))
  tab.click("Buy Crane out for $1,682")
  expect text_of(tab, "#cash") == "$20,217"

  // A letter came with the new year, and it's still waiting.
  expect tab.is_visible("Agree")
}

// Each way to change the game, apart from answering a letter, which panels/post.tests has.
type Deed = refit | settle | offend | buy_out | pull_down | undo | end_year

// There's one move to undo, and each deed is open to the player.
fn game_under_way() -> BrowserTab {
  tab = open_game([(0, :you), (4, :crane), (5, :you), (8, :you)])
  tab.click("Raven Gorge")
  tab.click("Buy the site and build")
  tab
}

// Takes every step of a deed but the last, and gives the label of the button that's left to press.
fn prepare(tab: BrowserTab, deed: Deed) -> Text {
  tab.click(if deed == :buy_out { "Middle Ford" } else { "Heron Bend" })
  match deed {
    :refit => {
      choose(tab, "Breast")
      "Build it"
    }
    :settle | :offend => {
      tab.type("Height of the dam", "8")
      tab.click("Make an offer…")
      if deed == :offend { tab.type("Offer to Crane", "0") }
      "Offer and build"
    }
    :buy_out => "Buy Crane out for $4,720"
    :pull_down => "Pull it down, and get $390"
    :undo => "Undo"
    :end_year => "End 1830"
  }
}

// A tab that's just been opened has nothing to undo.
fn any_deed_but_undo() -> Deed {
  each(Deed.refit, Deed.settle, Deed.offend, Deed.buy_out, Deed.pull_down, Deed.end_year)
}

test "a tab changes the game only as it has shown it, whatever was done elsewhere" {
  tab = game_under_way()
  button = prepare(tab, Deed.all[each(0..Deed.all.size)])
  is_behind = each(false, true)
  if is_behind {
    play_elsewhere(tab, false, other => other.click(prepare(other, any_deed_but_undo())))
  }

  newest = saved_game(tab)
  tab.click(button)
  expect (saved_game(tab) == newest) == is_behind
  expect tab.is_visible("The game has moved on in another tab, so that wasn't done.") == is_behind
  if is_behind { expect tab.is_disabled("Undo") }
}

test "a tab that catches up offers just what a fresh one would, whatever was under way in it" {
  tab = open_game([(2, :crane), (4, :crane), (5, :you)])
  site = each("Otter Leap", "Heron Bend")
  tab.click(site)
  tab.type("Height of the dam", "9")
  choose(tab, "Breast")
  if each(false, true) { tab.click("Make an offer…") }
  play_elsewhere(tab, true, other => other.click(prepare(other, each(Deed.refit, Deed.offend))))
  offered = text_of(tab, ".site-panel, dialog")
  tab.reload()
  tab.click(site)
  expect offered == text_of(tab, ".site-panel, dialog")
}

test "a double click does just what one click does" {
  tab = game_under_way()
  deed = any_deed_but_undo()
  before = saved_game(tab)
  tab.click(prepare(tab, deed))
  once = saved_game(tab)
  tab.store(:local, "campaign", before)
  tab.reload()
  tab.double_click(prepare(tab, deed))
  expect once != before and saved_game(tab) == once
}

test "a reload ends Undo" {
  tab = game_under_way()
  expect not tab.is_disabled("Undo")
  tab.reload()
  expect tab.is_disabled("Undo")
}

test "a tab that can't save isn't taken to be behind, and plays on" {
  tab = open_game([(5, :you)])
  if each(false, true) { tab.store(:local, "campaign", "?") }
  tab.set_storage_full(true)
  tab.click("End 1830")
  tab.click("End 1831")
  expect tab.screen().contains("couldn't be saved") and not says_unreadable(tab)
  tab.set_storage_full(false)
  tab.click("End 1832")
  tab.reload()
  expect text_of(tab, "#years-left") == "17"
}

fn says_unreadable(tab: BrowserTab) -> Bool {
  tab.is_visible("Your saved game couldn't be read. Playing on will replace it.")
}

test "the page says that a save can't be read, until you play on" {
  tab = open_tab("/")
  expect not says_unreadable(tab)
  tab.store(:local, "campaign", `{"game": 1`)
  for _ in 0..2 {
    tab.reload()
    expect says_unreadable(tab) and tab.is_visible("End 1830")
  }

  tab.click("End 1830")
  expect not says_unreadable(tab)
  tab.reload()
  expect not says_unreadable(tab) and tab.is_visible("End 1831")
}

test "any save that can't be read is told of, and kept, until a move or a new game in any tab" {
  tab = open_game([(5, :you)], cash: 77)
  whole = saved_game(tab)
  expect not says_unreadable(tab)
  damaged = each(
    "",
    "null",
    whole.first_bytes(whole.size - 1),
    whole.replace("[77,", "[-1,"),
    whole.replace(`"switched":[false`, `"switched":[true`),
  )
  tab.store(:local, "campaign", damaged)
  expect says_unreadable(tab)
  other = open_tab("/")

  // Looking about and drawing change nothing.
  choose(other, "Breast")
  other.click("New game")
  other.click("Cancel")
  expect says_unreadable(other) and saved_game(other) == damaged
  for button in each<List<Text>>(["Build it"], ["End 1830"], ["New game", "Begin"]) {
    other.click(button)
  }

  expect not says_unreadable(other) and not says_unreadable(tab)
}

test "an offer from a tab that has fallen behind isn't heard, so it offends nobody" {
  tab = open_first_game(1832)
  tab.type("Height of the dam", "7")
  tab.click("Make an offer…")
  tab.type("Offer to Pike", "0")
  play_elsewhere(tab, false, other => other.click("End 1832"))
  tab.click("Offer and build")
  expect tab.is_visible("The game has moved on in another tab, so that wasn't done.")
  expect not tab.screen().contains("turns you down")
  expect tab.is_visible("End 1833") and saved_game(tab).contains(`"offended":[]`)
  expect planned_sites(tab) == "Heron Bend" and tab.value("Height of the dam") == "7"
}

// What the page saved in January 2027, after the presses in the second test below. These stand for
// the saves that players have, so don't make them again from a newer page.
const old_campaign: [u8] = embed "old_save/campaign.json"
const old_plans: [u8] = embed "old_save/plans.json"

test "an earlier page's save opens with its plan, its mark, its free switch and its offense" {
  tab = open_tab("/")
  tab.store(:local, "campaign", old_campaign.utf8_lossy())
  tab.store(:local, "plans", old_plans.utf8_lossy())
  tab.reload()
  expect text_of(tab, "#cash") == "$2,003" and tab.value("Height of the dam") == "7"
  expect tab.is_checked("Clear Middle Ford") and bill(tab)[0] == "Buy Middle Ford: $11,718"
  tab.click("Clear Middle Ford")
  expect tab.is_visible("Pike won't hear another offer this year.")
}

test "the same presses save just what that page saved" {
  tab = open_first_game(1832)
  switch_sluice(tab)
  tab.type("Height of the dam", "7")
  tab.click("Make an offer…")
  tab.type("Offer to Pike", "0")
  tab.click("Offer and build")
  tab.click("Clear Middle Ford")
  expect saved_game(tab) == old_campaign.utf8_lossy()
  expect tab.stored(:local, "plans") == old_plans.utf8_lossy()
}
