import json
import test_tabs { BrowserTab, css, open_tab }
import ./rules/campaign { Campaign }
import ./rules/design { Design }
import ./rules/game { Game }
import ./rules/helpers { fair_game, first_campaign, gristmill }
import ./rules/millers { Dollars, Miller }
import ./rules/valley { Site }

// Opens a game of little mills in which every year is fair. The mills at sites 4 and 5 each earn
// $217 a year, as rules/earnings.tests shows.
pub fn open_game(owners: [(Site, Miller)], cash: Dollars = 10_000) -> BrowserTab {
  open_saved(fair_game(owners.map(((site, owner)) => (site, owner, gristmill(site))), cash: cash))
}

pub fn open_saved(game: Game) -> BrowserTab { open_campaign(Campaign(game, :keen)) }

fn open_campaign(campaign: Campaign) -> BrowserTab {
  tab = open_tab("/")
  tab.store(:local, "campaign", json.encode(campaign))
  tab.reload()
  tab
}

// Opens the first game in a year that has a letter. You've refused those before it.
pub fn open_letter_of(date: Int) -> BrowserTab { open_campaign(first_campaign(date)) }

// Opens the first game in a later year. You've made no move, and refused every letter so far.
pub fn open_first_game(date: Int) -> BrowserTab {
  var campaign = first_campaign(date)
  campaign.answer(false)
  open_campaign(campaign)
}

// Agrees to the first game's letter of a year, and then gives you this much cash.
pub fn agree_in(date: Int, cash: Dollars = 30_000) -> BrowserTab {
  tab = open_letter_of(date)
  tab.click("Agree")
  rewrite_save(tab, `"cash":[` + "{game_in(tab).purse(:you)},", `"cash":[` + "{cash},")
  tab
}

// The button that would buy a rival's mill by itself.
pub fn terms_for(tab: BrowserTab, site: Str) -> Text {
  tab.click(site)
  text_of(tab, ".slip button.primary")
}

pub fn rewrite_save(tab: BrowserTab, from: Str, to: Str) {
  expect saved_game(tab).contains(from)
  tab.store(:local, "campaign", saved_game(tab).replace(from, to))
  tab.reload()
}

pub fn text_of(tab: BrowserTab, selector: Str) -> Text { tab.texts(css(selector)).join(" | ") }

// What the bill says that each neighbor asks.
pub fn asks(tab: BrowserTab) -> Text { text_of(tab, ".slip dt.named, .slip dt.named + dd") }

// The rows of the bill, each with its figure.
pub fn bill(tab: BrowserTab) -> List<Text> {
  figures = tab.texts(css(".slip dd"))
  titles = tab.texts(css(".slip dt")).map(it => it.replace("if nothing else changes", ""))
  List.filled_by(figures.size, row => "{titles[row].trim()}: {figures[row]}")
}

// Draws a mill at the site that's selected, and marks the mills to be cleared.
pub fn draw(tab: BrowserTab, design: Design, marks: [Str] = []) {
  tab.type("Height of the dam", "{design.dam}")
  choose(tab, design.wheel.title)
  choose(tab, design.works.title)
  if tab.is_checked("Pond the night's water") != design.ponds_at_night {
    tab.click("Pond the night's water")
  }

  for name in marks { tab.click("Clear {name}") }
}

// Starts or stops the pond at the site that's selected, where that costs nothing.
pub fn switch_sluice(tab: BrowserTab) {
  tab.click("Pond the night's water")
  tab.click("Build it")
}

// Picks a wheel or works on the drawing board.
pub fn choose(tab: BrowserTab, title: Str) { tab.click(css("[data-choice='{title}']")) }

pub fn saved_game(tab: BrowserTab) -> Text {
  tab.stored(:local, "campaign") else panic("nothing is saved")
}

pub fn game_in(tab: BrowserTab) -> Game {
  json.try_decode<Campaign>(saved_game(tab))?.game else panic("the save can't be read")
}

// Plays on in another tab. A tab that's frozen, or that Back returns to, hasn't heard of that.
pub fn play_elsewhere(tab: BrowserTab, is_heard: Bool, steps: fn(BrowserTab)) {
  other = open_tab("/", browser: "elsewhere")
  other.store(:local, "campaign", saved_game(tab))
  steps(other)
  expect saved_game(other) != saved_game(tab)
  tab.store(:local, "campaign", saved_game(other), is_heard: is_heard)
}

// The sites that the valley shows a plan for.
pub fn planned_sites(tab: BrowserTab) -> Text { text_of(tab, ".plate:has(.has-plan) b") }

// The millers whom the standings show as your friends.
pub fn friends(tab: BrowserTab) -> Text { text_of(tab, "tbody tr:has(.badge) b") }
