import json
import test_tabs { BrowserTab, css, open_tab }
import ./rules/campaign { Campaign }
import ./rules/design { Design }
import ./rules/game { Game }
import ./rules/helpers { fair_game, first_campaign, little_mills, with_your_cash }
import ./rules/millers { Dollars, Miller }
import ./rules/valley { Site }

// Opens a game of little mills in which every year is fair. The mills at sites 4 and 5 each earn
// $217 a year, as rules/earnings.tests shows.
pub fn open_game(owners: [(Site, Miller)], cash: Dollars = 10_000) -> BrowserTab {
  open_saved(fair_game(little_mills(owners), cash: cash))
}

pub fn open_saved(game: Game) -> BrowserTab { open_campaign(Campaign(game, :keen)) }

fn open_campaign(campaign: Campaign) -> BrowserTab {
  tab = open_tab("/")
  load(tab, json.encode(campaign))
  tab
}

fn load(tab: BrowserTab, saved: Str) {
  tab.store(:local, "campaign", saved)
  tab.reload()
}

// Opens the first game in a later year. rules/helpers.tests says what that game is.
pub fn open_first_game(date: Int) -> BrowserTab { open_campaign(first_campaign(date)) }

// Opens it with that year's letter still to be answered.
pub fn open_letter_of(date: Int) -> BrowserTab {
  open_campaign(first_campaign(date, leaves_letter: true))
}

// Agrees to the first game's letter of a year, and then gives you this much cash.
pub fn agree_in(date: Int, cash: Dollars = 30_000) -> BrowserTab {
  tab = open_letter_of(date)
  tab.click("Agree")
  set_cash(tab, cash)
  tab
}

pub fn set_cash(tab: BrowserTab, cash: Dollars) {
  load(tab, json.encode(with_your_cash(campaign_in(tab), cash)))
}

// The button that would buy a rival's mill by itself.
pub fn terms_for(tab: BrowserTab, site: Str) -> Text {
  tab.click(site)
  text_of(tab, ".slip button.primary")
}

pub fn rewrite_save(tab: BrowserTab, from: Str, to: Str) {
  expect saved_game(tab).contains(from)
  load(tab, saved_game(tab).replace(from, to))
}

pub fn text_of(tab: BrowserTab, selector: Str) -> Text { tab.texts(css(selector)).join(" | ") }

// What the bill says that each neighbor asks.
pub fn asks(tab: BrowserTab) -> Text { text_of(tab, ".slip dt.named, .slip dt.named + dd") }

// The rows of the bill, each with its figure.
pub fn bill(tab: BrowserTab) -> List<Text> {
  figures = tab.texts(css(".slip dd"))
  titles = tab.texts(css(".slip dt")).map(it => it.replace("if nothing else changes", ""))
  List.filled_by(figures.size, row => "{titles[row].trim()}: {figures[row]}")
}

// Draws a mill at the site that's selected, and marks the mills to be cleared.
pub fn draw(tab: BrowserTab, design: Design, marks: [Str] = []) {
  tab.type("Height of the dam", "{design.dam}")
  choose(tab, design.wheel.title)
  choose(tab, design.works.title)
  if tab.is_checked("Pond the night's water") != design.ponds_at_night {
    tab.click("Pond the night's water")
  }

  for name in marks { tab.click("Clear {name}") }
}

// Starts or stops the pond at the site that's selected, where that costs nothing.
pub fn switch_sluice(tab: BrowserTab) {
  tab.click("Pond the night's water")
  tab.click("Build it")
}

// Picks a wheel or works on the drawing board.
pub fn choose(tab: BrowserTab, title: Str) { tab.click(css("[data-choice='{title}']")) }

pub fn saved_game(tab: BrowserTab) -> Text {
  tab.stored(:local, "campaign") else panic("nothing is saved")
}

fn campaign_in(tab: BrowserTab) -> Campaign {
  json.try_decode<Campaign>(saved_game(tab)) else panic("the save can't be read")
}

pub fn game_in(tab: BrowserTab) -> Game { campaign_in(tab).game }

// Plays on in another tab. A tab that's frozen, or that Back returns to, hasn't heard of that.
pub fn play_elsewhere(tab: BrowserTab, is_heard: Bool, steps: fn(BrowserTab)) {
  other = open_tab("/", browser: "elsewhere")
  other.store(:local, "campaign", saved_game(tab))
  steps(other)
  expect saved_game(other) != saved_game(tab)
  tab.store(:local, "campaign", saved_game(other), is_heard: is_heard)
}

// The sites that the valley shows a plan for.
pub fn planned_sites(tab: BrowserTab) -> Text { text_of(tab, ".plate:has(.has-plan) b") }

// The millers whom the standings show as your friends.
pub fn friends(tab: BrowserTab) -> Text { text_of(tab, "tbody tr:has(.badge) b") }
