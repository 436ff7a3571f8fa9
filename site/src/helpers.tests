import json
import test_tabs { BrowserTab, css, open_tab }
import ./rules/campaign { Campaign }
import ./rules/game { Game }
import ./rules/helpers { fair_game, gristmill }
import ./rules/millers { Dollars, Miller }
import ./rules/valley { Site }

// Opens a game of little mills in which every year is fair. The mills at sites 4 and 5 each earn
// $217 a year, as rules/earnings.tests shows.
pub fn open_game(owners: [(Site, Miller)], cash: Dollars = 10_000) -> BrowserTab {
  open_saved(fair_game(owners.map(((site, owner)) => (site, owner, gristmill(site))), cash: cash))
}

pub fn open_saved(game: Game) -> BrowserTab {
  tab = open_tab("/")
  tab.store(:local, "campaign", json.encode(Campaign(game, :keen)))
  tab.reload()
  tab
}

pub fn text_of(tab: BrowserTab, selector: Str) -> Text { tab.texts(css(selector)).join(" | ") }

// What the bill says that each neighbor asks.
pub fn asks(tab: BrowserTab) -> Text { text_of(tab, ".slip dt.named, .slip dt.named + dd") }

// Starts or stops the pond at the site that's selected, where that costs nothing.
pub fn switch_sluice(tab: BrowserTab) {
  tab.click("Pond the night's water")
  tab.click("Build it")
}

// Picks a wheel or works on the drawing board.
pub fn choose(tab: BrowserTab, title: Str) { tab.click(css("[data-choice='{title}']")) }

pub fn saved_game(tab: BrowserTab) -> Text {
  tab.stored(:local, "campaign") else panic("nothing is saved")
}

// Plays on in another tab. A tab that's frozen, or that Back returns to, hasn't heard of that.
pub fn play_elsewhere(tab: BrowserTab, is_heard: Bool, steps: fn(BrowserTab)) {
  other = open_tab("/", browser: "elsewhere")
  other.store(:local, "campaign", saved_game(tab))
  steps(other)
  expect saved_game(other) != saved_game(tab)
  tab.store(:local, "campaign", saved_game(other), is_heard: is_heard)
}

// The sites that the valley shows a plan for.
pub fn planned_sites(tab: BrowserTab) -> Text { text_of(tab, ".plate:has(.has-plan) b") }
