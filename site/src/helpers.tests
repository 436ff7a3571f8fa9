import json
import test_tabs { BrowserTab, css, open_tab }
import ./rules/campaign { Campaign }
import ./rules/helpers { game_with }
import ./rules/millers { Dollars, Miller }
import ./rules/valley { Site }

// Opens a game of little mills in which every year is fair, with grain at 10¢ and cloth at 15¢, so
// that its figures can be worked out by hand. The mills at sites 4 and 5 each earn $217 a year, as
// rules/earnings.tests shows.
pub fn open_game(owners: [(Site, Miller)], cash: Dollars = 10_000) -> BrowserTab {
  game = game_with(owners, cash: cash)
  steady = List.filled(20, `{"weather":"fair","grain":10,"cloth":15}`).join(",")
  saved = json.encode(Campaign(game, :keen)).replace(json.encode(game.almanac), "[{steady}]")
  tab = open_tab("/")
  tab.store(:local, "campaign", saved)
  tab.reload()
  tab
}

pub fn text_of(tab: BrowserTab, selector: Str) -> Text { tab.texts(css(selector)).join(" | ") }

// Picks a wheel or works on the drawing board.
pub fn choose(tab: BrowserTab, title: Str) { tab.click(css("[data-choice='{title}']")) }
