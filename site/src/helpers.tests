import json
import test_tabs { BrowserTab, css, open_tab }
import ./rules/campaign { Campaign, Letter }
import ./rules/design { Design }
import ./rules/game { Game, Move }
import ./rules/helpers {
  fair_game, first_campaign, first_game, game_with, giant, little_mills, with_your_cash,
}
import ./rules/millers { Dollars, Miller }
import ./rules/valley { Site }

// Opens a game of little mills in which every year is fair. The mills at sites 4 and 5 each earn
// $217 a year, as rules/earnings.tests shows.
pub fn open_game(owners: [(Site, Miller)], cash: Dollars = 10_000) -> BrowserTab {
  open_saved(fair_game(little_mills(owners), cash: cash))
}

pub fn open_saved(game: Game) -> BrowserTab { open_campaign(Campaign(game, :keen)) }

fn open_campaign(campaign: Campaign) -> BrowserTab {
  tab = open_tab("/")
  load(tab, json.encode(campaign))
  tab
}

fn load(tab: BrowserTab, saved: Str) {
  tab.store(:local, "campaign", saved)
  tab.reload()
}

// Opens the first game in a later year. rules/helpers.tests says what that game is.
pub fn open_first_game(date: Int) -> BrowserTab { open_campaign(first_campaign(date)) }

// Opens it with that year's letter still to be answered.
pub fn open_letter_of(date: Int) -> BrowserTab {
  open_campaign(first_campaign(date, leaves_letter: true))
}

// Agrees to the first game's letter of a year, and then gives you this much cash.
pub fn agree_in(date: Int, cash: Dollars = 30_000) -> BrowserTab {
  tab = open_letter_of(date)
  tab.click("Agree")
  set_cash(tab, cash)
  tab
}

pub fn set_cash(tab: BrowserTab, cash: Dollars) {
  load(tab, json.encode(with_your_cash(campaign_in(tab), cash)))
}

// The button that would buy a rival's mill by itself.
pub fn terms_for(tab: BrowserTab, site: Str) -> Text {
  tab.click(site)
  text_of(tab, ".slip button.primary")
}

pub fn rewrite_save(tab: BrowserTab, from: Str, to: Str) {
  expect saved_game(tab).contains(from)
  load(tab, saved_game(tab).replace(from, to))
}

pub fn text_of(tab: BrowserTab, selector: Str) -> Text { tab.texts(css(selector)).join(" | ") }

// What the bill says that each neighbor asks.
pub fn asks(tab: BrowserTab) -> Text { text_of(tab, ".slip dt.named, .slip dt.named + dd") }

// The rows of the bill, each with its figure.
pub fn bill(tab: BrowserTab) -> List<Text> {
  figures = tab.texts(css(".slip dd"))
  titles = tab.texts(css(".slip dt")).map(it => it.replace("if nothing else changes", ""))
  List.filled_by(figures.size, row => "{titles[row].trim()}: {figures[row]}")
}

// Draws a mill at the site that's selected, and marks the mills to be cleared.
pub fn draw(tab: BrowserTab, design: Design, marks: [Str] = []) {
  tab.type("Height of the dam", "{design.dam}")
  choose(tab, design.wheel.title)
  choose(tab, design.works.title)
  if tab.is_checked("Pond the night's water") != design.ponds_at_night {
    tab.click("Pond the night's water")
  }

  for name in marks { tab.click("Clear {name}") }
}

// Starts or stops the pond at the site that's selected, where that costs nothing.
pub fn switch_sluice(tab: BrowserTab) {
  tab.click("Pond the night's water")
  tab.click("Build it")
}

// Picks a wheel or works on the drawing board.
pub fn choose(tab: BrowserTab, title: Str) { tab.click(css("[data-choice='{title}']")) }

pub fn saved_game(tab: BrowserTab) -> Text {
  tab.stored(:local, "campaign") else panic("nothing is saved")
}

fn campaign_in(tab: BrowserTab) -> Campaign {
  json.try_decode<Campaign>(saved_game(tab)) else panic("the save can't be read")
}

pub fn game_in(tab: BrowserTab) -> Game { campaign_in(tab).game }

// Plays on in another tab. A tab that's frozen, or that Back returns to, hasn't heard of that.
pub fn play_elsewhere(tab: BrowserTab, is_heard: Bool, steps: fn(BrowserTab)) {
  other = open_tab("/", browser: "elsewhere")
  other.store(:local, "campaign", saved_game(tab))
  steps(other)
  expect saved_game(other) != saved_game(tab)
  tab.store(:local, "campaign", saved_game(other), is_heard: is_heard)
}

// The sites that the valley shows a plan for.
pub fn planned_sites(tab: BrowserTab) -> Text { text_of(tab, ".plate:has(.has-plan) b") }

// The millers whom the standings show as your friends.
pub fn friends(tab: BrowserTab) -> Text { text_of(tab, "tbody tr:has(.badge) b") }

pub fn height(tab: BrowserTab) -> Text { tab.value("Height of the dam") }

// You have mills at High Force and Heron Bend, and plans for Heron Bend and Two Waters. No rival
// has the money to build.
pub fn two_plans() -> BrowserTab {
  tab = open_saved(with_your_cash(game_with([(0, :you), (5, :you)], cash: 0), 10_000))
  tab.click("Two Waters")
  tab.type("Height of the dam", "4")
  tab.click("Heron Bend")
  tab.type("Height of the dam", "9")
  tab
}

pub fn deliver(tab: BrowserTab, letter: Letter) {
  field = `"letter":` + json.encode(letter)
  tab.store(:local, "campaign", saved_game(tab).replace(`"rivalry"`, field + `,"rivalry"`))
}

pub fn letter_from_crane(moves: List<Move>) -> BrowserTab {
  tab = open_game([(4, :you), (5, :crane), (8, :you)])
  deliver(tab, Letter { writer: :crane, moves })
  tab
}

// Each way to change the game, apart from answering a letter.
pub type Deed = refit | settle | offend | buy_out | pull_down | undo | end_year

// There's one move to undo, and each deed is open to the player.
pub fn game_under_way() -> BrowserTab {
  tab = open_game([(0, :you), (4, :crane), (5, :you), (8, :you)])
  tab.click("Raven Gorge")
  tab.click("Buy the site and build")
  tab
}

// Takes every step of a deed but the last, and gives the label of the button that's left to press.
pub fn prepare(tab: BrowserTab, deed: Deed) -> Text {
  tab.click(if deed == :buy_out { "Middle Ford" } else { "Heron Bend" })
  match deed {
    :refit => {
      choose(tab, "Breast")
      "Build it"
    }
    :settle | :offend => {
      tab.type("Height of the dam", "8")
      tab.click("Make an offer…")
      if deed == :offend { tab.type("Offer to Crane", "0") }
      "Offer and build"
    }
    :buy_out => "Buy Crane out for $4,720"
    :pull_down => "Pull it down, and get $390"
    :undo => "Undo"
    :end_year => "End 1830"
  }
}

// A tab that's just been opened has nothing to undo.
pub fn any_deed_but_undo() -> Deed {
  each(Deed.refit, Deed.settle, Deed.offend, Deed.buy_out, Deed.pull_down, Deed.end_year)
}

// In 1834 of the first game, draws a dam at Heron Bend that reaches Otter Leap and Middle Ford.
pub fn draw_heron_giant(marks: [Str], cash: Dollars = 30_000) -> BrowserTab {
  tab = open_saved(first_game(1834, cash: cash))
  draw(tab, giant(18), marks: marks)
  tab
}
