import test_tabs { BrowserTab, css, open_tab }
import ./helpers {
  choose, open_game, open_saved, planned_sites, play_elsewhere, saved_game, text_of,
}
import ./rules/helpers as rule_helpers { fair_game, game_with, with_your_cash }

with test_tabs

fn height(tab: BrowserTab) -> Text { tab.value("Height of the dam") }

// You have mills at High Force and Heron Bend, and plans for Heron Bend and Two Waters. No rival
// has the money to build.
fn two_plans() -> BrowserTab {
  tab = open_saved(with_your_cash(game_with([(0, :you), (5, :you)], cash: 0), 10_000))
  tab.click("Two Waters")
  tab.type("Height of the dam", "4")
  tab.click("Heron Bend")
  tab.type("Height of the dam", "9")
  tab
}

test "each site keeps its plan through other moves, Undo, years and reloads" {
  tab = two_plans()
  tab.click("High Force")
  for button in ["Pull it down, and get $346", "Undo", "End 1830"] {
    tab.click(button)
    expect planned_sites(tab) == "Heron Bend | Two Waters"
  }

  tab.reload()
  tab.click("Heron Bend")
  expect height(tab) == "9" and planned_sites(tab) == "Heron Bend | Two Waters"
}

test "a plan goes when it's carried out, discarded or drawn back as it stands, and no other does" {
  tab = two_plans()
  match each(0..3) {
    0 => tab.click("Build it")
    1 => tab.click("Discard")
    else => tab.type("Height of the dam", "6")
  }

  tab.reload()
  expect planned_sites(tab) == "Two Waters"
  tab.click("Two Waters")
  expect height(tab) == "4"
  tab.click("Discard")
  expect height(tab) == "5" and planned_sites(tab) == "" and not tab.is_visible("Discard")
}

test "a plan outlasts its site's mill, and is then priced as a new one" {
  tab = two_plans()
  expect text_of(tab, ".slip dd").starts_with("$225 | ")
  tab.click("Pull it down, and get $390")
  tab.click("Heron Bend")
  expect height(tab) == "9" and text_of(tab, ".slip dd").starts_with("$1,005 | ")
}

test "drawing isn't a move, in this tab or another, and Undo leaves what's drawn" {
  tab = open_game([(0, :you), (5, :you)])
  tab.type("Height of the dam", "7")
  expect tab.is_disabled("Undo")
  tab.click("Build it")
  before = saved_game(tab)
  drawer = if each(false, true) { open_tab("/") } else { tab }
  drawer.click("Heron Bend")
  choose(drawer, "Breast")
  expect saved_game(tab) == before and planned_sites(tab) == "Heron Bend"
  tab.click("Undo")
  expect text_of(tab, "#plate-0 .figures").starts_with("8 ft") and tab.is_disabled("Undo")
  expect planned_sites(tab) == "Heron Bend"
}

test "a plan that Undo has left with nothing to do can be discarded" {
  tab = open_game([(5, :you)])
  tab.type("Height of the dam", "7")
  tab.click("Build it")
  tab.type("Height of the dam", "6")
  tab.click("Undo")
  expect tab.is_visible("Your plan here has nothing to do.") and planned_sites(tab) == "Heron Bend"
  tab.click("Discard")
  expect planned_sites(tab) == ""
}

test "a new game drops every plan, in every tab" {
  tab = two_plans()
  other = open_tab("/")
  expect planned_sites(other) == "Heron Bend | Two Waters"
  tab.click("New game")
  tab.click("Begin")
  expect planned_sites(tab) == "" and planned_sites(other) == ""
  tab.reload()
  expect planned_sites(tab) == ""
}

test "the game that replaces an unreadable one doesn't get its plans" {
  tab = two_plans()
  tab.click("End 1830")
  tab.store(:local, "campaign", "?")
  tab.reload()
  expect planned_sites(tab) == ""
  tab.click("End 1830")
  expect planned_sites(tab) == ""
}

test "an old save, or one whose plans can't be read, opens with none" {
  tab = two_plans()
  tab.store(:local, "plans", each<Text?>(none, "?"))
  tab.reload()
  expect planned_sites(tab) == "" and text_of(tab, "#cash") == "$10,000"
  expect tab.count(css(".alert")) == 0
}

test "a tab that has fallen behind neither draws nor loses a plan, and catches up" {
  tab = two_plans()
  play_elsewhere(tab, false, other => other.click("End 1830"))
  match each(0..3) {
    0 => tab.click("Build it")
    1 => tab.click("Discard")
    else => tab.type("Height of the dam", "11")
  }

  expect tab.is_visible("The game has moved on in another tab, so that wasn't done.")
  expect tab.is_visible("End 1831") and height(tab) == "9"
}

test "a tab that can't save still draws, and keeps the years that it has played" {
  tab = two_plans()
  tab.set_storage_full(true)
  tab.click("End 1830")
  tab.type("Height of the dam", "11")
  expect tab.is_visible("End 1831") and height(tab) == "11"
  expect tab.screen().split_text("couldn't be saved").list().size == 2
}

test "once there's room, the next move or drawing saves the game with the plans that it has by then" {
  tab = two_plans()
  tab.set_storage_full(true)
  tab.click("Build it")
  tab.click("End 1830")
  tab.click("High Force")
  choose(tab, "Breast")
  expect planned_sites(tab) == "High Force | Two Waters"
  tab.set_storage_full(false)
  is_a_move = each(false, true)
  if is_a_move { tab.click("End 1831") } else { choose(tab, "Overshot") }
  tab.reload()
  expect planned_sites(tab) == "High Force | Two Waters"
  expect text_of(tab, "#years-left") == (if is_a_move { "18" } else { "19" })
}

test "plans that couldn't be saved never replace what another tab has saved since" {
  tab = two_plans()
  tab.set_storage_full(true)
  tab.click("End 1830")
  tab.click("Discard")
  tab.set_storage_full(false)
  plans = tab.stored(:local, "plans") else panic("no plan is saved")
  tab.store(:local, "plans", plans.replace(`"site":6`, `"site":7`), is_heard: each(false, true))
  tab.click("End 1831")
  tab.reload()
  expect tab.is_visible("End 1832") and planned_sites(tab) == "Heron Bend | Long Meadow"
}

test "a tab whose save failed erases neither the game that another has played on, nor its plans" {
  tab = two_plans()
  tab.set_storage_full(true)
  tab.click("Build it")
  tab.set_storage_full(false)
  play_elsewhere(tab, each(false, true), other => other.click("End 1830"))
  if each(false, true) { tab.click("End 1830") } else { choose(tab, "Breast") }
  tab.reload()
  expect text_of(tab, "#cash") == "$10,438" and planned_sites(tab) == "Heron Bend | Two Waters"
  tab.click("Heron Bend")
  expect height(tab) == "9"
}

test "a mark lapses once its site is empty, whether it's pulled down or undone" {
  tab = open_game([(5, :you)])
  tab.click("Middle Ford")
  tab.click("Buy the site and build")
  tab.click("Heron Bend")
  tab.type("Height of the dam", "9")
  tab.click("Clear Middle Ford")
  expect tab.is_checked("Clear Middle Ford")
  tab.click("Middle Ford")
  tab.click(each("Pull it down, and get $380", "Undo"))
  tab.click("Middle Ford")
  tab.click("Buy the site and build")
  tab.click("Heron Bend")
  expect height(tab) == "9" and not tab.is_checked("Clear Middle Ford")
}

test "the valley shows no plan once the game is over" {
  tab = open_saved(fair_game([], date: 1849, cash: 0))
  choose(tab, "Breast")
  expect planned_sites(tab) == "High Force"
  tab.click("End 1849")
  expect planned_sites(tab) == "" and tab.count(css(".building")) == 0
}

test "a new game drops another tab's plans, even after this tab's couldn't be saved" {
  tab = two_plans()
  plans = tab.stored(:local, "plans") else panic("no plan is saved")
  tab.set_storage_full(true)
  tab.click("Discard")
  tab.set_storage_full(false)
  tab.store(:local, "plans", plans.replace(`"site":6`, `"site":7`), is_heard: each(false, true))
  tab.click("New game")
  tab.click("Begin")
  expect tab.stored(:local, "plans") == `{"seed":0,"turn":0,"kept":[]}`
}
