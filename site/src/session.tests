import test_tabs { open_tab }
import ./helpers {
  any_deed_but_undo, choose, game_under_way, open_game, planned_sites, prepare, saved_game, text_of,
}

with test_tabs

test "a move can be undone, but not once the year has ended" {
  tab = open_game([(5, :you)], cash: 0)
  tab.click("Pull it down, and get $390")
  expect text_of(tab, "#cash, #income") == "$390 | $0"
  tab.click("Undo")
  expect text_of(tab, "#cash, #income") == "$0 | $217" and tab.is_disabled("Undo")
  tab.click("Pull it down, and get $390")
  tab.click("End 1830")
  expect tab.is_disabled("Undo")
}

test "an offer can't be undone, whether it's taken or not" {
  tab = open_game([(0, :you), (4, :crane), (5, :you)])
  tab.click("Pull it down, and get $346")
  tab.type("Height of the dam", "8")
  tab.click("Make an offer…")
  tab.type("Offer to Crane", each("0", "2370"))
  tab.click("Offer and build")
  expect tab.is_disabled("Undo")
}

test "drawing isn't a move, in this tab or another, and Undo leaves what's drawn" {
  tab = open_game([(0, :you), (5, :you)])
  tab.type("Height of the dam", "7")
  expect tab.is_disabled("Undo")
  tab.click("Build it")
  before = saved_game(tab)
  drawer = if each(false, true) { open_tab("/") } else { tab }
  drawer.click("Heron Bend")
  choose(drawer, "Breast")
  expect saved_game(tab) == before and planned_sites(tab) == "Heron Bend"
  tab.click("Undo")
  expect text_of(tab, "#plate-0 .figures").starts_with("8 ft") and tab.is_disabled("Undo")
  expect planned_sites(tab) == "Heron Bend"
}

test "a reload ends Undo" {
  tab = game_under_way()
  expect not tab.is_disabled("Undo")
  tab.reload()
  expect tab.is_disabled("Undo")
}

test "a double click does just what one click does" {
  tab = game_under_way()
  deed = any_deed_but_undo()
  before = saved_game(tab)
  tab.click(prepare(tab, deed))
  once = saved_game(tab)
  tab.store(:local, "campaign", before)
  tab.reload()
  tab.double_click(prepare(tab, deed))
  expect once != before and saved_game(tab) == once
}
