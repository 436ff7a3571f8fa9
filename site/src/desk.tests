import test_tabs { css }
import ./helpers { choose, height, open_game, open_saved, planned_sites, text_of, two_plans }
import ./rules/helpers as rule_helpers { fair_game }

with test_tabs

test "each site keeps its plan through other moves, Undo, years and reloads" {
  tab = two_plans()
  tab.click("High Force")
  for button in ["Pull it down, and get $346", "Undo", "End 1830"] {
    tab.click(button)
    expect planned_sites(tab) == "Heron Bend | Two Waters"
  }

  tab.reload()
  tab.click("Heron Bend")
  expect height(tab) == "9" and planned_sites(tab) == "Heron Bend | Two Waters"
}

test "a plan goes when it's carried out, discarded or drawn back as it stands, and no other does" {
  tab = two_plans()
  match each(0..3) {
    0 => tab.click("Build it")
    1 => tab.click("Discard")
    else => tab.type("Height of the dam", "6")
  }

  tab.reload()
  expect planned_sites(tab) == "Two Waters"
  tab.click("Two Waters")
  expect height(tab) == "4"
  tab.click("Discard")
  expect height(tab) == "5" and planned_sites(tab) == "" and not tab.is_visible("Discard")
}

test "a plan outlasts its site's mill, and is then priced as a new one" {
  tab = two_plans()
  expect text_of(tab, ".slip dd").starts_with("$225 | ")
  tab.click("Pull it down, and get $390")
  tab.click("Heron Bend")
  expect height(tab) == "9" and text_of(tab, ".slip dd").starts_with("$1,005 | ")
}

test "a plan that Undo has left with nothing to do can be discarded" {
  tab = open_game([(5, :you)])
  tab.type("Height of the dam", "7")
  tab.click("Build it")
  tab.type("Height of the dam", "6")
  tab.click("Undo")
  expect tab.is_visible("Your plan here has nothing to do.") and planned_sites(tab) == "Heron Bend"
  tab.click("Discard")
  expect planned_sites(tab) == ""
}

test "a mark lapses once its site is empty, whether it's pulled down or undone" {
  tab = open_game([(5, :you)])
  tab.click("Middle Ford")
  tab.click("Buy the site and build")
  tab.click("Heron Bend")
  tab.type("Height of the dam", "9")
  tab.click("Clear Middle Ford")
  expect tab.is_checked("Clear Middle Ford")
  tab.click("Middle Ford")
  tab.click(each("Pull it down, and get $380", "Undo"))
  tab.click("Middle Ford")
  tab.click("Buy the site and build")
  tab.click("Heron Bend")
  expect height(tab) == "9" and not tab.is_checked("Clear Middle Ford")
}

test "the valley shows no plan once the game is over" {
  tab = open_saved(fair_game([], date: 1849, cash: 0))
  choose(tab, "Breast")
  expect planned_sites(tab) == "High Force"
  tab.click("End 1849")
  expect planned_sites(tab) == "" and tab.count(css(".building")) == 0
}

test "a plan can be discarded, and doesn't follow you to another site" {
  tab = open_game([(0, :you), (5, :you)])
  tab.click("Heron Bend")
  tab.type("Height of the dam", "20")
  expect text_of(tab, "#dam-note")
    == "It backs 14 ft of water onto Middle Ford, and reaches Alder Fork."
  expect text_of(tab, "#plate-2 .figures") == "Under water"
  tab.click("Discard")
  expect tab.value("Height of the dam") == "6"
  tab.type("Height of the dam", "20")
  tab.click("High Force")
  expect tab.value("Height of the dam") == "8" and text_of(tab, "#plate-2 .figures") == "For sale"
}
