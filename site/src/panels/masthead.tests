import test_tabs { open_tab }
import ../helpers { choose, open_game, text_of }

with test_tabs

test "ending a year pays the income that was shown, and is saved" {
  tab = open_game([(5, :you)], cash: 500)
  expect text_of(tab, "header dd") == "$500 | $217 | $890 1st | 20"
  tab.click("End 1830")
  expect tab.is_visible("Your rivals have built nothing this year.")
  tab.reload()
  expect text_of(tab, "header dd") == "$717 | $217 | $1,107 1st | 19"
}

test "a double click ends one year" {
  tab = open_game([(5, :you)])
  tab.double_click("End 1830")
  expect text_of(tab, "#years-left") == "19"
}

test "a double click on Undo takes back one move" {
  tab = open_tab("/")
  for title in ["Breast", "Flour mill"] {
    choose(tab, title)
    tab.click("Build it")
  }

  expect text_of(tab, "#cash") == "$350"
  tab.double_click("Undo")
  expect text_of(tab, "#cash, .choice[aria-pressed=true] b") == "$1,150 | Breast | Gristmill"
}

test "separate clicks and keys each take back a move, however quick" {
  tab = open_game([(5, :you)])
  for feet in [5, 4, 3, 2] {
    tab.type("Height of the dam", "{feet}")
    tab.click("Build it")
  }

  tab.click("Undo")
  tab.click("Undo")
  tab.press_in("Undo", "enter")
  tab.press("space")
  expect tab.value("Height of the dam") == "6"
}

test "the keyboard can end one year after another" {
  tab = open_game([(5, :you)])
  tab.press_in("End 1830", "enter")
  tab.press("enter")
  expect text_of(tab, "#years-left") == "18"
}
