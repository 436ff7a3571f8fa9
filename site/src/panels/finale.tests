import test_tabs
import ../helpers { open_game, text_of }

with test_tabs

test "after twenty years the game is won, nothing more can be built, and a new one can begin" {
  set_time_limit(120s)
  tab = open_game([(5, :you)], cash: 0)
  expect tab.is_visible("Height of the dam")
  for date in 1830..1850 { tab.click("End {date}") }
  expect text_of(tab, "#winner, #result")
    == "You rule the river | You finish 1st, with a fortune of $4,730."
  expect text_of(tab, "#legacy")
    == "The valley ends with 1 mill. The greatest fall is 6 ft, at Heron Bend."
  expect not tab.is_visible("End 1850") and not tab.is_visible("Height of the dam")
  tab.click("Play again")
  tab.click("In the hills")
  tab.click("Ruthless")
  tab.click("Begin")
  expect text_of(tab, "#cash, #years-left, #site-name") == "$1,500 | 20 | Alder Fork"
  tab.click("New game")
  expect tab.is_checked("Ruthless")
}

test "a player with no mill loses to a rival" {
  set_time_limit(120s)
  tab = open_game([(5, :pike)], cash: 0)
  for date in 1830..1850 { tab.click("End {date}") }
  expect text_of(tab, "#winner") == "Ezra Pike rules the river"
  expect text_of(tab, "#result")
    .starts_with("You finish 2nd, with a fortune of $0 to the winner's $")
}
