import test_tabs
import ./helpers { open_game, play_elsewhere, text_of }

with test_tabs

test "Undo in a tab that has fallen behind doesn't erase the years that were played since" {
  tab = open_game([(0, :you), (5, :you)])
  tab.click("Pull it down, and get $346")
  play_elsewhere(tab, false, other => {
    other.click("End 1830")
    other.click("End 1831")
  })

  tab.click("Undo")
  expect text_of(tab, "#years-left") == "18" and tab.is_disabled("Undo")
}

test "a tab that has fallen behind doesn't buy at a price that it hasn't shown" {
  tab = open_game([(4, :crane), (5, :you), (8, :crane)], cash: 20_000)
  tab.click("Middle Ford")
  play_elsewhere(tab, false, other => other.click("End 1830"))
  tab.click("Buy Crane out for $1,682")
  expect text_of(tab, "#cash") == "$20,217"

  // A letter came with the new year, and it's still waiting.
  expect tab.is_visible("Agree")
}
