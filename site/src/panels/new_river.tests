import test_tabs { css, open_tab }
import ../helpers { open_first_game, planned_sites }

with test_tabs

test "Enter twice on New game keeps your game and its plans, and Begin replaces them" {
  tab = open_first_game(1838)
  tab.type("Height of the dam", "12")
  tab.press_in("New game", "enter")
  tab.press("enter")
  expect tab.is_visible("End 1838") and planned_sites(tab) == "Heron Bend"
  tab.click("New game")
  expect tab.is_focused("Cancel")
  tab.click("Begin")
  expect tab.is_visible("End 1830") and planned_sites(tab) == ""
}

test "the warning is in view when the dialog opens in a short window" {
  tab = open_tab("/")
  tab.resize(800, 360)
  tab.click("New game")
  warning = tab.bounding_box(css("dialog p", text: "This replaces your saved game."))
  frame = tab.bounding_box(css("dialog"))
  expect frame.y < warning.y and warning.y + warning.height < frame.y + frame.height
}
