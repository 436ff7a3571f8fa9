import test_tabs { css }
import ../helpers { open_game }

with test_tabs

test "a pond rises overnight, and nothing spills while it fills" {
  tab = open_game([(5, :you)])
  tab.click("Summer drought")
  tab.click("Pond the night's water")
  surface = css(".pond[data-site='5']")
  spill = css(".machinery[data-site='5'] .ripples")
  tab.type("Time of day", "0")
  expect tab.attribute(surface, "y") == "302" and tab.count(spill) == 1
  tab.type("Time of day", "5")
  expect tab.attribute(surface, "y") == "295" and tab.count(spill) == 0
}

test "a tall dam drowns the mill above" {
  tab = open_game([(4, :crane), (5, :you)])
  tab.type("Height of the dam", "12")
  expect tab.texts(css(".bubble")) == ["Drowned!"] and tab.attribute(css(".pond"), "y") == "265"
}
