import test_tabs { css, open_tab }
import ../helpers { open_game }

with test_tabs

test "a pond rises overnight, and nothing spills while it fills" {
  tab = open_game([(5, :you)])
  tab.click("Summer drought")
  tab.click("Pond the night's water")
  surface = css(".pond[data-site='5']")
  spill = css(".machinery[data-site='5'] .ripples")
  tab.type("Time of day", "0")
  expect tab.attribute(surface, "y") == "302" and tab.count(spill) == 1
  tab.type("Time of day", "5")
  expect tab.attribute(surface, "y") == "295" and tab.count(spill) == 0
}

test "a tall dam drowns the mill above" {
  tab = open_game([(4, :crane), (5, :you)])
  tab.type("Height of the dam", "12")
  expect tab.texts(css(".bubble")) == ["Drowned!"] and tab.attribute(css(".pond"), "y") == "265"
}

test "a marked mill is crossed out, and the river is drawn without it" {
  tab = open_game([(3, :pike), (4, :crane), (5, :you)])
  tab.type("Height of the dam", "13")
  tab.click("Clear Middle Ford")
  expect tab.attribute(css("g.doomed"), "data-site") == "4"
  expect tab.texts(css("#plate-4 span")) == ["Would be cleared", "−$217 a year"]
  expect tab.count(css(".machinery")) == 2 and tab.count(css(".gauge [data-site]")) == 2

  // Another site shows the river as it stands.
  tab.click("Otter Leap")
  expect tab.count(css(".doomed")) == 0 and tab.count(css(".machinery")) == 3
}

test "the valley opens with seven little mills, each with a pond up to its crest" {
  tab = open_tab("/")
  expect tab.count(css(".building")) == 7 and tab.count(css(".building.miller-you")) == 1

  // Heron Bend's crest is 19 + 6 feet above a sea that's drawn at 420, at 5 pixels a foot.
  expect tab.attribute(css(".pond[data-site='5']"), "y") == "295"
}
