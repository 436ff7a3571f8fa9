import test_tabs { css }
import ../helpers { bill, draw, open_first_game, open_game, text_of }
import ../rules/helpers as rule_helpers { giant }

with test_tabs

test "a pond's water can be followed through the day, and down to the wheel that it starves" {
  tab = open_game([(4, :you), (5, :crane)])
  tab.click("Summer drought")
  expect text_of(tab, "#water-totals span") == "108 arrive | 54 turn the wheel | 54 go by unused"
  tab.click("Pond the night's water")
  tab.click("Build it")

  // Nine units arrive in each watch. The pond holds 36, and the stones want 20.
  expect text_of(tab, "text.stored") == "0 | 0 | 9 | 18 | 27 | 36 | 25 | 14 | 3 | 0 | 0 | 0"
  expect text_of(tab, "text.leaving") == "9 | 9 | 0 | 0 | 0 | 0 | 20 | 20 | 20 | 12 | 9 | 9"
  expect text_of(tab, "text.power") == "0 | 0 | 0 | 0 | 0 | 0 | 40 | 40 | 40 | 25 | 18 | 18"
  expect text_of(tab, "#water-totals span") == "108 arrive | 90 turn the wheel | 18 go by unused"
  expect tab.attribute(css("[data-watch='6'] .used"), "height") == "104"
  expect tab.attribute(css("[data-watch='0'] .used"), "height") == "0"

  // The line of what arrives is level, at nine twentieths of the tallest bar.
  expect tab.attribute(css("path.arriving"), "d") == "M 0 93.2" + " V 93.2 h 36".repeat(12)

  below = css(".machinery[data-site='5'] .turning")
  tab.type("Time of day", "6")
  expect tab.count(below) == 0 and text_of(tab, ".bubble") == "Low water!"
  tab.type("Time of day", "7")
  expect tab.count(below) == 1 and tab.count(css(".bubble")) == 0
}

test "a pond waits while its wheel can't turn, and then runs it flat out" {
  tab = open_first_game(1839)
  draw(tab, giant(6, :breast, :fulling_mill))
  tab.click("Summer drought")

  // From 6 am, there arrive 0, 21, 9, 21, 23 and 23.
  expect tab.texts(css("text.stored"))[5..] == ["11", "11", "11", "0", "0", "0", "0"]
  expect tab.texts(css("text.leaving"))[6..] == ["0", "21", "20", "21", "23", "23"]
  expect tab.texts(css("text.power"))[6..] == ["0", "70", "70", "70", "70", "70"]
  expect text_of(tab, "#water-totals span") == "108 arrive | 100 turn the wheel | 8 go by unused"
  expect bill(tab).has("Your income: $260 → $451")
}
