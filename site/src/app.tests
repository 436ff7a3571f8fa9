import test_tabs { css, open_blank_tab, open_tab }
import ./helpers { bill, choose, open_game, open_saved, saved_game, text_of }
import ./rules/helpers as rule_helpers { fair_game, gristmill }

with test_tabs

test "the first turn in README.md comes out as it's shown there" {
  tab = open_tab("/")
  expect text_of(tab, "#cash, #income, #site-name") == "$1,500 | $241 | Heron Bend"
  choose(tab, "Breast")
  expect bill(tab)[1..3] == ["Total: $350", "Your income: $241 → $280"]
  choose(tab, "Fulling mill")
  expect bill(tab)[1..3] == ["Total: $850", "Your income: $241 → $383"]
  tab.click("Pond the night's water")
  expect bill(tab)[1..]
    == ["Total: $850", "Your income: $241 → $510", "Your fortune in 1850: +$5,612"]
  expect text_of(tab, "#plate-9 b, #plate-9 .change") == "Tide End | −$17 a year"
  tab.click("Build it")
  expect text_of(tab, "#cash") == "$650"
  tab.click("End 1830")
  expect text_of(tab, "#cash, #income") == "$1,160 | $448" and tab.count(css(".gazette li")) == 4
}

test "a key that opens a dialog changes nothing if it's pressed again, whichever button it's on" {
  set_time_limit(120s)
  key = each("enter", "space")
  (date, opener) = each((1838, "Make an offer…"), (1850, "Play again"))
  tab = open_saved(fair_game([(4, :crane, gristmill(4)), (5, :you, gristmill(5))], date: date))
  if date < 1850 { tab.type("Height of the dam", "8") }
  (game, plans) = (saved_game(tab), tab.stored(:local, "plans"))
  var found = List<Text>()
  for label in tab.texts(css("button:enabled:not([aria-label], [aria-pressed], [role=tab])")) {
    tab.press_in(label, key)
    if tab.count(css("dialog")) > 0 {
      found.push(label)
      for _ in 0..3 {
        tab.press(key)
        expect saved_game(tab) == game and tab.stored(:local, "plans") == plans
      }
    }

    tab.store(:local, "campaign", game)
    tab.store(:local, "plans", plans)
    tab.reload()
  }

  expect found == ["How to play", "New game", opener]
}

test "on a phone, the page fits and the valley scrolls to the selected site" {
  tab = open_blank_tab()
  tab.resize(390, 800)
  tab.visit("/")
  expect not tab.overflows_horizontally(css("html"))
  expect 100.0 < tab.bounding_box(css("#plate-5")).x < 200.0
  tab.click("Next site downstream")
  expect 100.0 < tab.bounding_box(css("#plate-6")).x < 200.0
}

test "clicking about at random breaks nothing" {
  set_time_limit(120s)
  open_tab("/").run_random_steps(150)
}

test "the first game, played to its end with no move and every letter refused" {
  set_time_limit(120s)
  tab = open_tab("/")
  var letters = List<Text>()
  for date in 1831..=1850 {
    tab.click("End {date - 1}")
    if date == 1837 {
      expect text_of(tab, ".gazette h2") == "1837. Panic! The price of cloth collapses"
    }

    if tab.is_visible("Refuse") {
      letters.push("{date}: {text_of(tab, "#letter-title")}")
      tab.click("Refuse")
    }
  }

  expect letters == [
    "1841: A letter from Ezra Pike",
    "1842: A letter from Mercy Lyman",
    "1844: A letter from Abigail Thayer",
    "1845: A letter from Ezra Pike",
    "1846: A letter from Mercy Lyman",
    "1847: A letter from Josiah Crane",
    "1848: A letter from Abigail Thayer",
  ]

  expect text_of(tab, ".gazette h2") == "1850. The books are closed"
  expect text_of(tab, "#winner") == "Josiah Crane rules the river"
  expect text_of(tab, "#result")
    == "You finish 5th, with a fortune of $6,628 to the winner's $47,066."
  expect text_of(tab, "#legacy")
    == "The valley ends with 7 mills. The greatest fall is 16 ft, at Raven Gorge."
}

test "the help and a canceled new game leave the game as it was" {
  tab = open_game([(5, :you)], cash: 7)
  tab.click("How to play")
  tab.click("Back to the river")
  tab.click("New game")
  tab.click("Cancel")
  expect text_of(tab, "#cash") == "$7"
}
