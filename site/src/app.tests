import test_tabs { css, open_blank_tab, open_tab }
import ./helpers { choose, open_game, open_saved, saved_game, text_of }
import ./rules/helpers as rule_helpers { fair_game, gristmill }

with test_tabs

test "the valley opens with seven little mills, each with a pond up to its crest" {
  tab = open_tab("/")
  expect tab.count(css(".building")) == 7 and tab.count(css(".building.miller-you")) == 1

  // Heron Bend's crest is 19 + 6 feet above a sea that's drawn at 420, at 5 pixels a foot.
  expect tab.attribute(css(".pond[data-site='5']"), "y") == "295"
}

test "each plate gives a site's owner, fall and earnings, and the gauge has its stretch" {
  tab = open_game([(4, :crane), (5, :you)])
  expect text_of(tab, ".owner") == "Crane | You"
  expect text_of(tab, "#plate-5 .figures") == "6 ft · $217"
  expect text_of(tab, "#plate-6 .figures") == "For sale"
  stretch = css(".gauge [data-site='5']")
  expect tab.attribute(stretch, "y") == "295" and tab.attribute(stretch, "height") == "30"
}

test "ending a year pays the income that was shown, and is saved" {
  tab = open_game([(5, :you)], cash: 500)
  expect text_of(tab, "header dd") == "$500 | $217 | $890 1st | 20"
  tab.click("End 1830")
  expect tab.is_visible("Your rivals have built nothing this year.")
  tab.reload()
  expect text_of(tab, "header dd") == "$717 | $217 | $1,107 1st | 19"
}

test "a double click ends one year" {
  tab = open_game([(5, :you)])
  tab.double_click("End 1830")
  expect text_of(tab, "#years-left") == "19"
}

test "a double click on Undo takes back one move" {
  tab = open_tab("/")
  for title in ["Breast", "Flour mill"] {
    choose(tab, title)
    tab.click("Build it")
  }

  expect text_of(tab, "#cash") == "$350"
  tab.double_click("Undo")
  expect text_of(tab, "#cash, .choice[aria-pressed=true] b") == "$1,150 | Breast | Gristmill"
}

test "separate clicks and keys each take back a move, however quick" {
  tab = open_game([(5, :you)])
  for feet in [5, 4, 3, 2] {
    tab.type("Height of the dam", "{feet}")
    tab.click("Build it")
  }

  tab.click("Undo")
  tab.click("Undo")
  tab.press_in("Undo", "enter")
  tab.press("space")
  expect tab.value("Height of the dam") == "6"
}

test "the keyboard can end one year after another" {
  tab = open_game([(5, :you)])
  tab.press_in("End 1830", "enter")
  tab.press("enter")
  expect text_of(tab, "#years-left") == "18"
}

test "a key that opens a dialog changes nothing if it's pressed again, whichever button it's on" {
  set_time_limit(120s)
  key = each("enter", "space")
  (date, opener) = each((1838, "Make an offer…"), (1850, "Play again"))
  tab = open_saved(fair_game([(4, :crane, gristmill(4)), (5, :you, gristmill(5))], date: date))
  if date < 1850 { tab.type("Height of the dam", "8") }
  (game, plans) = (saved_game(tab), tab.stored(:local, "plans"))
  var found = List<Text>()
  for label in tab.texts(css("button:enabled:not([aria-label], [aria-pressed], [role=tab])")) {
    tab.press_in(label, key)
    if tab.count(css("dialog")) > 0 {
      found.push(label)
      for _ in 0..3 {
        tab.press(key)
        expect saved_game(tab) == game and tab.stored(:local, "plans") == plans
      }
    }

    tab.store(:local, "campaign", game)
    tab.store(:local, "plans", plans)
    tab.reload()
  }

  expect found == ["How to play", "New game", opener]
}

test "the news has only this year's moves" {
  tab = open_game([(0, :you), (5, :crane)], cash: 0)
  tab.click("End 1830")
  expect text_of(tab, ".gazette li").starts_with("At Heron Bend, Crane ")
  first = text_of(tab, ".gazette li")
  tab.click("End 1831")
  expect not text_of(tab, ".gazette li").contains(first)
}

test "on a phone, the page fits and the valley scrolls to the selected site" {
  tab = open_blank_tab()
  tab.resize(390, 800)
  tab.visit("/")
  expect not tab.overflows_horizontally(css("html"))
  expect 100.0 < tab.bounding_box(css("#plate-5")).x < 200.0
  tab.click("Next site downstream")
  expect 100.0 < tab.bounding_box(css("#plate-6")).x < 200.0
}

test "clicking about at random breaks nothing" {
  set_time_limit(120s)
  open_tab("/").run_random_steps(150)
}

test "the first game, played to its end with no move and every letter refused" {
  set_time_limit(120s)
  tab = open_tab("/")
  var letters = List<Text>()
  for date in 1831..=1850 {
    tab.click("End {date - 1}")
    if date == 1837 {
      expect text_of(tab, ".gazette h2") == "1837. Panic! The price of cloth collapses"
    }

    if tab.is_visible("Refuse") {
      letters.push("{date}: {text_of(tab, "#letter-title")}")
      tab.click("Refuse")
    }
  }

  expect letters == [
    "1841: A letter from Ezra Pike",
    "1842: A letter from Mercy Lyman",
    "1844: A letter from Abigail Thayer",
    "1845: A letter from Ezra Pike",
    "1846: A letter from Mercy Lyman",
    "1847: A letter from Josiah Crane",
    "1848: A letter from Abigail Thayer",
  ]

  expect text_of(tab, ".gazette h2") == "1850. The books are closed"
  expect text_of(tab, "#winner") == "Josiah Crane rules the river"
  expect text_of(tab, "#result")
    == "You finish 5th, with a fortune of $6,628 to the winner's $47,066."
  expect text_of(tab, "#legacy")
    == "The valley ends with 7 mills. The greatest fall is 16 ft, at Raven Gorge."
}
