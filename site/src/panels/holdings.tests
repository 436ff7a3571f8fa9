import test_tabs { BrowserTab, open_tab }
import ../helpers { open_game, open_saved, saved_game, switch_sluice, text_of }
import ../rules/helpers as rule_helpers { first_game }

with test_tabs

test "a rival's only mill costs all that it would have earned" {
  tab = open_game([(4, :crane), (5, :you)], cash: 4719)
  tab.click("Next site upstream")
  expect text_of(tab, "#particulars dd")
    == "6 ft, with 6 ft of fall | Undershot, at 35% | Gristmill | Let by | 2,376 bushels, for $217 clear"
  expect text_of(tab, "#price dd") == "$380 | $4,340 | $0"
  expect tab.is_disabled("Buy Crane out for $4,720") and tab.is_visible("You need $1 more.")
}

test "a lesser mill can be bought, pulled down and flooded" {
  tab = open_game([(4, :crane), (5, :you), (8, :crane)])
  tab.click("Middle Ford")
  expect text_of(tab, "#price dd") == "$380 | $1,302 | +$3,038"
  tab.click("Buy Crane out for $1,682")
  expect text_of(tab, "#cash, #income") == "$8,318 | $434"
  tab.click("Pull it down, and get $380")
  expect text_of(tab, "#plate-4 .figures") == "For sale"
    and text_of(tab, "#site-name") == "Heron Bend"
  tab.type("Height of the dam", "12")
  tab.click("Build it")
  expect text_of(tab, "#cash") == "$8,158"
}

test "a double click pulls down one mill, and not your next one too" {
  tab = open_game([(4, :you), (5, :you)])
  tab.double_click("Pull it down, and get $380")
  expect text_of(tab, "#cash, #plate-5 .figures") == "$10,380 | 6 ft · $217"
}

test "a move can be undone, but not once the year has ended" {
  tab = open_game([(5, :you)], cash: 0)
  tab.click("Pull it down, and get $390")
  expect text_of(tab, "#cash, #income") == "$390 | $0"
  tab.click("Undo")
  expect text_of(tab, "#cash, #income") == "$0 | $217" and tab.is_disabled("Undo")
  tab.click("Pull it down, and get $390")
  tab.click("End 1830")
  expect tab.is_disabled("Undo")
}

test "an offer can't be undone, whether it's taken or not" {
  tab = open_game([(0, :you), (4, :crane), (5, :you)])
  tab.click("Pull it down, and get $346")
  tab.type("Height of the dam", "8")
  tab.click("Make an offer…")
  tab.type("Offer to Crane", each("0", "2370"))
  tab.click("Offer and build")
  expect tab.is_disabled("Undo")
}

test "two tabs play the same game, and neither can undo the other's move" {
  tab = open_game([(5, :you)])
  other = open_tab("/")
  other.click("Middle Ford")
  tab.click("Middle Ford")
  tab.click("Buy the site and build")
  expect not other.is_visible("Buy the site and build")
  other.click("Pull it down, and get $380")
  expect text_of(tab, "#cash") == "$9,620" and tab.is_disabled("Undo")
}

fn terms_for(tab: BrowserTab, site: Str) -> Text {
  tab.click(site)
  text_of(tab, ".slip button.primary")
}

fn pond_heron_bend_in_1832() -> BrowserTab {
  tab = open_saved(first_game(1832))
  switch_sluice(tab)
  tab
}

test "a pond that's started for free doesn't cut a mill's price, even after a reload" {
  tab = pond_heron_bend_in_1832()
  if each(false, true) { tab.reload() }
  expect terms_for(tab, "Middle Ford") == "Buy Pike out for $11,718"
  expect text_of(tab, "#terms").contains("the best mill I have")
  expect text_of(tab, ".put-back")
    == "This counts Heron Bend's sluice as it was, before you switched it this year."
  tab.click("Buy Pike out for $11,718")
  expect text_of(tab, "#cash") == "$88,282"
  expect saved_game(tab).contains("At Middle Ford, you bought Pike out for $11,718.")
}

test "a pond can raise a mill's price, until it's undone" {
  tab = pond_heron_bend_in_1832()
  expect terms_for(tab, "Two Waters") == "Buy Pike out for $11,931"
  expect text_of(tab, "#terms").contains("the best mill I have") and text_of(tab, ".put-back") == ""
  tab.click("Undo")
  expect terms_for(tab, "Two Waters") == "Buy Pike out for $4,199"
  expect terms_for(tab, "Middle Ford") == "Buy Pike out for $11,718"
    and text_of(tab, ".put-back") == ""
}

test "a pond that was started last year can cut a mill's price" {
  tab = pond_heron_bend_in_1832()
  tab.click("End 1832")
  expect terms_for(tab, "Alder Fork") == "Buy Lyman out for $4,184"
  tab.click("Heron Bend")
  switch_sluice(tab)
  expect terms_for(tab, "Alder Fork") == "Buy Lyman out for $10,769"
}

test "a game that was saved before switches were recorded has nothing to put back" {
  tab = pond_heron_bend_in_1832()
  record = `,"switched":[false,false,false,false,false,true,false,false,false,false]`
  expect saved_game(tab).contains(record)
  tab.store(:local, "campaign", saved_game(tab).replace(record, ""))
  tab.reload()
  expect terms_for(tab, "Middle Ford") == "Buy Pike out for $4,647"
}
