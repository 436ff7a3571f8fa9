import test_tabs { BrowserTab, open_tab }
import ../helpers {
  deliver, friends, game_in, letter_from_crane, open_game, open_letter_of, open_saved,
  planned_sites, rewrite_save, terms_for, text_of,
}
import ../rules/campaign { Letter }
import ../rules/helpers as rule_helpers {
  below_thayer, fair_game, first_game, flour_mill, gristmill, higher, ponding, thayers_giant,
}
import ../rules/millers { Dollars, no_payments }
import ../rules/river { setting }
import ../rules/valley { Site }

with test_tabs

fn letter_from_thayer(game: Game, offer: Dollars) -> BrowserTab {
  tab = open_saved(game)
  moves: List<Move> = [:pull_down(4), :build(5, thayers_giant, [offer, 0, 0, 0, 0])]
  deliver(tab, Letter { writer: :thayer, moves })
  tab
}

test "a neighbor's dam goes up only if you agree, and you get what the letter offers" {
  tab = letter_from_crane([:build(5, higher, [1975, 0, 0, 0, 0])])
  expect text_of(tab, "#letter-text")
    == "Neighbor, I mean to have a dam of 8 ft at Heron Bend. "
      + "Your mill at Middle Ford would lose 2 of its 6 ft of fall. "
      + "I reckon it would take $1,580 from your earnings by 1850, and I offer you $1,975."
  expect text_of(tab, ".slip dd") == "$1,975 | $459 → $380 | +$395"
  expect tab.is_disabled("End 1830")
  (reply, outcome) = each(("Agree", "$11,975 | 4 ft · $138"), ("Refuse", "$10,000 | 6 ft · $217"))
  tab.click(reply)
  expect text_of(tab, "#cash, #plate-4 .figures") == outcome
  expect not tab.is_disabled("End 1830")
}

test "an offer for your lesser mill is shown for the poor bargain that it is" {
  tab = letter_from_crane([:buy_out(4), :pull_down(4), :build(5, higher, [0, 0, 0, 0, 0])])
  expect text_of(tab, "#letter-text").contains("buy your mill at Middle Ford")
  expect text_of(tab, ".slip dd") == "$1,682 | $459 → $242 | −$3,038"
  tab.click("Agree")
  expect text_of(tab, "#cash, #plate-4 .figures") == "$11,682 | Under water"
}

test "a letter names the mill that would be pulled down, and gives the whole plan's loss" {
  (game, loss, offer) =
    each((below_thayer(6, gristmill(6)), 84, 105), (below_thayer(7, flour_mill(7)), 546, 682))
  tab = letter_from_thayer(game, offer)
  expect text_of(tab, "#letter-text")
    == "Neighbor, I mean to pull down my mill at Middle Ford. "
      + "I mean to have a dam of 12 ft at Heron Bend. "
      + "I reckon it would take ${loss} from your earnings by 1850, and I offer you ${offer}."
  (reply, outcome) = each(("Agree", "$10,{offer} | Under water"), ("Refuse", "$10,000 | Thayer"))
  tab.click(reply)
  expect text_of(tab, "#cash, #plate-4 span").starts_with(outcome)
}

test "a letter names another rival's mill that would be pulled down" {
  tab = open_game([(3, :you), (4, :pike), (5, :crane)])
  giant = Move.build(5, Design { ..higher, dam: 13 }, [2000, 0, 0, 0, 0])
  deliver(tab, Letter { writer: :crane, moves: [:buy_out(4), :pull_down(4), giant] })
  expect text_of(tab, "#letter-text").starts_with(
    "Neighbor, I mean to buy Pike's mill at Middle Ford, and pull it down. I mean to have"
  )
}

test "a letter about a dam that's already standing says what would change" {
  tall = Design { ..ponding(flour_mill(4)), dam: 7 }
  tab = open_saved(fair_game([(4, :crane, tall), (5, :you, gristmill(5))]))
  larger = Design { ..tall, works: :merchant_mill }
  deliver(tab, Letter { writer: :crane, moves: [:build(4, larger, [2000, 0, 0, 0, 0])] })
  expect text_of(tab, "#letter-text")
    .starts_with("Neighbor, I mean to build a merchant mill at Middle Ford. I reckon")
}

test "a letter asks for a new height, or else for each part that would change" (
  standing: Design,
  other: Design,
) {
  wanted = Design { ..other, dam: each(other.dam, standing.dam) }
  text = request(fair_game([(5, :crane, standing)]), :crane, :build(5, wanted, no_payments))
  expect text.contains("dam of {wanted.dam} ft") == (wanted.dam != standing.dam)
  if wanted.dam != standing.dam { return }
  expect text.contains(wanted.wheel.name) == (wanted.wheel != standing.wheel)
  expect text.contains(wanted.works.title.lower_ascii()) == (wanted.works != standing.works)
  expect text.contains("pond") == (wanted.ponds_at_night != standing.ponds_at_night)
  expect text.is_empty() == (wanted == standing)
}

test "a letter's loss leaves out your mill that would gain" {
  tab = open_saved(fair_game([
    (4, :you, gristmill(4)), (5, :crane, gristmill(5)), (6, :you, flour_mill(6)),
  ]))
  design = Design { ..ponding(flour_mill(5)), dam: 7 }
  deliver(tab, Letter { writer: :crane, moves: [:build(5, design, [900, 0, 0, 0, 0])] })
  expect text_of(tab, "#letter-text").contains("take $720 from your earnings")
  expect text_of(tab, ".slip dd").ends_with("+${(900 - 720 + 1700).with_commas()}")
}

// Your pond at Middle Ford feeds your mill at Long Meadow, which would lose $546.
fn offer_for_your_pond(damages: Dollars) -> BrowserTab {
  mills: List<(Site, Miller, Design)> = [
    (4, :you, ponding(flour_mill(4))),
    (5, :thayer, ponding(flour_mill(5))),
    (7, :you, flour_mill(7)),
  ]

  tab = open_saved(fair_game(mills, date: 1836, cash: 20_000))
  giant = Move.build(5, thayers_giant, [damages, 0, 0, 0, 0])
  deliver(tab, Letter { writer: :thayer, moves: [:buy_out(4), :pull_down(4), giant] })
  tab
}

test "a letter's loss has both the mill that you'd sell and the one that you'd keep" {
  // Middle Ford is your best mill. It's worth $880, and earns $531 a year.
  (loss, offer) = (dollars(14 * 531 + 546), dollars(880 + 14 * 531 + 682))
  expect text_of(offer_for_your_pond(682), "#letter-text")
    .ends_with("take {loss} from your earnings by 1850, and I offer you {offer}.")
}

fn expect_withdrawn(tab: BrowserTab, date: Int, cash: Dollars = 10_000) {
  tab.reload()
  expect not tab.is_visible("Agree") and not tab.screen().contains("has written to you")
  expect text_of(tab, "#cash") == dollars(cash)
  tab.click("End {date}")
  expect tab.is_visible("End {date + 1}")
}

test "an old letter that offers you too little is withdrawn, and the game goes on" {
  expect_withdrawn(letter_from_thayer(below_thayer(6, gristmill(6)), each(35, 104)), 1836)
}

test "an old letter is withdrawn if only a mill's price would cover the rest of your loss" {
  expect_withdrawn(offer_for_your_pond(each(0, 681)), 1836, cash: 20_000)
}

test "an old letter that pays another rival too little is withdrawn" {
  tab = open_saved(fair_game([
    (4, :pike, gristmill(4)), (5, :crane, gristmill(5)), (6, :pike, flour_mill(6)),
    (8, :you, gristmill(8)),
  ]))
  design = Design { ..ponding(flour_mill(5)), dam: 7 }
  to_pike = each(0, 1080)
  deliver(tab, Letter { writer: :crane, moves: [:build(5, design, [2000, 0, 0, to_pike, 0])] })
  if to_pike == 0 { expect_withdrawn(tab, 1830) } else { expect tab.is_visible("Agree") }
}

test "sooner or later, a rival writes" {
  tab = open_tab("/")
  for date in 1830..1850 {
    tab.click("End {date}")
    if tab.is_visible("Refuse") { break }
  }

  expect text_of(tab, "#letter-title").starts_with("A letter from ")
}

test "a letter can ask for fall that earns you nothing, and you can keep it" {
  idle = Design { ..gristmill(4), works: :woolen_mill }
  tab = open_saved(fair_game([(4, :you, idle), (5, :crane, gristmill(5))]))
  deliver(tab, Letter { writer: :crane, moves: [:build(5, higher, [0, 0, 0, 0, 0])] })
  expect text_of(tab, "#letter-text")
    .ends_with("take $0 from your earnings by 1850, and I offer you $0.")
  (reply, figures) = each(("Agree", "4 ft · $0"), ("Refuse", "6 ft · $0"))
  tab.click(reply)
  expect text_of(tab, "#plate-4 .figures") == figures
}

fn is_warned(tab: BrowserTab) -> Bool {
  tab.screen().contains("Fall that you give up is hard to get back.")
}

test "a letter says how much fall it would take from an idle mill, and you're warned" {
  var game = first_game(1831)
  game.play(:you, :build(5, Design { ..gristmill(5), works: :cotton_factory }, no_payments))
  tab = open_saved(game)
  raised = Design { ..gristmill(6), dam: 7 }
  deliver(tab, Letter { writer: :pike, moves: [:build(6, raised, no_payments)] })
  expect text_of(tab, "#letter-text")
    == "Neighbor, I mean to have a dam of 7 ft at Two Waters. "
      + "Your mill at Heron Bend would lose 2 of its 6 ft of fall. "
      + "I reckon it would take $0 from your earnings by 1850, and I offer you $0."
  expect is_warned(tab)
}

test "a letter that only stops a pond names no lost fall, and has no warning" {
  game = first_game(1839)
  standing = game.river[1] else panic("no mill")
  opened = Design { ..standing.design, ponds_at_night: false }
  tab = open_saved(game)
  deliver(tab, Letter { writer: :thayer, moves: [:build(1, opened, [91, 0, 0, 0, 861])] })
  expect text_of(tab, "#letter-text")
    == "Neighbor, I mean to stop ponding at Raven Gorge. "
      + "I reckon it would take $73 from your earnings by 1850, and I offer you $91."
  expect not is_warned(tab)
}

test "a letter tells of just the fall that agreeing would take, and warns of just that or a sale" {
  // Your taller dam at Middle Ford already takes some of Otter Leap's fall.
  middle = Design { ..gristmill(4), dam: each(4, 8) }
  mills: List<(Site, Miller, Design)> = [
    (3, :you, gristmill(3)),
    (4, :you, middle),
    (5, :crane, gristmill(5)),
    (8, :you, gristmill(8)),
  ]
  game = fair_game(mills, cash: 100_000)
  is_sold = each(false, true)
  clearing: List<Move> = if is_sold { [:buy_out(4), :pull_down(4)] } else { [] }
  wanted = Design { ..ponding(gristmill(5)), dam: each(6, 7, 13, 24) }
  tab = open_saved(game)
  deliver(tab, Letter {
    writer: :crane,
    moves: clearing + [Move.build(5, wanted, [30_000, 0, 0, 0, 0])],
  })

  (text, has_warning) = (text_of(tab, "#letter-text"), is_warned(tab))
  tab.click("Agree")
  after = game_in(tab).river
  var losers = 0
  for (site, _, _) in mills {
    if after[site]?.owner != :you { continue }
    had = setting(game.river, site).fall
    lost = had - setting(after, site).fall
    if lost <= 0 { continue }
    expect text.contains("{places[site].name} would lose {lost} of its {had} ft of fall")
    losers += 1
  }

  expect text.split_text("would lose").list().size - 1 == losers
  expect has_warning == (losers > 0 or is_sold)
}

test "the valley shows a letter in place of your plan, which is kept if you sell its mill" {
  tab = open_game([(3, :pike), (4, :you), (5, :crane), (8, :you)])
  tab.type("Height of the dam", "7")
  tab.click("Clear Otter Leap")
  expect text_of(tab, "#plate-3 .figures") == "Would be cleared"
  moves: List<Move> = [:buy_out(4), :pull_down(4), :build(5, higher, no_payments)]
  deliver(tab, Letter { writer: :crane, moves })
  expect text_of(tab, "#plate-3 .owner, .doomed") == "Pike"
  tab.click("Agree")
  expect planned_sites(tab) == "Middle Ford"
  tab.click("Middle Ford")
  expect tab.is_checked("Clear Otter Leap") and tab.is_visible("Land and building")
}

test "a letter says that agreeing would make a friend, and then the standings show one" {
  tab = open_letter_of(1844)
  expect text_of(tab, "#letter-text").ends_with("I offer you $31.") and friends(tab) == ""
  expect text_of(tab, "#friendship").starts_with("Agreeing would make Thayer your friend")
  tab.click("Agree")
  expect friends(tab) == "Thayer" and text_of(tab, "tbody .badge") == "Friend"
}

test "a friend is kept through a reload, a year and a refusal of another, but not a new game" {
  tab = open_letter_of(1844)
  tab.click("Agree")
  tab.reload()
  tab.click("End 1844")
  expect text_of(tab, "#friendship").starts_with("Agreeing would make Pike your friend")
  tab.click("Refuse")
  expect friends(tab) == "Thayer" and terms_for(tab, "Raven Gorge") == "Buy Thayer out for $9,413"
  tab.click("New game")
  tab.click("Begin")
  expect friends(tab) == ""
}

test "a friend's letter has the same figures, and says that refusing would end the friendship" {
  tab = open_letter_of(1848)
  figures = text_of(tab, "#letter-text, .slip dd")
  rewrite_save(tab, `"friends":[]`, `"friends":["thayer"]`)
  expect text_of(tab, "#letter-text, .slip dd") == figures and friends(tab) == "Thayer"
  expect text_of(tab, "#friendship")
    == "Thayer is your friend. Agreeing would keep it so, and refusing would end that."
  tab.click("Refuse")
  expect friends(tab) == "" and terms_for(tab, "Raven Gorge") == "Buy Thayer out for $6,209"
}
