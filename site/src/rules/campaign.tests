import ./design { Design }
import ./helpers {
  crowded_game, fair_game, first_game, flour_mill, game_with, giant, gristmill, higher, likely_plan,
  ponding,
}
import ./opening { Start }
import ./river { setting }
import ./valley { Site, all_sites }

const higher_overshot = Design { ..higher, wheel: :overshot }

test "a neighbor who is offered too little won't deal again until next year" {
  var campaign = Campaign(game_with([(4, :crane), (5, :you)]), :sleepy)
  expect campaign.attempt(:build(5, higher_overshot, [0, 1, 0, 0, 0])) == Refusal.declined(:crane)
  expect campaign.attempt(:build(5, higher_overshot, [0, 9000, 0, 0, 0]))
    == Refusal.declined(:crane)
  expect campaign.game.purse(:you) == 10_000 and campaign.entries.is_empty()
  campaign.end_year()
  expect campaign.offended.is_empty()
}

test "the chronicle says what was done" {
  var campaign = Campaign(game_with([(4, :crane), (5, :you)]), :keen)
  expect campaign.attempt(:build(5, higher_overshot, [0, 3000, 0, 0, 0])) is none
  price = campaign.game.valuation(4).price
  expect campaign.attempt(:buy_out(4)) is none and campaign.attempt(:pull_down(4)) is none
  expect campaign.entries.map(entry => entry.text) == [
    "At Heron Bend, you raised the dam to 8 ft, put in an overshot wheel and paid Crane $3,000.",
    "At Middle Ford, you bought Crane out for ${price.with_commas()}.",
    "At Middle Ford, you pulled down the mill.",
  ]
}

test "the chronicle has words for a rival who only clears away a pond" {
  woolen = Design { ..flour_mill(6), works: :woolen_mill }
  mills: List<(Site, Miller, Design)> = [
    (6, :thayer, woolen),
    (7, :thayer, ponding(woolen)),
    (8, :crane, ponding(Design { ..woolen, works: :fulling_mill })),
  ]

  var campaign = Campaign(fair_game(mills, date: 1849, cash: 2000), :keen)
  campaign.take_turn(:crane, false)
  expect campaign.entries[1..].map(entry => entry.text) == [
    "At Long Meadow, Crane pulled down the mill.",
    "At Broad Reach, Crane left the mill as it was.",
  ]
}

test "a player who refuses every letter keeps their mill and all of its fall" {
  start = each(Start.hills, Start.middle, Start.meadows)
  var campaign = Campaign(opening.new_game(7, start), :ruthless), letters = 0
  at_first = setting(campaign.game.river, start.site)
  while not campaign.game.is_over() {
    campaign.end_year()
    if campaign.letter is not none { letters += 1 }
    campaign.answer(false)
    expect campaign.game.river[start.site]?.owner == :you
    expect setting(campaign.game.river, start.site) == at_first
  }

  expect letters > 0
}

test "letters about your only mill never cost you, and little mills give way to a few giants" {
  var campaign = Campaign(opening.new_game(each(1, 2, 3), :middle), :keen), most_mills = 0
  while not campaign.game.is_over() {
    campaign.end_year()
    before = campaign.game.outlook(:you)
    campaign.answer(true)
    expect campaign.game.outlook(:you) >= before
    most_mills = max(most_mills, campaign.game.river.count(mill => mill is not none))
  }

  expect most_mills >= 8 and campaign.game.river.count(mill => mill is not none) <= 6
  expect all_sites.count(site => setting(campaign.game.river, site).fall >= 12) >= 2
  expect campaign.fortunes.size == 21
}

test "sleepy rivals build every other year, and keen ones every year" {
  (rivalry, builds) = each((Rivalry.sleepy, 1), (Rivalry.keen, 2))
  var campaign = Campaign(game_with([]), rivalry)
  campaign.end_year()
  expect campaign.entries.size == builds * 2
}

test "no letter is withdrawn, and none that leaves you your mills costs you" {
  start = each(Start.middle, Start.meadows)
  var campaign = Campaign(opening.new_game(u32(each(1..=10)), start), :keen)

  // With a second mill, one can lose while the other gains or is sold.
  expect campaign.attempt(:build(7, gristmill(7), millers.no_payments)) is none
  while not campaign.game.is_over() {
    campaign.end_year()
    expect (campaign.proposal() is none) == (campaign.letter is none)
    proposal = campaign.proposal() else continue
    before = copy campaign.game
    agrees =
      not proposal.moves.any(it => it is :buy_out(site) and before.river[site]?.owner == :you)
    campaign.answer(agrees)
    if agrees {
      expect campaign.game.purse(:you) - before.purse(:you) == proposal.payment >= proposal.loss
      expect campaign.game.outlook(:you) >= before.outlook(:you)
    }
  }
}

test "refusing an old letter stops its plan, even if that work is now free" {
  game = game_with([(0, :you)], cash: 1000)
  plan = rival_plan.best_plan(game, :crane) else panic("no plan")
  [:build(site, design, _)] = plan.moves else panic("not a build")
  expect not game.needs_consent(site, design)
  letter = Letter { writer: :crane, moves: [:build(site, design, [50, 0, 0, 0, 0])] }
  var campaign = Campaign { ..Campaign(game.with_friend(:crane, each(false, true)), :keen), letter }
  expect campaign.proposal() is not none
  campaign.answer(false)
  expect campaign.game == game and campaign.proposal() is none
}

test "a rival asks before taking fall, even from a mill that wouldn't miss it" {
  // One has more power than its stones can use, and the other too little to turn its looms.
  design = each(
    Design { dam: 24, wheel: :turbine, works: :gristmill },
    Design { ..gristmill(7), works: :woolen_mill },
  )
  var campaign =
    Campaign(fair_game([(7, :you, design), (8, :crane, gristmill(8))], date: 1840), :keen)
  var free_requests = 0
  while not campaign.game.is_over() {
    campaign.end_year()
    if campaign.proposal()?.payment == 0 { free_requests += 1 }
    campaign.answer(false)
    expect setting(campaign.game.river, 7).fall == design.dam
  }

  expect free_requests > 0
}

test "a plan's steps are all made, and the chronicle tells of each" {
  var campaign = Campaign(first_game(1834, cash: 30_000), :keen)
  plan = PlayerPlan { site: 5, design: giant(18), marks: [4, 3] }
  expect campaign.attempt_plan(plan, millers.no_payments) is none
  expect [Miller.you, :thayer, :pike].map(it => campaign.game.purse(it)) == [8218, 6000, 13_584]
  expect campaign.entries.map(entry => entry.text) == [
    "At Otter Leap, you bought Thayer out for $3,698.",
    "At Middle Ford, you bought Pike out for $11,976.",
    "At Otter Leap, you pulled down the mill.",
    "At Middle Ford, you pulled down the mill.",
    "At Heron Bend, you raised the dam to 18 ft, put in a breast wheel, built a cotton factory and began ponding at night.",
  ]
}

test "a neighbor who refuses a plan is offended, and nothing else changes" {
  before = Campaign(first_game(1832, cash: 30_000), :keen)
  var campaign = copy before
  plan = PlayerPlan { site: 6, design: giant(17), marks: [4, 5] }
  expect campaign.attempt_plan(plan, [0, 289, 0, 0, 724]) == Refusal.declined(:crane)
  expect campaign == Campaign { ..before, offended: [:crane] }
  expect campaign.attempt_plan(plan, [0, 435, 0, 0, 724]) == Refusal.declined(:crane)
  expect campaign == Campaign { ..before, offended: [:crane] }
}

test "a plan does just what its steps do one at a time, or else nothing" (seed: u32, other: u32) {
  before = Campaign(crowded_game(seed, cash: each(3000, 100_000)), :keen)
  plan = likely_plan(before.game, other)
  payments: Amounts = each([0, 0, 0, 0, 0], [0, 30_000, 30_000, 0, 0])
  var planned = copy before, by_hand = copy before, refusal: Refusal? = none
  for move in plan.steps(before.game, payments) {
    if refusal is none { refusal = by_hand.attempt(move) }
  }

  expect planned.attempt_plan(plan, payments) == refusal
  if refusal is none {
    expect planned == by_hand and planned.game.river == plan.leaves(before.game.river)
  } else {
    expect planned == Campaign { ..before, offended: by_hand.offended }
  }
}

test "your friends are just the rivals whose last letter you agreed to" {
  (seed, rivalry, fewest) =
    each<(u32, Rivalry, Int)>((1, :keen, 2), (9, :keen, 3), (7, :ruthless, 3))
  var campaign = Campaign(opening.new_game(seed, :middle), rivalry)
  var last_answers = Map<Miller, Bool>(), letters = 0
  while not campaign.game.is_over() {
    campaign.end_year()
    agrees = letters % 2 == 1
    if campaign.proposal() is some(proposal) {
      last_answers[proposal.writer] = agrees
      letters += 1
    }

    campaign.answer(agrees)
    expect campaign.game.friends == Miller.all.filter(it => last_answers.get(it) == true)
  }

  expect letters >= fewest
}

test "you can have several friends, a second letter adds nothing, and one refusal ends it" {
  var campaign = Campaign(game_with([(0, :crane), (5, :you), (8, :pike)]), :keen)
  for (writer, site, agrees, friends) in friendships {
    campaign.letter = Letter { writer, moves: [:build(site, gristmill(site), [1, 0, 0, 0, 0])] }
    campaign.answer(agrees)
    expect campaign.game.friends == friends
  }
}

const friendships: List<(Miller, Site, Bool, List<Miller>)> = [
  (:pike, 8, true, [:pike]),
  (:crane, 0, true, [:crane, :pike]),
  (:pike, 8, true, [:crane, :pike]),
  (:pike, 8, false, [:crane]),
]

test "a letter that's withdrawn neither makes a friend nor loses one" {
  game = game_with([(4, :you), (5, :crane)]).with_friend(:crane, each(false, true))
  letter = Letter { writer: :crane, moves: [:build(5, higher_overshot, [1, 0, 0, 0, 0])] }
  var campaign = Campaign { ..Campaign(game, :keen), letter }
  campaign.answer(each(false, true))
  expect campaign.game == game
}

test "the rivals make the same moves, and write the same letters, whoever your friends are" {
  var plain = Campaign(opening.new_game(each(1, 7), :middle), :ruthless), friendly = copy plain
  while not plain.game.is_over() {
    for rival in millers.rivals() { friendly.game = friendly.game.with_friend(rival, true) }
    plain.end_year()
    friendly.end_year()
    expect friendly.letter == plain.letter
    plain.answer(false)
    friendly.answer(false)
    expect friendly.entries == plain.entries and friendly.game.cash == plain.game.cash
  }
}
