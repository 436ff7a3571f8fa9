import random
import ./design { Design }
import ./helpers { crowded_game, first_game, game_with, giant, gristmill, likely_plan, ponding }
import ./rehearsal { rehearse }
import ./river { with_sluice }
import ./valley { all_sites, places }

test "an estimate comes true" (design: Design) {
  var game = game_with([(3, :you), (4, :crane), (5, :you), (7, :pike)], cash: 1_000_000)
  site: Site = each(5, 6)
  estimate = Estimate(game, PlayerPlan { site, design })
  before = game.outlook(:you)
  if game.obstacle(site, Mill { owner: :you, design }, 0) is not none { return }
  game.play(:you, :build(site, design, estimate.asks))
  game.end_year()
  expect game.purse(:you) == 1_000_000 - estimate.total() + estimate.income
  while not game.is_over() { game.end_year() }
  expect game.fortune(:you) == before + estimate.gain
}

const heron_giant = PlayerPlan { site: 5, design: giant(18), marks: [3, 4] }
const heron_woolen = PlayerPlan { site: 5, design: giant(12, :overshot, :woolen_mill), marks: [4] }

fn prices(estimate: Estimate) -> List<Int> { estimate.lines.map(line => line.price) }

test "each mark changes what the neighbors ask, and the gain" {
  (marks, asks, gain) = each<(List<Site>, Amounts, Int)>(
    ([], [0, 0, 12_970, 16_644, 0], 10_329),
    ([3], [0, 0, 0, 15_307, 0], 10_329 + 11_311),
    ([4], [0, 0, 12_970, 0, 0], 10_329 + 5548),
    ([3, 4], [0, 0, 0, 0, 0], 25_851),
  )
  estimate = Estimate(first_game(1834), PlayerPlan { ..heron_giant, marks })
  expect estimate.asks == asks and estimate.gain == gain
}

test "each step is priced on the river that the ones before it leave, whatever your cash" {
  game = first_game(1832, cash: each(0, 30_000))
  estimate = Estimate(game, PlayerPlan { site: 6, design: giant(17), marks: [4, 5] })
  expect prices(estimate) == [4212, 11_718, -730, -390] and estimate.building == 7548
  expect estimate.asks == [0, 435, 0, 0, 724]
  expect estimate.total() == 23_517 and estimate.gain == 45_139
}

test "the purchases are paid for before anything is pulled down" {
  plan = PlayerPlan { site: 5, design: Design { ..gristmill(5), dam: 7 }, marks: [4] }
  estimate = Estimate(first_game(1834), plan)
  expect estimate.total() == 11_161 and estimate.cash_needed(estimate.losses) == 11_976
}

test "a free switch is put back for a plan, unless the plan pulls its mill down first" {
  var game = first_game(1832)
  game.play(:you, :build(5, ponding(gristmill(5)), no_payments))
  kept = Estimate(game, heron_woolen)
  expect kept.lines[0] == Line { step: :buy_out(4), price: 11_718, is_put_back: true }
  expect kept.asks == [0, 436, 0, 69, 279] and kept.total() == 14_762 and kept.put_back == [5]
  cleared = Estimate(game, PlayerPlan { site: 6, design: giant(17), marks: [4, 5] })
  expect cleared.lines.any(line => line.is_put_back) and cleared.put_back.is_empty()
}

test "a friend's fifth comes off a line after its free switch is put back" {
  var game = first_game(1832).with_friend(:pike, true)
  game.play(:you, :build(5, ponding(gristmill(5)), no_payments))
  expect Estimate(game, heron_woolen).lines[0]
    == Line { step: :buy_out(4), price: 9375, is_put_back: true }
}

test "the first year in which a plan could be paid for has that year's prices" {
  expect first_chance(first_game(1834, cash: 10_000), heron_woolen)
    == Chance { date: 1839, gain: 9959 }
  expect first_chance(first_game(1834, cash: 2526), heron_woolen)
    == Chance { date: 1847, gain: 2610 }
  expect first_chance(first_game(1834, cash: 2526), heron_giant) is none
}

// A slow model of a plan, from README.md's words under "Your plans". It makes the steps one at a
// time, paying what's asked, and is none if the cash runs short. It's kept apart from
// PlayerPlan.steps and Estimate, which it checks, so that one slip can't change both.
fn by_hand(take game: Game, plan: PlayerPlan) -> Game? {
  crest = places[plan.site].bed + plan.design.dam
  marked = all_sites.filter(site => {
    plan.marks.has(site) and site < plan.site and places[site].bed < crest
  })

  made = outputs(game.river)
  var wanted = List<(Int, Site)>()
  for site in marked + [plan.site] {
    if made[site] is some(it) and it.mill.owner != :you {
      wanted.push((it.earnings_over(game.years_left()), site))
    }
  }

  for (_, site) in wanted.sorted() { game = try rehearse(game, :you, [:buy_out(site)]) }
  for site in marked {
    if made[site] is not none { game = try rehearse(game, :you, [:pull_down(site)]) }
  }

  if game.river[plan.site]?.design == plan.design { return game }
  losses = game.damages(plan.site, Mill { owner: :you, design: plan.design })
  asks: Amounts = Miller.all.map(neighbor => {
    ask = losses[Int(neighbor)] + losses[Int(neighbor)] / 2
    if game.friends.has(neighbor) { ask - ask / 5 } else { ask }
  })

  rehearse(game, :you, [:build(plan.site, plan.design, asks)])
}

// A crowded river, on which you've switched some of your sluices this year, and may have friends.
fn game_under_way(seed: u32, cash: Dollars) -> Game {
  var game = crowded_game(seed, cash: cash), rng = random.new(seed)
  for site in all_sites {
    mill = game.river[site] else continue
    switched = with_sluice(mill, not mill.design.ponds_at_night).design
    if rng.below(2) == 0 {
      game = rehearse(game, :you, [:build(site, switched, no_payments)]) else game
    }
  }

  for rival in millers.rivals() { game = game.with_friend(rival, rng.below(2) == 0) }
  game
}

test "a plan's bill is what its steps come to by hand" (seed: u32, other: u32) {
  game = game_under_way(seed, each(2000, 10_000, 1_000_000))
  plan = likely_plan(game, other)
  estimate = Estimate(game, plan)
  done = by_hand(game, plan)
  expect rehearse(game, :you, plan.steps(game, estimate.asks)) == done
  expect (done is not none) == (estimate.cash_needed(estimate.asks) <= game.purse(:you))
  after = done else return
  expect after.purse(:you) == game.purse(:you) - estimate.total()
  expect after.outlook(:you) == game.outlook(:you) + estimate.gain
  expect income(outputs(after.river), :you, game.year()) == estimate.income
  expect after.river == plan.leaves(game.river)
}

test "the first chance is the first year in which the steps can be made" (seed: u32, other: u32) {
  var game = game_under_way(seed, 2000)
  plan = likely_plan(game, other)
  chance = first_chance(game, plan)
  while not game.is_over() and by_hand(game, plan) is none { game.end_year() }
  expect chance == by_hand(game, plan)
    .map(after => Chance { date: game.date(), gain: after.outlook(:you) - game.outlook(:you) })
}

test "no free switch makes a plan's purchases cheaper, though it can change their order" (
  seed: u32,
  other: u32,
) {
  game = game_under_way(seed, 0)
  plan = likely_plan(game, other)
  expect Estimate(game, plan).purchases() >= Estimate(game.unswitched(), plan).purchases()
}

test "each line of a bill is what its step takes from your purse" (seed: u32, other: u32) {
  var game = game_under_way(seed, 1_000_000)
  plan = likely_plan(game, other)
  estimate = Estimate(game, plan)
  for line in estimate.lines {
    before = game.purse(:you)
    game.play(:you, line.step)
    expect game.purse(:you) == before - line.price
  }

  expect (estimate.building else 0) == game.cost_of(plan.site, plan.design)
}

test "friends never raise a plan's bill, or take more than a fifth off what they're paid" (
  seed: u32,
  other: u32,
) {
  game = game_under_way(seed, 0)
  var friendless = copy game
  for rival in game.friends { friendless = friendless.with_friend(rival, false) }
  plan = likely_plan(game, other)
  (bill, full) = (Estimate(game, plan), Estimate(friendless, plan))
  expect bill.lines.map(line => line.step) == full.lines.map(line => line.step)
  expect bill.losses == full.losses and bill.building == full.building
  expect 0 <= full.total() - bill.total() <= (full.purchases() + full.asks.sum()) / 5
  expect bill.gain - full.gain == full.total() - bill.total()
}
