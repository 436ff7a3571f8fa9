import random
import ./helpers {
  crowded_game, fair_game, flour_mill, game_with, gristmill, higher, likely_design, ponding,
}
import ./millers { no_payments }

fn neighbors() -> Game { game_with([(4, :crane), (5, :you)]) }

fn final_purse(take game: Game, miller: Miller) -> Int {
  while not game.is_over() { game.end_year() }
  game.purse(miller)
}

test "a neighbor refuses a dollar too little, and is then paid in full" {
  var game = neighbors()
  loss = game.damages(5, Mill { owner: :you, design: higher })[1]
  price = game.settling_price(:you, :crane, loss)
  expect price > loss > 1000
  expect game.play(:you, :build(5, higher, [0, price - 1, 0, 0, 0])) fails Refusal.declined(:crane)
  expect game.play(:you, :build(5, higher, [0, 0, price, 0, 0])) fails Refusal.declined(:crane)
  game.play(:you, :build(5, higher, [0, price, 0, 0, 0]))
  expect game.purse(:you) == 10_000 - price - 5 * (64 - 36)
  expect final_purse(game, :crane) == final_purse(neighbors(), :crane) + price - loss
}

test "the mill below is owed too, if a larger pond starves it" {
  greedy = Design { dam: 12, wheel: :breast, works: :merchant_mill, ponds_at_night: true }
  expect neighbors().damages(4, Mill { owner: :crane, design: greedy })[0] > 0
}

test "raising a dam first and ponding afterward doesn't get round the mill below" {
  var game = neighbors()
  open = Design { dam: 12, wheel: :breast, works: :merchant_mill }
  game.play(:crane, :build(4, open, no_payments))
  shut = Design { ..open, ponds_at_night: true }
  expect game.play(:crane, :build(4, shut, no_payments)) fails Refusal.declined(:you)
}

test "ponding behind a dam of the natural height needs no consent" {
  var game = neighbors()
  ponding = Design { dam: 6, wheel: :breast, works: :merchant_mill, ponds_at_night: true }
  game.play(:crane, :build(4, ponding, no_payments))
  expect game.prospects(:you) < neighbors().prospects(:you)
}

test "raising a low dam needs consent, even within its natural fall" {
  var game = fair_game([(4, :crane, Design { ..gristmill(4), dam: 5 }), (5, :you, gristmill(5))])
  raised = Design { dam: 6, wheel: :breast, works: :merchant_mill, ponds_at_night: true }
  expect game.play(:crane, :build(4, raised, no_payments)) fails Refusal.declined(:you)
}

test "a tall pond that feeds the mill below is free to lower or pull down, but not to open" {
  tall = Design { ..flour_mill(5), dam: 7 }
  var game = fair_game([(5, :you, ponding(tall)), (6, :crane, flour_mill(6))])
  before = game.prospects(:crane)
  expect game.damages(5, Mill { owner: :you, design: tall }) == [0, 1700, 0, 0, 0]
  expect game.play(:you, :build(5, tall, no_payments)) fails Refusal.declined(:crane)
  game.play(:you, each(Move.build(5, flour_mill(5), no_payments), Move.pull_down(5)))
  expect game.prospects(:crane) == before - 1700 and game.purse(:crane) == 10_000
}

test "an empty site can be flooded for nothing" {
  var game = neighbors()
  game.play(:crane, :build(4, Design { ..higher, dam: 20 }, no_payments))
  expect game.purse(:crane) == 10_000 - 5 * (400 - 36)
}

test "moves that break a rule are refused" {
  var game = game_with([(4, :crane), (5, :you)], cash: 100)
  turbine = Design { ..gristmill(5), wheel: :turbine }
  expect game.play(:you, :build(4, higher, no_payments)) fails Refusal.wrong_owner
  expect game.play(
    :you,
    :build(0, Design { ..higher, dam: 9 }, no_payments),
  ) fails Refusal.above_the_limit
  expect game.play(:you, :build(5, turbine, no_payments)) fails Refusal.not_invented
  expect game.play(:you, :build(0, higher, no_payments)) fails Refusal.too_poor
  expect game.play(:you, :buy_out(4)) fails Refusal.too_poor
  expect game.play(:you, :buy_out(each(3, 5))) fails Refusal.wrong_owner
  expect game.play(:you, :pull_down(each(3, 4))) fails Refusal.wrong_owner
  for _ in 0..20 { game.end_year() }
  expect game.play(:you, :pull_down(5)) fails Refusal.game_over
}

test "a lesser mill sells for six years' earnings, and the best for all that are left" {
  var game = game_with([(0, :crane), (4, :crane)])
  lesser = outputs(game.river)[0] else panic("no mill")
  price = 100 + 96 + 150 + lesser.earnings_over(game.almanac[..6])
  game.play(:you, :buy_out(0))
  expect (game.purse(:you), game.purse(:crane)) == (10_000 - price, 10_000 + price)
  expect game.river[0]?.owner == :you
  expect game.buyout_price(4) == 380 + game.prospects(:crane)
}

test "pulling a mill down frees its site, and fetches its worth" {
  var game = neighbors()
  expect game.fortune(:crane) == 10_380
  game.play(:crane, :pull_down(4))
  expect game.river[4] is none and game.purse(:crane) == 10_380
}

const plenty = 10_000_000

// The same year on `river`, with nothing done in it yet.
fn afresh(game: Game, river: River) -> Game {
  mills = all_sites.filter_map(site => river[site].map(mill => (site, mill.owner, mill.design)))
  fair_game(mills, date: game.date(), cash: plenty)
}

fn paid_for(take game: Game, buyer: Miller, site: Site) -> Int {
  purse = game.purse(buyer)
  game.play(buyer, :buy_out(site))
  purse - game.purse(buyer)
}

// Makes a move of yours at any site, and the same on `unswitched`, apart from any free switch.
fn move_on_both(edit game: Game, edit unswitched: River, edit rng: random.Rng) {
  site: Site = rng.below(site_count)
  standing = copy game.river[site]
  if standing is some(mill) and mill.owner != :you {
    game.play(:you, :buy_out(site))
    unswitched[site] = Mill { ..mill, owner: :you }
  } else if standing is not none and rng.below(6) == 0 {
    game.play(:you, :pull_down(site))
    unswitched[site] = none
  } else {
    design = if standing is some(mill) and rng.below(2) == 0 {
      Design { ..mill.design, ponds_at_night: not mill.design.ponds_at_night }
    } else {
      likely_design(site, edit rng)
    }

    ponded = unswitched[site]?.design.ponds_at_night else false
    ponds_at_night = if game.needs_consent(site, design) { design.ponds_at_night } else { ponded }
    asks = game.asks(game.damages(site, Mill { owner: :you, design }))
    game.play(:you, :build(site, design, asks))
    unswitched[site] = Mill { owner: :you, design: Design { ..design, ponds_at_night } }
  }
}

test "you pay the more of what's due now and what would be with no free switch, and rivals don't" (
  seed: u32,
) {
  var game = crowded_game(seed, cash: plenty), rng = random.new(Int(seed) + 1)
  var unswitched: River = copy game.river
  for _ in 0..1 + rng.below(16) {
    if rng.below(12) == 0 and game.date() < 1849 {
      game.end_year()
      unswitched = copy game.river
    }

    move_on_both(edit game, edit unswitched, edit rng)
  }

  (as_it_stands, without_switches) = (afresh(game, game.river), afresh(game, unswitched))
  for miller in [Miller.you, :crane] {
    reckonings = [as_it_stands, if miller == :you { without_switches } else { as_it_stands }]
    for site in all_sites {
      if game.river[site] is some(mill) and mill.owner != miller {
        expect paid_for(game, miller, site)
          == reckonings.map(it => paid_for(it, miller, site)).max()
        continue
      }

      drawn = Mill { owner: miller, design: likely_design(site, edit rng) }
      losses = reckonings.map(it => it.damages(site, drawn))
      expect game.damages(site, drawn)
        == Miller.all.map(it => max(losses[0][Int(it)], losses[1][Int(it)]))
    }
  }
}

test "buying a friend's mill and pulling it down never makes money" {
  // In 1849 this mill is worth $1,480, and has $66 left to earn. A fifth off would leave $1,237.
  design = Design { ..gristmill(4), works: :merchant_mill }
  var game = fair_game([(4, :crane, design)], date: 1849).with_friend(:crane, true)
  expect game.full_price_to(:you, 4) == 1546
  game.play(:you, :buy_out(4))
  game.play(:you, :pull_down(4))
  expect (game.purse(:you), game.purse(:crane)) == (10_000, 11_480)
}

test "a friend who would settle for little still won't take less than their loss" {
  // Lyman never holds out for more than 15%, so a fifth off would always leave her short.
  var game = game_with([(4, :lyman), (5, :you)]).with_friend(:lyman, true)
  loss = game.damages(5, Mill { owner: :you, design: higher })[Int(Miller.lyman)]
  expect game.play(:you, :build(5, higher, [0, 0, 0, 0, loss - 1])) fails Refusal.declined(:lyman)
  game.play(:you, :build(5, higher, [0, 0, 0, 0, loss]))
  expect final_purse(game, :lyman) == final_purse(game_with([(4, :lyman), (5, :you)]), :lyman)
}
