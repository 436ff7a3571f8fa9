// What a plan would mean for the player, worked out before they commit to it.
import ./almanac
import ./earnings { income, outputs }
import ./game {
  Game, Move, full_ask, like_games_have_like_prices, river_and_sluices_make_games_alike,
}
import ./millers { Amounts, Dollars, Miller, no_payments }
import ./player_plan { PlayerPlan }
import ./rehearsal { outcome }
import ./river { Mill, with_mill }
import ./valley { Site, site_count }

// A step that comes before the building. A mill that's pulled down has a negative price.
pub data Line {
  step: Move,
  price: Int,
  // Whether the full price is larger with the player's free switches put back.
  is_put_back: Bool = false,
}

// What a line pays for a mill. Only a purchase has a price above nothing, as `price_step` claims.
fn purchase_price(line: Line) -> Int { max(0, line.price) }

pub data Estimate {
  lines: List<Line>,
  // This is none if the design is unchanged.
  building: Dollars?,
  losses: Amounts,
  asks: Amounts,
  // The neighbors whose loss is larger with the player's free switches put back.
  owed_more: List<Miller>,
  // The sluices that are put back for that. One that the plan pulls down stays down.
  put_back: List<Site>,
  // This year's income from all of the player's mills, once the work is done.
  income: Int,
  // What the plan adds to the player's final fortune, if they pay what's asked.
  gain: Int,
}

// The line for one step, and the game with the river as that step leaves it.
fn price_step(game: Game, step: Move) -> (Line, Game) {
  proved require step is not :build(_, _, _)
  claim result.0.step == step
  claim result.0.price == match step {
    :buy_out(site) => game.price_to(:you, site)
    else => -(game.river[step.site()]?.design.worth(step.site()) else 0)
  }

  claim if step is :buy_out(_) { result.0.price >= 0 } else { result.0.price <= 0 }
  claim result.1 == game.supposing(step.site(), game.left_by(:you, step))

  match step {
    :buy_out(site) => {
      quote = game.quote(:you, site)
      bought = game.river[site].map(mill => Mill { ..mill, owner: :you })
      (
        Line { step, price: quote.price, is_put_back: quote.is_put_back },
        game.supposing(site, bought),
      )
    }
    :pull_down(site) => {
      worth: Int = game.river[site]?.design.worth(site) else 0
      (Line { step, price: -worth }, game.supposing(site, none))
    }
    :build(_, _, _) => panic("a plan builds only once the way is clear")
  }
}

proof fn a_line_comes_true(real: Game, after: Game, supposed: Game, step: Move) {
  require real.is_like(supposed), step is not :build(_, _, _), outcome(real, :you, [step]) == after

  spec priced = price_step(supposed, step)
  claim after.is_like(priced.1) and after.purse(:you) == real.purse(:you) - priced.0.price

  if supposed.river[step.site()] is some(mill) {
    like_games_have_like_prices(real, supposed, step.site(), mill)
  }

  prove real.left_by(:you, step) == supposed.left_by(:you, step)
  prove real.leads_to(after, :you, step)
  river_and_sluices_make_games_alike(after, priced.1)
}

// The rules allow one of the player's moves, if those before it are made.
spec fn is_allowed_in_turn(game: Game, steps: [Move], index: Int) -> Bool {
  if outcome(game, :you, steps[..index]) is some(real) { real.allows(:you, steps[index]) }
}

// The lines for the steps that clear the way, and the game with the river as they leave it.
//
// The work is three lines near the loop's end, which price each step on the river that the one
// before it left. The rest is proof. A bill is shown whether or not the player can pay, so the
// steps are only supposed, in `cleared`. The proof shows that the `real` game goes the same way.
fn price_clearing(game: Game, plan: PlayerPlan) -> (List<Line>, Game) {
  spec made = outcome(game, :you, plan.clearing(game))

  // There's a line for each step, and nothing changes but the mills that are bought or cleared.
  claim result.0.map(line => line.step) == plan.clearing(game)
  claim result.1.cash == game.cash
    and result.1.almanac == game.almanac
    and result.1.turn == game.turn
  claim every site in 0..site_count {
    result.1.river[site]
      == left_at(game.river[site], plan.buys(game.river, site), plan.clears(game.river, site))
  }

  // If the steps are really made, they leave that river, and cost what the lines say.
  claim if made is some(real) {
    real.is_like(result.1)
      and real.purse(:you) == game.purse(:you) - result.0.sum(line => line.price)
  }

  // They can be made just if the player has the cash for the purchases.
  claim if made is not none { result.0.sum(purchase_price) <= game.purse(:you) }
  claim if not game.is_over() and result.0.sum(purchase_price) <= game.purse(:you) {
    every index in 0..plan.clearing(game).size {
      is_allowed_in_turn(game, plan.clearing(game), index)
    }
  }

  steps = plan.clearing(game)
  var cleared = copy game, lines = List<Line>()
  for done, step in steps {
    // The next three are the first claims above, for the steps so far.
    invariant lines.map(line => line.step) == steps[..done]
    invariant cleared.cash == game.cash
      and cleared.almanac == game.almanac
      and cleared.turn == game.turn
    invariant every site in 0..site_count {
      cleared.river[site] == left_at(
        game.river[site],
        steps[..done].has(:buy_out(site)),
        steps[..done].has(:pull_down(site)),
      )
    }

    // The real game keeps step with the supposed one, so the next step has the same price in both.
    invariant if outcome(game, :you, steps[..done]) is some(real) {
      real.is_like(cleared) and real.purse(:you) == game.purse(:you) - lines.sum(line => line.price)
    }

    // Purchases come first, so no mill that's pulled down helps to pay for one.
    invariant if done < steps.size and steps[done] is :buy_out(_) {
      lines.sum(line => line.price) == lines.sum(purchase_price)
    }

    // So the steps so far need the cash for their purchases, and that much is enough.
    invariant if outcome(game, :you, steps[..done]) is not none {
      lines.sum(purchase_price) <= game.purse(:you)
    }

    invariant if not game.is_over() and lines.sum(purchase_price) <= game.purse(:you) {
      every index in 0..done { is_allowed_in_turn(game, steps, index) }
    }

    // The step finds the mill that it expects, at the same price in the real game.
    prove cleared.river[step.site()] is some(mill)
      and (mill.owner == :you) == (step is :pull_down(_))
    proof if outcome(game, :you, steps[..done]) is some(real)
        and cleared.river[step.site()] is some(mill) {
      like_games_have_like_prices(real, cleared, step.site(), mill)
    }

    // Making it there does just what its line will say.
    prove steps[..done + 1] == steps[..done] + [step]
    proof rehearsal.one_more_move(game, :you, steps[..done], step)
    proof if outcome(game, :you, steps[..done]) is some(real)
        and outcome(real, :you, [step]) is some(after) {
      a_line_comes_true(real, after, cleared, step)
    }

    (line, next) = price_step(cleared, step)
    lines.push(line)
    cleared = next

    // With the cash for the purchases so far, this step isn't refused either.
    prove if not game.is_over() and lines.sum(purchase_price) <= game.purse(:you) {
      is_allowed_in_turn(game, steps, done)
    }
  }

  (lines, cleared)
}

// What stands at a site once the way is clear.
spec fn left_at(standing: Mill?, is_bought: Bool, is_pulled_down: Bool) -> Mill? {
  mill = try standing
  if is_pulled_down { return none }
  Mill { owner: if is_bought { :you } else { mill.owner }, design: mill.design }
}

proof fn the_building_comes_true(game: Game, plan: PlayerPlan, asks: Amounts, after: Game) {
  require outcome(game, :you, plan.steps(game, asks)) == after, asks[Int(Miller.you)] == 0
  claim outcome(game, :you, plan.clearing(game)) is some(real)
    and if plan.builds(game.river) {
      after.river == with_mill(real.river, plan.site, Mill { owner: :you, design: plan.design })
        and after.almanac == real.almanac
        and after.turn == real.turn
        and after.purse(:you)
          == real.purse(:you) - real.cost_of(plan.site, plan.design) - asks.sum()
    } else {
      after == real
    }

  spec build = Move.build(plan.site, plan.design, asks)
  if plan.builds(game.river) {
    rehearsal.one_more_move(game, :you, plan.clearing(game), build)
    if outcome(game, :you, plan.clearing(game)) is some(real) {
      prove outcome(real, :you, [build]) == after
    }
  }
}

proof fn only_cash_parts_outlooks(game: Game, other: Game) {
  require game.river == other.river, game.almanac == other.almanac, game.turn == other.turn
  claim game.outlook(:you) - game.purse(:you) == other.outlook(:you) - other.purse(:you)
}

spec fn is_lawful(game: Game, plan: PlayerPlan) -> Bool {
  not game.is_over()
    and 1 <= plan.design.dam <= valley.dam_limit(plan.site)
    and almanac.is_invented(plan.design.wheel, game.date())
}

proof fn the_asks_are_enough(real: Game, cleared: Game, plan: PlayerPlan, asks: Amounts) {
  spec mill = Mill { owner: :you, design: plan.design }

  require real.is_like(cleared), is_lawful(cleared, plan)
  require cleared.river[plan.site] is none or cleared.river[plan.site]?.owner == :you
  require asks == cleared.asks(cleared.damages(plan.site, mill))
  require cleared.cost_of(plan.site, plan.design) + asks.sum() <= real.purse(:you)

  claim real.allows(:you, :build(plan.site, plan.design, asks))

  like_games_have_like_prices(real, cleared, plan.site, mill)
}

pub fn Estimate.new(game: Game, plan: PlayerPlan) -> Estimate {
  // If the player pays what's asked, they get just what the bill and the picture showed.
  spec done = outcome(game, :you, plan.steps(game, result.asks))
  claim if done is some(after) { after.river == plan.leaves(game.river) }
  claim if done is some(after) { after.purse(:you) == game.purse(:you) - result.total() }
  claim if done is some(after) and after.outlook(:you) returns outlook {
    outlook == game.outlook(:you) + result.gain
  }

  claim if done is some(after) {
    income(outputs(after.river), :you, game.year()) == result.income
  }

  // It takes the cash that the bill says, and with that, no step of a lawful plan is refused.
  claim if done is not none { result.cash_needed(result.asks) <= game.purse(:you) }
  claim if not game.is_over() and result.purchases() <= game.purse(:you) {
    every index in 0..plan.clearing(game).size {
      is_allowed_in_turn(game, plan.clearing(game), index)
    }
  }

  claim if is_lawful(game, plan)
      and plan.builds(game.river)
      and result.total() <= game.purse(:you)
      and outcome(game, :you, plan.clearing(game)) is some(real) {
    real.allows(:you, :build(plan.site, plan.design, result.asks))
  }

  (lines, cleared) = price_clearing(game, plan)
  (site, mill) = (plan.site, Mill { owner: :you, design: plan.design })
  builds = plan.builds(game.river)
  building: Dollars? = if builds { cleared.cost_of(site, plan.design) } else { none }
  losses = if builds { cleared.damages(site, mill) } else { no_payments }
  as_it_stands = cleared.losses(site, mill)
  asks = cleared.asks(losses)
  total = lines.sum(line => line.price) + (building else 0) + asks.sum()
  finished = cleared.supposing(site, mill)
  gain = finished.outlook(:you) - game.outlook(:you) - total

  // These steps carry what `price_clearing` claims over the building, which comes last.
  prove finished.river == plan.leaves(game.river)
  prove builds or finished.river == cleared.river
  prove asks[Int(Miller.you)] == 0
  proof if plan.steps(game, asks) returns steps and outcome(game, :you, steps) is some(after) {
    the_building_comes_true(game, plan, asks, after)
    prove after.river == finished.river
    prove after.almanac == game.almanac and after.turn == game.turn
    prove after.purse(:you) == game.purse(:you) - total
    prove total <= game.purse(:you) and lines.sum(purchase_price) <= game.purse(:you)
    if after.outlook(:you) returns outlook {
      only_cash_parts_outlooks(after, finished)
      prove outlook == game.outlook(:you) + gain
    }
  }

  proof if builds
      and is_lawful(game, plan)
      and total <= game.purse(:you)
      and outcome(game, :you, plan.clearing(game)) is some(real) {
    the_asks_are_enough(real, cleared, plan, asks)
  }

  Estimate {
    lines,
    building,
    asks,
    owed_more: Miller.all.filter(miller => losses[Int(miller)] > as_it_stands[Int(miller)]),
    put_back: cleared.switched_sites(),
    losses,
    income: income(outputs(finished.river), :you, game.year()),
    gain,
  }
}

pub fn Estimate.owed(self) -> List<Miller> { Miller.all.filter(miller => @losses[Int(miller)] > 0) }

// What a neighbor has taken off their ask, as the player's friend.
pub fn Estimate.taken_off(self, neighbor: Miller) -> Int {
  full_ask(@losses[Int(neighbor)]) - @asks[Int(neighbor)]
}

// What the plan costs if the neighbors are paid these damages.
pub fn Estimate.total_with(self, damages: Amounts) -> Int {
  @lines.sum(line => line.price) + (@building else 0) + damages.sum()
}

pub fn Estimate.total(self) -> Int { @total_with(@asks) }

pub fn Estimate.purchases(self) -> Int { @lines.sum(purchase_price) }

// The cash that the player has to start with, to pay these damages. The purchases are paid for
// before anything is pulled down.
pub fn Estimate.cash_needed(self, damages: Amounts) -> Int {
  max(@purchases(), @total_with(damages))
}

// The player can try a plan once they could pay each neighbor their bare loss.
pub fn Estimate.least_cash(self) -> Int { @cash_needed(@losses) }

// Whether it's the purchases that set that figure, and not the plan as a whole.
pub fn Estimate.is_bound_by_purchases(self) -> Bool { @purchases() > @total_with(@losses) }

pub fn Estimate.can_pay_asks(self, purse: Dollars) -> Bool { @cash_needed(@asks) <= purse }

// A year in which a plan could be paid for, and what it would gain then.
pub data Chance { date: Int, gain: Int }

// The first year in which the player could pay what's asked, if they save their income and nothing
// else changes.
pub fn first_chance(take game: Game, plan: PlayerPlan) -> Chance? {
  while not game.is_over() {
    estimate = Estimate(game, plan)
    if estimate.can_pay_asks(game.purse(:you)) {
      return Chance { date: game.date(), gain: estimate.gain }
    }

    game.end_year()
  }

  none
}
