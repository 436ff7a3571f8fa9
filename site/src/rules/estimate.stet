// What a plan would mean for the player, worked out before they commit to it.
import ./earnings { income, outputs }
import ./game { Game, Move, asking_price }
import ./millers { Amounts, Dollars, Miller, no_payments }
import ./river { Mill }
import ./site_plan { SitePlan }
import ./valley { Site }

// A step that comes before the building. A mill that's pulled down has a negative price.
pub data Line {
  step: Move,
  price: Int,
  // Whether the price is larger with the player's free switches put back.
  is_put_back: Bool = false,
}

pub data Estimate {
  lines: List<Line>,
  // This is none if the design is unchanged.
  building: Dollars?,
  losses: Amounts,
  asks: Amounts,
  // The neighbors whose loss is larger with the player's free switches put back.
  owed_more: List<Miller>,
  // The sluices that are put back for that. One that the plan pulls down stays down.
  put_back: List<Site>,
  // This year's income from all of the player's mills, once the work is done.
  income: Int,
  // What the plan adds to the player's final fortune, if they pay what's asked.
  gain: Int,
}

// The line for one step, and the game with the river as that step leaves it.
fn price_step(game: Game, step: Move) -> (Line, Game) {
  match step {
    :buy_out(site) => {
      price = game.price_to(:you, site)
      bought = game.river[site].map(mill => Mill { ..mill, owner: :you })
      (
        Line { step, price, is_put_back: price > game.buyout_price(site) },
        game.supposing(site, bought),
      )
    }
    :pull_down(site) => {
      worth: Int = game.river[site]?.design.worth(site) else 0
      (Line { step, price: -worth }, game.supposing(site, none))
    }
    :build(_, _, _) => panic("a plan builds only once the way is clear")
  }
}

pub fn Estimate.new(game: Game, plan: SitePlan) -> Estimate {
  var cleared = copy game, lines = List<Line>()
  for step in plan.clearing(game) {
    (line, next) = price_step(cleared, step)
    lines.push(line)
    cleared = next
  }

  (site, mill) = (plan.site, Mill { owner: :you, design: plan.design })
  builds = plan.builds(game.river)
  building: Dollars? = if builds { cleared.cost_of(site, plan.design) } else { none }
  losses = if builds { cleared.damages(site, mill) } else { no_payments }
  as_it_stands = cleared.losses(site, mill)
  asks: Amounts = losses.map(asking_price)
  total = lines.sum(line => line.price) + (building else 0) + asks.sum()
  finished = cleared.supposing(site, mill)
  Estimate {
    lines,
    building,
    asks,
    owed_more: Miller.all.filter(miller => losses[Int(miller)] > as_it_stands[Int(miller)]),
    put_back: cleared.switched_sites(),
    losses,
    income: income(outputs(finished.river), :you, game.year()),
    gain: finished.outlook(:you) - game.outlook(:you) - total,
  }
}

pub fn Estimate.owed(self) -> List<Miller> { Miller.all.filter(miller => @losses[Int(miller)] > 0) }

// What the plan costs before any damages are paid.
pub fn Estimate.cost(self) -> Int { @lines.sum(line => line.price) + (@building else 0) }

pub fn Estimate.total(self) -> Int { @cost() + @asks.sum() }

pub fn Estimate.purchases(self) -> Int { @lines.sum(line => max(0, line.price)) }

// The cash that the player has to start with, to pay these damages. The purchases are paid for
// before anything is pulled down.
pub fn Estimate.cash_needed(self, damages: Amounts) -> Int {
  max(@purchases(), @cost() + damages.sum())
}

pub data Prospect { date: Int, gain: Int }

// The first year in which the player could pay what's asked, if they save their income and nothing
// else changes.
pub fn first_chance(take game: Game, plan: SitePlan) -> Prospect? {
  while not game.is_over() {
    estimate = Estimate(game, plan)
    if estimate.cash_needed(estimate.asks) <= game.purse(:you) {
      return Prospect { date: game.date(), gain: estimate.gain }
    }

    game.end_year()
  }

  none
}
