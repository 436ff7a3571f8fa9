// What a piece of building would mean for the player, worked out before they commit to it.
import ./design { Design }
import ./earnings { income, income_over, outputs }
import ./game { Game, asking_price }
import ./millers { Amounts, Dollars, Miller }
import ./river { Mill, with_mill }
import ./valley { Site }

pub data Estimate {
  cost: Dollars,
  losses: Amounts,
  asks: Amounts,
  // The neighbors whose loss is larger with the player's free switches put back.
  owed_more: List<Miller>,
  // This year's income from all of the player's mills, once the work is done.
  income: Int,
  // What the work adds to the player's final fortune, before any damages are paid.
  benefit: Int,
}

pub fn Estimate.new(game: Game, site: Site, design: Design) -> Estimate {
  mill = Mill { owner: :you, design }
  made = outputs(with_mill(game.river, site, mill))
  cost = game.cost_of(site, design)
  losses = game.damages(site, mill)
  as_it_stands = game.losses(site, mill)
  added_worth = design.worth(site) - (game.river[site]?.design.worth(site) else 0)
  Estimate {
    cost,
    asks: losses.map(asking_price),
    owed_more: Miller.all.filter(miller => losses[Int(miller)] > as_it_stands[Int(miller)]),
    losses,
    income: income(made, :you, game.year()),
    benefit: income_over(made, :you, game.years_left()) - game.prospects(:you) + added_worth - cost,
  }
}

pub fn Estimate.owed(self) -> List<Miller> { Miller.all.filter(miller => @losses[Int(miller)] > 0) }
