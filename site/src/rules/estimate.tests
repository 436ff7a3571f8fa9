import ./helpers { game_with }

test "an estimate comes true" (design: Design) {
  var game = game_with([(3, :you), (4, :crane), (5, :you), (7, :pike)], cash: 1_000_000)
  site: Site = each(5, 6)
  estimate = Estimate(game, site, design)
  before = game.outlook(:you)
  if game.obstacle(site, Mill { owner: :you, design }, 0) is not none { return }
  game.play(:you, :build(site, design, estimate.asks))
  game.end_year()
  expect game.purse(:you) == 1_000_000 - estimate.cost - estimate.asks.sum() + estimate.income
  while not game.is_over() { game.end_year() }
  expect game.fortune(:you) == before + estimate.benefit - estimate.asks.sum()
}
