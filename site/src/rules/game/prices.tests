import ../helpers { game_with }

test "a lesser mill sells for six years' earnings, and the best for all that are left" {
  var game = game_with([(0, :crane), (4, :crane)])
  lesser = outputs(game.river)[0] else panic("no mill")
  price = 100 + 96 + 150 + lesser.earnings_over(game.almanac[..6])
  game.play(:you, :buy_out(0))
  expect (game.purse(:you), game.purse(:crane)) == (10_000 - price, 10_000 + price)
  expect game.river[0]?.owner == :you
  expect game.valuation(4).price == 380 + game.prospects(:crane)
}
