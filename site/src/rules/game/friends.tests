import ../helpers { fair_game, game_with, gristmill, higher }

test "buying a friend's mill and pulling it down never makes money" {
  // In 1849 this mill is worth $1,480, and has $66 left to earn. A fifth off would leave $1,237.
  design = Design { ..gristmill(4), works: :merchant_mill }
  var game = fair_game([(4, :crane, design)], date: 1849).with_friend(:crane, true)
  expect game.quote(:you, 4).full_price == 1546
  game.play(:you, :buy_out(4))
  game.play(:you, :pull_down(4))
  expect (game.purse(:you), game.purse(:crane)) == (10_000, 11_480)
}

test "a friend who would settle for little still won't take less than their loss" {
  // Lyman never holds out for more than 15%, so a fifth off would always leave her short.
  var game = game_with([(4, :lyman), (5, :you)]).with_friend(:lyman, true)
  loss = game.damages(5, Mill { owner: :you, design: higher })[Int(Miller.lyman)]
  expect game.play(:you, :build(5, higher, [0, 0, 0, 0, loss - 1])) fails Refusal.declined(:lyman)
  game.play(:you, :build(5, higher, [0, 0, 0, 0, loss]))
  expect final_purse(game, :lyman) == final_purse(game_with([(4, :lyman), (5, :you)]), :lyman)
}
