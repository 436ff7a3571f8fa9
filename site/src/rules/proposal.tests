import ./helpers { below_thayer, flour_mill, game_with }

test "a plain buyout offers the mill's price, and states all that it had left to earn" {
  game = game_with([(4, :you), (5, :crane)])
  proposal = Proposal.of(game, :crane, [:buy_out(4), :pull_down(4)]) else panic("withdrawn")
  expect (proposal.loss, proposal.payment) == (game.prospects(:you), 380 + game.prospects(:you))
}

test "a letter can't cheapen your mill first, and then buy it" {
  // Thayer's pond at Middle Ford feeds your mill.
  game = below_thayer(7, flour_mill(7), cash: 20_000)
  expect Proposal.of(game, :thayer, [:buy_out(7), :pull_down(4)]) is not none
  expect Proposal.of(game, :thayer, [:pull_down(4), :buy_out(7)]) is none
}

test "a letter in your own name is withdrawn" {
  game = game_with([(4, :you), (5, :crane)])
  expect Proposal.of(game, :you, [:pull_down(4)]) is none
}
