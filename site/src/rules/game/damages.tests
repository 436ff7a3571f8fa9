import ../helpers { fair_game, flour_mill, gristmill, higher, ponding }
import ../millers { no_payments }

test "a neighbor refuses a dollar too little, and is then paid in full" {
  var game = neighbors()
  loss = game.damages(5, Mill { owner: :you, design: higher })[1]
  price = game.settling_price(:you, :crane, loss)
  expect price > loss > 1000
  expect game.play(:you, :build(5, higher, [0, price - 1, 0, 0, 0])) fails Refusal.declined(:crane)
  expect game.play(:you, :build(5, higher, [0, 0, price, 0, 0])) fails Refusal.declined(:crane)
  game.play(:you, :build(5, higher, [0, price, 0, 0, 0]))
  expect game.purse(:you) == 10_000 - price - 5 * (64 - 36)
  expect final_purse(game, :crane) == final_purse(neighbors(), :crane) + price - loss
}

test "the mill below is owed too, if a larger pond starves it" {
  greedy = Design { dam: 12, wheel: :breast, works: :merchant_mill, ponds_at_night: true }
  expect neighbors().damages(4, Mill { owner: :crane, design: greedy })[0] > 0
}

test "raising a dam first and ponding afterward doesn't get round the mill below" {
  var game = neighbors()
  open = Design { dam: 12, wheel: :breast, works: :merchant_mill }
  game.play(:crane, :build(4, open, no_payments))
  shut = Design { ..open, ponds_at_night: true }
  expect game.play(:crane, :build(4, shut, no_payments)) fails Refusal.declined(:you)
}

test "ponding behind a dam of the natural height needs no consent" {
  var game = neighbors()
  ponding = Design { dam: 6, wheel: :breast, works: :merchant_mill, ponds_at_night: true }
  game.play(:crane, :build(4, ponding, no_payments))
  expect game.prospects(:you) < neighbors().prospects(:you)
}

test "raising a low dam needs consent, even within its natural fall" {
  var game = fair_game([(4, :crane, Design { ..gristmill(4), dam: 5 }), (5, :you, gristmill(5))])
  raised = Design { dam: 6, wheel: :breast, works: :merchant_mill, ponds_at_night: true }
  expect game.play(:crane, :build(4, raised, no_payments)) fails Refusal.declined(:you)
}

test "a tall pond that feeds the mill below is free to lower or pull down, but not to open" {
  tall = Design { ..flour_mill(5), dam: 7 }
  var game = fair_game([(5, :you, ponding(tall)), (6, :crane, flour_mill(6))])
  before = game.prospects(:crane)
  expect game.damages(5, Mill { owner: :you, design: tall }) == [0, 1700, 0, 0, 0]
  expect game.play(:you, :build(5, tall, no_payments)) fails Refusal.declined(:crane)
  game.play(:you, each(Move.build(5, flour_mill(5), no_payments), Move.pull_down(5)))
  expect game.prospects(:crane) == before - 1700 and game.purse(:crane) == 10_000
}

test "an empty site can be flooded for nothing" {
  var game = neighbors()
  game.play(:crane, :build(4, Design { ..higher, dam: 20 }, no_payments))
  expect game.purse(:crane) == 10_000 - 5 * (400 - 36)
}
