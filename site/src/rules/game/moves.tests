import ../helpers { game_with, gristmill, higher }
import ../millers { no_payments }

test "moves that break a rule are refused" {
  var game = game_with([(4, :crane), (5, :you)], cash: 100)
  turbine = Design { ..gristmill(5), wheel: :turbine }
  expect game.play(:you, :build(4, higher, no_payments)) fails Refusal.wrong_owner
  expect game.play(
    :you,
    :build(0, Design { ..higher, dam: 9 }, no_payments),
  ) fails Refusal.above_the_limit
  expect game.play(:you, :build(5, turbine, no_payments)) fails Refusal.not_invented
  expect game.play(:you, :build(0, higher, no_payments)) fails Refusal.too_poor
  expect game.play(:you, :buy_out(4)) fails Refusal.too_poor
  expect game.play(:you, :buy_out(each(3, 5))) fails Refusal.wrong_owner
  expect game.play(:you, :pull_down(each(3, 4))) fails Refusal.wrong_owner
  for _ in 0..20 { game.end_year() }
  expect game.play(:you, :pull_down(5)) fails Refusal.game_over
}

test "pulling a mill down frees its site, and fetches its worth" {
  var game = neighbors()
  expect game.fortune(:crane) == 10_380
  game.play(:crane, :pull_down(4))
  expect game.river[4] is none and game.purse(:crane) == 10_380
}
