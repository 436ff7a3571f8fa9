import ./helpers { fair_game, first_game, game_with, giant, gristmill }
import ./millers { no_payments }

fn steps_of(plan: PlayerPlan, game: Game) -> List<Move> { plan.steps(game, no_payments) }

test "a dam reaches each mill whose foot is under its crest" {
  (dam, reached) = each<(Int, List<Site>)>((6, []), (7, [4]), (12, [4]), (13, [3, 4]), (18, [3, 4]))
  plan = PlayerPlan { site: 5, design: giant(dam) }
  expect all_sites.filter(site => plan.reaches(first_game(1834).river, site)) == reached
}

test "a mark counts only while there's a mill there that the dam reaches" {
  plan = PlayerPlan { site: 5, design: giant(18), marks: [2, 3, 4, 5, 6] }
  game = game_with([(2, :you), (4, :you), (5, :you), (6, :you)])
  expect steps_of(plan, game) == [:pull_down(4), :build(5, giant(18), no_payments)]
}

test "the mill with least left to earn is bought first, and clearing starts upstream" {
  plan = PlayerPlan { site: 6, design: giant(17), marks: [5, 4] }
  expect steps_of(plan, first_game(1832))
    == [:buy_out(6), :buy_out(4), :pull_down(4), :pull_down(5), :build(6, giant(17), no_payments)]
}

test "of two mills that earn the same, the one upstream is bought first" {
  game = fair_game([(4, :pike, gristmill(4)), (5, :crane, gristmill(5))])
  plan = PlayerPlan { site: 6, design: giant(17), marks: [5, 4] }
  expect game.prospects(:pike) == game.prospects(:crane)
  expect steps_of(plan, game)[..2] == [:buy_out(4), :buy_out(5)]
}

test "nothing is built if the design is unchanged" {
  game = fair_game([(4, :you, gristmill(4)), (5, :crane, giant(9))])
  expect steps_of(PlayerPlan { site: 5, design: giant(9), marks: [4] }, game)
    == [:buy_out(5), :pull_down(4)]
  expect steps_of(PlayerPlan { site: 4, design: gristmill(4) }, game).is_empty()
}
