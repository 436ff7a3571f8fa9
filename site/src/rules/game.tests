// What the tests in game/ share.
import ./helpers { game_with }

fn neighbors() -> Game { game_with([(4, :crane), (5, :you)]) }

fn final_purse(take game: Game, miller: Miller) -> Int {
  while not game.is_over() { game.end_year() }
  game.purse(miller)
}
