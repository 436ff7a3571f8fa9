// A rival's plan as it's put to the player, with the figures that its letter gives.
import ./earnings { outputs }
import ./game { Game, Move }
import ./millers { Miller }
import ./planner
import ./valley { all_sites }

pub type Proposal {
  pub readonly writer: Miller,
  pub readonly moves: List<Move>,
  // The game as it would be if the player said yes.
  pub readonly agreed: Game,
  // What the mills that they'd keep would lose, and all the earnings of any that they'd sell.
  pub readonly loss: Int,
  pub readonly payment: Int,
}

// This is none if one of the moves would be refused.
pub fn Proposal.of(game: Game, writer: Miller, moves: [Move]) -> Proposal? {
  agreed = try planner.rehearse(game, writer, moves)
  sold = all_sites.filter(it => game.river[it]?.owner == :you and agreed.river[it]?.owner != :you)
  made = outputs(game.river)
  given_up = sold.sum(site => made[site]?.earnings_over(game.years_left()) else 0)
  loss = game.loss_to(:you, agreed.river)
  payment = agreed.purse(:you) - game.purse(:you)
  Proposal { writer, moves, agreed, loss: loss + given_up, payment }
}
