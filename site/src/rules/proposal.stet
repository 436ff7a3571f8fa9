// A rival's plan as it's put to the player, with the figures that its letter gives.
import ./earnings { outputs }
import ./game { Game, Move }
import ./millers { Miller }
import ./planner
import ./valley { all_sites, site_count }

pub type Proposal {
  pub readonly writer: Miller,
  pub readonly moves: List<Move>,
  // The game as it would be if the player said yes.
  pub readonly agreed: Game,
  // What the mills that they'd keep would lose, and all the earnings of any that they'd sell.
  pub readonly loss: Int,
  pub readonly payment: Int,
}

spec fn leaves_your_mills(game: Game, agreed: Game) -> Bool {
  every site in 0..site_count {
    game.river[site]?.owner != :you or agreed.river[site] == game.river[site]
  }
}

// This is none if one of the moves would be refused, or if the offer falls short.
pub fn Proposal.of(game: Game, writer: Miller, moves: [Move]) -> Proposal? {
  claim if result is some(letter) {
    letter.writer == writer
      and letter.moves == moves
      and letter.agreed == planner.outcome(game, writer, moves)
  }

  // A letter that leaves the player all their mills can't be a bad bargain.
  claim if result is some(letter) and leaves_your_mills(game, letter.agreed) {
    letter.loss == game.loss_to(:you, letter.agreed.river)
      and letter.payment >= letter.loss + letter.loss / 4
      and letter.agreed.outlook(:you) >= game.outlook(:you)
  }

  if writer == :you { return none }
  agreed = try planner.rehearse(game, writer, moves)
  sold = all_sites.filter(it => game.river[it]?.owner == :you and agreed.river[it]?.owner != :you)
  made = outputs(game.river)
  given_up = sold.sum(site => made[site]?.earnings_over(game.years_left()) else 0)
  loss = game.loss_to(:you, agreed.river)
  prove if leaves_your_mills(game, agreed) { agreed.prospects(:you) + loss >= game.prospects(:you) }
  prove if leaves_your_mills(game, agreed) {
    agreed.fortune(:you) - agreed.purse(:you) >= game.fortune(:you) - game.purse(:you)
  }

  payment = agreed.purse(:you) - game.purse(:you)
  damages = payment - sold.sum(site => game.buyout_price(site))
  needs_consent =
    moves.any(it => it is :build(site, design, _) and game.needs_consent(site, design))
  is_just_a_buyout = not sold.is_empty() and not needs_consent
  if not is_just_a_buyout and damages < game.settling_price(:you, loss) { return none }
  Proposal { writer, moves, agreed, loss: loss + given_up, payment }
}
