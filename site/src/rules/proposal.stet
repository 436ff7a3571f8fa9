// A rival's plan as it's put to the player, with the figures that its letter gives.
import ./earnings { outputs }
import ./game { Game, Move, stake }
import ./millers { Miller }
import ./rehearsal
import ./river { setting }
import ./valley { Site, all_sites, site_count }

// A mill that the player would keep, with the feet of fall that it has and that it would lose.
pub data LostFall { site: Site, has: Int, loses: Int }

pub type Proposal {
  pub readonly writer: Miller,
  pub readonly moves: List<Move>,
  // The game as it would be if the player said yes, which makes the writer their friend.
  pub readonly agreed: Game,
  // What the mills that they'd keep would lose, and all the earnings of any that they'd sell.
  pub readonly loss: Int,
  pub readonly payment: Int,
  pub readonly lost_fall: List<LostFall>,
  pub readonly takes_a_mill: Bool,
}

// What agreeing would add to the player's final fortune. `game` is the one that it was proposed in.
pub fn Proposal.gain(self, game: Game) -> Int { @agreed.outlook(:you) - game.outlook(:you) }

spec fn leaves_your_mills(game: Game, agreed: Game) -> Bool {
  every site in 0..site_count {
    game.river[site]?.owner != :you or agreed.river[site] == game.river[site]
  }
}

spec fn is_sold(game: Game, agreed: Game, site: Site) -> Bool {
  game.river[site]?.owner == :you and agreed.river[site]?.owner != :you
}

spec fn price_sold(game: Game, agreed: Game) -> Int {
  made = outputs(game.river)
  all_sites.sum(site => if is_sold(game, agreed, site) { game.price_at(site, made) } else { 0 })
}

spec fn worth_sold(game: Game, agreed: Game) -> Int {
  all_sites.sum(site => if is_sold(game, agreed, site) {
    stake(game.river[site], site, :you)
  } else {
    0
  })
}

// The player gets the price of each mill that they'd sell. On top of that comes what the rest would
// lose and a quarter more, unless the plan is only a buyout with work that needs no consent.
spec fn offers_enough(game: Game, moves: [Move], agreed: Game) -> Bool {
  loss = game.loss_to(:you, agreed.river)
  is_just_a_buyout = (any site in 0..site_count { is_sold(game, agreed, site) })
    and every move in moves {
      if move is :build(site, design, _) { not game.needs_consent(site, design) }
    }

  damages = if is_just_a_buyout { 0 } else { loss + loss / 4 }
  agreed.purse(:you) - game.purse(:you) >= price_sold(game, agreed) + damages
}

// This is none if one of the moves would be refused, or if the offer falls short.
pub fn Proposal.of(game: Game, writer: Miller, moves: [Move]) -> Proposal? {
  claim (result is not none)
    == (writer != :you
      and rehearsal.outcome(game, writer, moves) is some(after)
      and offers_enough(game, moves, after))

  claim if result is some(proposal) {
    proposal.writer == writer
      and proposal.moves == moves
      and proposal.agreed == rehearsal.outcome(game, writer, moves)?.with_friend(writer, true)
      and proposal.payment == proposal.agreed.purse(:you) - game.purse(:you)
      and proposal.loss
        == game.loss_to(:you, proposal.agreed.river) + game.forgone(:you, proposal.agreed.river)
  }

  claim if result is some(proposal) {
    proposal.lost_fall == fall_lost(game, proposal.agreed)
      and proposal.takes_a_mill
        == any site in 0..site_count { is_sold(game, proposal.agreed, site) }
  }

  // A letter hides no cost. The player gives up no more than its loss, and the mills that are sold.
  claim if result is some(proposal) {
    proposal.agreed.outlook(:you)
      >= game.outlook(:you) + proposal.payment - proposal.loss - worth_sold(game, proposal.agreed)
  }

  // A letter that leaves the player all their mills can't be a bad bargain.
  claim if result is some(proposal) and leaves_your_mills(game, proposal.agreed) {
    proposal.loss == game.loss_to(:you, proposal.agreed.river)
      and proposal.payment >= proposal.loss + proposal.loss / 4
      and proposal.agreed.outlook(:you) >= game.outlook(:you)
  }

  if writer == :you { return none }
  agreed = (try rehearsal.rehearse(game, writer, moves)).with_friend(writer, true)
  sale = sale_of(game, agreed)
  loss = game.loss_to(:you, agreed.river)
  payment = agreed.purse(:you) - game.purse(:you)
  needs_consent =
    moves.any(it => it is :build(site, design, _) and game.needs_consent(site, design))
  is_just_a_buyout = sale.mills > 0 and not needs_consent
  damages = if is_just_a_buyout { 0 } else { game.settling_price(writer, :you, loss) }
  if payment < sale.price + damages { return none }
  proof only_what_is_sold_is_lost(game, agreed)
  Proposal {
    writer,
    moves,
    agreed,
    loss: loss + sale.earnings,
    payment,
    lost_fall: fall_lost(game, agreed),
    takes_a_mill: sale.mills > 0,
  }
}

fn fall_lost(game: Game, agreed: Game) -> List<LostFall> {
  claim every it in result {
    game.river[it.site]?.owner == :you
      and agreed.river[it.site]?.owner == :you
      and it.has == setting(game.river, it.site).fall
      and it.has - it.loses == setting(agreed.river, it.site).fall
      and it.loses > 0
  }

  // Every other mill that the player would keep has all the fall that it had.
  claim every site in 0..site_count {
    game.river[site]?.owner != :you
      or agreed.river[site]?.owner != :you
      or setting(agreed.river, site).fall >= setting(game.river, site).fall
      or any it in result { it.site == site }
  }

  var lost = List<LostFall>()
  for site in 0..site_count {
    if game.river[site]?.owner != :you or agreed.river[site]?.owner != :you { continue }
    has: Int = setting(game.river, site).fall
    loses = has - setting(agreed.river, site).fall
    if loses > 0 { lost.push(LostFall { site, has, loses }) }
  }

  lost
}

// The mills that the player would sell, added up.
data Sale { mills: Int = 0, price: Int = 0, earnings: Int = 0 }

fn sale_of(game: Game, agreed: Game) -> Sale {
  claim (result.mills > 0) == any site in 0..site_count { is_sold(game, agreed, site) }
  claim result.price == price_sold(game, agreed)
  claim result.earnings == game.forgone(:you, agreed.river)

  made = outputs(game.river)
  var sale = Sale {}
  for done, site in all_sites {
    invariant sale.mills >= 0
      and (sale.mills > 0) == any it in 0..done { is_sold(game, agreed, it) }
    invariant sale.price == all_sites[..done].sum(it => if is_sold(game, agreed, it) {
      game.price_at(it, made)
    } else {
      0
    })

    invariant sale.earnings == all_sites[..done].sum(
      it => earnings.given_up(made[it], agreed.river[it], :you, game.years_left())
    )

    if made[site] is some(sold) and sold.mill.owner == :you and agreed.river[site]?.owner != :you {
      sale.mills += 1
      sale.price += game.valuation(site).price
      sale.earnings += sold.earnings_over(game.years_left())
    }
  }

  prove sale.earnings
    == all_sites.sum(it => earnings.given_up(made[it], agreed.river[it], :you, game.years_left()))
  sale
}

proof fn only_what_is_sold_is_lost(game: Game, agreed: Game) {
  require every site in 0..site_count {
    agreed.river[site]?.owner != :you or agreed.river[site] == game.river[site]
  }

  claim agreed.fortune(:you) - agreed.purse(:you)
    == game.fortune(:you) - game.purse(:you) - worth_sold(game, agreed)
  claim if leaves_your_mills(game, agreed) {
    price_sold(game, agreed) == 0
      and worth_sold(game, agreed) == 0
      and game.forgone(:you, agreed.river) == 0
  }
}
