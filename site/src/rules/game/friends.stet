// The player's friends, and the fifth that they take off a price or damages.
part of game

pub fn Game.is_friend(self, miller: Miller) -> Bool { @friends.has(miller) }

pub fn Game.with_friend(take self, rival: Miller, is_friend: Bool) -> Game {
  require rival != :you
  claim identical(result, Game { ..old self, friends: result.friends })
  claim every miller: Miller {
    result.is_friend(miller) == (if miller == rival { is_friend } else { old @is_friend(miller) })
  }

  @friends = Miller.all.filter(it => if it == rival { is_friend } else { @is_friend(it) })
  self
}

// What a payer has to give in place of `figure`. The player's friend takes a fifth off it, but
// won't go below `least`.
fn Game.after_favor(
  self,
  payer: Miller,
  payee: Miller,
  figure: Dollars,
  least: Dollars,
) -> Dollars {
  proved require least <= figure

  if payer == :you and @is_friend(payee) { max(least, figure - figure / 5) } else { figure }
}

// What a rival's friendship does to each of their three figures.
pub proof fn a_friend_takes_off_a_fifth(game: Game, rival: Miller, site: Site, loss: Dollars) {
  require rival != :you

  spec friendly = game.with_friend(rival, true)
  spec plain = game.with_friend(rival, false)
  spec price = plain.price_to(:you, site)
  spec ask = plain.asking_price(:you, rival, loss)
  spec least = plain.settling_price(:you, rival, loss)
  claim ask == loss + loss / 2
  claim if game.river[site] is some(mill) and mill.owner == rival {
    friendly.price_to(:you, site) == max(mill.design.worth(site), price - price / 5)
  }

  claim friendly.asking_price(:you, rival, loss) == ask - ask / 5
  claim friendly.settling_price(:you, rival, loss) == max(loss, least - least / 5)
}

// A figure is no higher for a friendship, and no more than a fifth lower. It's the same unless the
// player is paying that friend.
spec fn is_a_fair_favor(is_to_friend: Bool, friendly: Int, plain: Int) -> Bool {
  if is_to_friend { friendly <= plain and 5 * friendly >= 4 * plain } else { friendly == plain }
}

pub proof fn friendship_only_eases_what_you_pay_that_friend(
  game: Game,
  rival: Miller,
  payer: Miller,
  payee: Miller,
  site: Site,
  design: Design,
  loss: Dollars,
) {
  require rival != :you

  spec friendly = game.with_friend(rival, true)
  spec plain = game.with_friend(rival, false)
  claim is_a_fair_favor(
    payer == :you and game.river[site]?.owner == rival,
    friendly.price_to(payer, site),
    plain.price_to(payer, site),
  )

  claim is_a_fair_favor(
    payer == :you and payee == rival,
    friendly.asking_price(payer, payee, loss),
    plain.asking_price(payer, payee, loss),
  )

  claim is_a_fair_favor(
    payer == :you and payee == rival,
    friendly.settling_price(payer, payee, loss),
    plain.settling_price(payer, payee, loss),
  )

  claim friendly.cost_of(site, design) == plain.cost_of(site, design)
  claim friendly.damages(site, Mill { owner: payer, design })
    == plain.damages(site, Mill { owner: payer, design })
}

// Whoever the player's friends are, a rival may make the same moves, and they move the same money.
pub proof fn no_rival_is_favored(
  game: Game,
  other: Game,
  mover: Miller,
  move: Move,
  miller: Miller,
) {
  require mover != :you, Game { ..game, friends: other.friends } == other
  claim game.allows(mover, move) == other.allows(mover, move)
  claim game.charge(mover, move) == other.charge(mover, move)
  claim game.proceeds(mover, move, miller) == other.proceeds(mover, move, miller)

  if move is :build(site, design, _) {
    spec mill = Mill { owner: mover, design }
    prove game.damages(site, mill) == other.damages(site, mill)
  }
}
