// The sluices that the player has switched for free this year, and the game with those put back.
part of game

pub fn Game.switched_sites(self) -> List<Site> { all_sites.filter(site => @switched[site]) }

// Whether a site would be ponding, but for the player's free switches this year.
fn Game.would_pond(self, site: Site) -> Bool { is_ponding(@river[site]) != @switched[site] }

// The game with every sluice that the player has switched for free this year put back. They pay the
// larger of what's due here and there, so that they can't starve a neighbor just while paying them.
pub fn Game.unswitched(self) -> Game {
  claim result.seed == @seed and result.almanac == @almanac and result.turn == @turn
  claim result.cash == @cash and result.switched == no_switches and result.friends == @friends
  claim every site in 0..site_count {
    match @river[site] {
      some(mill) => result.river[site] == with_sluice(mill, @would_pond(site))
      none => result.river[site] is none
    }
  }

  river: River = List.filled_by(site_count, site => {
    @river[site].map(mill => with_sluice(mill, @would_pond(site)))
  })

  Game { ..self, river, switched: no_switches }
}

// Whatever the player has switched for free this year, no mill and no neighbor's consent costs them
// less than it would have.
pub proof fn no_free_switch_saves_money(game: Game, site: Site, design: Design, neighbor: Miller) {
  spec plain = game.unswitched()
  spec loss = game.damages(site, Mill { owner: :you, design })[Int(neighbor)]
  spec plain_loss = plain.damages(site, Mill { owner: :you, design })[Int(neighbor)]
  claim game.price_to(:you, site) >= plain.price_to(:you, site)
  claim loss >= plain_loss
  claim game.settling_price(:you, neighbor, loss)
    >= plain.settling_price(:you, neighbor, plain_loss)

  prove plain.needs_consent(site, design) == game.needs_consent(site, design)
  prove plain.unswitched() == plain
}
