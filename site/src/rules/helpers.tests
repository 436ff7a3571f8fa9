import ./design { Design }
import ./game { Game }
import ./millers { Dollars, Miller }
import ./river { Mill, River }
import ./valley { Site, natural_fall, site_count }

pub fn gristmill(site: Site) -> Design {
  Design { dam: natural_fall(site), wheel: :undershot, works: :gristmill }
}

pub fn game_with(owners: [(Site, Miller)], cash: Dollars = 10_000) -> Game {
  var river: River = List.filled(site_count, none)
  for (site, owner) in owners { river[site] = Mill { owner, design: gristmill(site) } }
  Game(1, river, List.filled(5, cash))
}
