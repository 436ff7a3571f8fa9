import json
import random
import ./almanac { first_year }
import ./campaign { Campaign }
import ./design { Design, Wheel, Works }
import ./game { Game }
import ./millers { Dollars, Miller }
import ./opening
import ./river { Mill, River }
import ./site_plan { SitePlan }
import ./valley { Site, all_sites, dam_limit, natural_fall, site_count }

pub fn gristmill(site: Site) -> Design {
  Design { dam: natural_fall(site), wheel: :undershot, works: :gristmill }
}

pub fn flour_mill(site: Site) -> Design {
  Design { dam: natural_fall(site), wheel: :breast, works: :flour_mill }
}

pub fn ponding(design: Design) -> Design { Design { ..design, ponds_at_night: true } }

pub fn game_with(owners: [(Site, Miller)], cash: Dollars = 10_000) -> Game {
  var river: River = List.filled(site_count, none)
  for (site, owner) in owners { river[site] = Mill { owner, design: gristmill(site) } }
  Game(1, river, List.filled(5, cash))
}

// Every year is fair, with grain at 10¢ and cloth at 15¢, so figures can be worked out by hand.
pub fn fair_game(
  mills: [(Site, Miller, Design)],
  date: Int = first_year,
  cash: Dollars = 10_000,
) -> Game {
  var river: River = List.filled(site_count, none)
  for (site, owner, design) in mills { river[site] = Mill { owner, design } }
  game = Game(1, river, List.filled(5, cash))
  steady = List.filled(20, `{"weather":"fair","grain":10,"cloth":15}`).join(",")
  saved = json.encode(game)
    .replace(json.encode(game.almanac), "[{steady}]")
    .replace(`"turn":0`, `"turn":` + "{date - first_year}")
  json.try_decode<Game>(saved) else panic("the game can't be read back")
}

// A mill of about its site's natural fall, which is likely to work, and to pond.
pub fn likely_design(site: Site, edit rng: random.Rng) -> Design {
  Design {
    dam: min(dam_limit(site), natural_fall(site) - 1 + rng.below(3)),
    wheel: Wheel.all[rng.below(2)],
    works: Works.all[rng.below(4)],
    ponds_at_night: rng.below(3) > 0,
  }
}

// A river with a working mill at most sites, so that each pond matters to those below it.
pub fn crowded_game(seed: u32, cash: Dollars = 100_000) -> Game {
  var rng = random.new(seed), mills = List<(Site, Miller, Design)>()
  for site in all_sites {
    if rng.below(4) == 0 { continue }
    design = likely_design(site, edit rng)
    mills.push((site, Miller.all[rng.below(3)], design))
  }

  fair_game(mills, date: 1830 + rng.below(20), cash: cash)
}

// The game that a first visit opens, in a later year. You've made no move.
pub fn first_game(date: Int, cash: Dollars = 100_000) -> Game {
  var campaign = Campaign(opening.new_game(1, :middle), :keen)
  while campaign.game.date() < date { campaign.end_year() }
  game = campaign.game
  rewritten(game, `"cash":[` + "{game.purse(:you)},", `"cash":[` + "{cash},")
}

// The game that a first visit opens, as a later year begins. You've refused every letter before it.
pub fn first_campaign(date: Int) -> Campaign {
  var campaign = Campaign(opening.new_game(1, :middle), :keen)
  while campaign.game.date() < date {
    campaign.answer(false)
    campaign.end_year()
  }

  campaign
}

// A game as it would open if its save had been edited.
pub fn rewritten(game: Game, from: Str, to: Str) -> Game {
  saved = json.encode(game)
  expect saved.contains(from)
  json.try_decode<Game>(saved.replace(from, to)) else panic("the game can't be read back")
}

// In 1836, Thayer ponds at Middle Ford and Heron Bend, and you have one mill.
pub fn below_thayer(site: Site, design: Design, cash: Dollars = 10_000) -> Game {
  fair_game(
    [
      (4, :thayer, ponding(flour_mill(4))),
      (5, :thayer, ponding(flour_mill(5))),
      (site, :you, design),
    ],
    date: 1836,
    cash: cash,
  )
}

// What she might build at Heron Bend in place of both.
pub const thayers_giant = Design {
  dam: 12,
  wheel: :breast,
  works: :merchant_mill,
  ponds_at_night: true,
}

pub fn giant(dam: Int, wheel: Wheel = :breast, works: Works = :cotton_factory) -> Design {
  Design { dam, wheel, works, ponds_at_night: true }
}

// A plan for any site of a game, with marks that its dam may not reach. One in four keeps the
// design that's standing.
pub fn likely_plan(game: Game, seed: u32) -> SitePlan {
  var rng = random.new(seed)
  site = rng.below(site_count)
  drawn = Design { ..likely_design(site, edit rng), dam: 1 + rng.below(dam_limit(site)) }
  design = if rng.below(4) == 0 { game.river[site]?.design else drawn } else { drawn }
  var marks = List<Site>()
  for marked in all_sites {
    if rng.below(4) > 0 { marks.push(marked) }
  }

  SitePlan { site, design, marks }
}
