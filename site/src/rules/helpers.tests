import json { Json }
import random
import ./almanac { first_year }
import ./campaign { Campaign }
import ./design { Design, Wheel, Works }
import ./game { Game }
import ./millers { Dollars, Miller }
import ./opening
import ./player_plan { PlayerPlan }
import ./river { Mill, River }
import ./valley { Site, all_sites, dam_limit, natural_fall, site_count }

pub fn gristmill(site: Site) -> Design {
  Design { dam: natural_fall(site), wheel: :undershot, works: :gristmill }
}

pub fn flour_mill(site: Site) -> Design {
  Design { dam: natural_fall(site), wheel: :breast, works: :flour_mill }
}

pub fn ponding(design: Design) -> Design { Design { ..design, ponds_at_night: true } }

// Heron Bend's gristmill with two more feet of dam, which back water onto Middle Ford.
pub const higher = Design { ..gristmill(5), dam: 8 }

pub fn little_mills(owners: [(Site, Miller)]) -> List<(Site, Miller, Design)> {
  owners.map(((site, owner)) => (site, owner, gristmill(site)))
}

fn game_on(mills: [(Site, Miller, Design)], cash: Dollars) -> Game {
  var river: River = List.filled(site_count, none)
  for (site, owner, design) in mills { river[site] = Mill { owner, design } }
  Game(1, river, List.filled(5, cash))
}

// A game of little mills, with the first game's weather and prices.
pub fn game_with(owners: [(Site, Miller)], cash: Dollars = 10_000) -> Game {
  game_on(little_mills(owners), cash)
}

// Every year is fair, with grain at 10¢ and cloth at 15¢, so figures can be worked out by hand.
pub fn fair_game(
  mills: [(Site, Miller, Design)],
  date: Int = first_year,
  cash: Dollars = 10_000,
) -> Game {
  game = game_on(mills, cash)
  steady = List.filled(20, `{"weather":"fair","grain":10,"cloth":15}`).join(",")
  saved = json.encode(game)
    .replace(json.encode(game.almanac), "[{steady}]")
    .replace(`"turn":0`, `"turn":` + "{date - first_year}")
  json.try_decode<Game>(saved) else panic("the game can't be read back")
}

// A mill of about its site's natural fall, which is likely to work, and to pond.
pub fn likely_design(site: Site, edit rng: random.Rng) -> Design {
  Design {
    dam: min(dam_limit(site), natural_fall(site) - 1 + rng.below(3)),
    wheel: Wheel.all[rng.below(2)],
    works: Works.all[rng.below(4)],
    ponds_at_night: rng.below(3) > 0,
  }
}

// A river with a working mill at most sites, so that each pond matters to those below it.
pub fn crowded_game(seed: u32, cash: Dollars = 100_000) -> Game {
  var rng = random.new(seed), mills = List<(Site, Miller, Design)>()
  for site in all_sites {
    if rng.below(4) == 0 { continue }
    design = likely_design(site, edit rng)
    mills.push((site, Miller.all[rng.below(3)], design))
  }

  fair_game(mills, date: 1830 + rng.below(20), cash: cash)
}

// "The first game" is the one that a first visit opens, played with no move of yours and with every
// letter refused. This plays it to a year, and can leave that year's letter waiting.
pub fn first_campaign(date: Int, leaves_letter: Bool = false) -> Campaign {
  var campaign = Campaign(opening.new_game(1, :middle), :keen)
  while campaign.game.date() < date {
    campaign.answer(false)
    campaign.end_year()
  }

  if not leaves_letter { campaign.answer(false) }
  campaign
}

pub fn first_game(date: Int, cash: Dollars = 100_000) -> Game {
  with_your_cash(first_campaign(date).game, cash)
}

// A Game or a Campaign in which you have this much cash. No move could do that, so this edits its
// save, where your purse comes first.
pub fn with_your_cash<T: Json + Owned>(played: T, cash: Dollars) -> T {
  saved = json.encode(played)
  (before, some(purses)) = saved.cut_text(`"cash":[`) else panic("the save has no cash")
  (_, some(after)) = purses.cut(',') else panic("the save has only one purse")
  json.try_decode<T>(before + `"cash":[` + "{cash},{after}") else panic("it can't be read back")
}

// In 1836, Thayer ponds at Middle Ford and Heron Bend, and you have one mill.
pub fn below_thayer(site: Site, design: Design, cash: Dollars = 10_000) -> Game {
  fair_game(
    [
      (4, :thayer, ponding(flour_mill(4))),
      (5, :thayer, ponding(flour_mill(5))),
      (site, :you, design),
    ],
    date: 1836,
    cash: cash,
  )
}

// What she might build at Heron Bend in place of both.
pub const thayers_giant = Design {
  dam: 12,
  wheel: :breast,
  works: :merchant_mill,
  ponds_at_night: true,
}

pub fn giant(dam: Int, wheel: Wheel = :breast, works: Works = :cotton_factory) -> Design {
  Design { dam, wheel, works, ponds_at_night: true }
}

// A plan for any site of a game, with marks that its dam may not reach. One in four keeps the
// design that's standing.
pub fn likely_plan(game: Game, seed: u32) -> PlayerPlan {
  var rng = random.new(seed)
  site = rng.below(site_count)
  drawn = Design { ..likely_design(site, edit rng), dam: 1 + rng.below(dam_limit(site)) }
  design = if rng.below(4) == 0 { game.river[site]?.design else drawn } else { drawn }
  var marks = List<Site>()
  for marked in all_sites {
    if rng.below(4) > 0 { marks.push(marked) }
  }

  PlayerPlan { site, design, marks }
}
