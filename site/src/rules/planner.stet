// How a miller decides what to do next. A plan is only a proposal, which Game.play still judges.
import ./almanac
import ./design { Design, Wheel, Works }
import ./earnings
import ./game { Game, Move }
import ./millers { Amounts, Miller }
import ./pond
import ./river { Mill, Season, dam_height, flow, setting, with_mill }
import ./valley { DamHeight, Site, all_sites, dam_limit, places, site_count }

// `gain` is what the moves would add to their maker's final fortune.
pub data Plan { moves: List<Move>, gain: Int }

// The most profitable plan that a miller can afford now. Unless `may_ask_you`, it leaves out those
// that need the player's consent.
pub fn best_plan(game: Game, miller: Miller, may_ask_you: Bool = false) -> Plan? {
  var candidates = List<List<Move>>()
  for site in 0..site_count {
    owner = game.river[site]?.owner
    if owner is none or owner == miller { candidates.append(builds(game, miller, site, [])) }
    if owner == miller { candidates.append(mergers(game, miller, site)) }
  }

  if not may_ask_you {
    candidates.retain(moves => not needs_your_consent(game, moves))
  }

  candidates.filter_map(moves => appraise(game, miller, moves)).max_by(plan => plan.gain)
}

pub fn needs_your_consent(game: Game, moves: [Move]) -> Bool {
  moves.any(move => match move {
    :build(_, _, payments) => payments[Int(Miller.you)] > 0
    :buy_out(site) => game.river[site]?.owner == :you
    :pull_down(_) => false
  })
}

// The game as it would be after some moves, or none if one of them would be refused.
pub fn rehearse(take game: Game, miller: Miller, moves: [Move]) -> Game? {
  for move in moves {
    game.play(miller, move) catch _ { return none }
  }

  game
}

// A plan has to gain a fair part of what it costs, or the money is better saved for a larger one.
fn appraise(game: Game, miller: Miller, moves: [Move]) -> Plan? {
  after = try rehearse(game, miller, moves)
  gain = after.outlook(miller) - game.outlook(miller)
  outlay = game.purse(miller) - after.purse(miller)
  if gain <= max(0, outlay / 5) { return none }
  Plan { moves, gain }
}

// Plans that clear away the next mill upstream, and take its fall.
fn mergers(game: Game, miller: Miller, site: Site) -> List<List<Move>> {
  above = game.river[..site].find_last_where(mill => mill is not none) else return []
  var clearing: List<Move> = [:pull_down(above)]
  if game.river[above]?.owner != miller { clearing.insert(0, :buy_out(above)) }
  cleared = rehearse(game, miller, clearing) else return []
  builds(cleared, miller, site, clearing)
}

// For each likely dam, with and without ponding, the moves that have been made and then the best
// mill to build.
fn builds(game: Game, owner: Miller, site: Site, made: List<Move>) -> List<List<Move>> {
  var plans = List<List<Move>>()
  for dam in likely_heights(game, site) {
    for ponds_at_night in [false, true] {
      bare = Mill {
        owner,
        design: Design { dam, wheel: :undershot, works: :gristmill, ponds_at_night },
      }

      budget = game.purse(owner) - settlement(game, site, bare).sum()
      design = best_design(game, site, bare, budget) else continue
      plans.push(made + [Move.build(site, design, settlement(game, site, Mill { owner, design }))])
    }
  }

  plans
}

// The present height, the greatest, and each that brings the pond just to the foot of another site.
fn likely_heights(game: Game, site: Site) -> List<DamHeight> {
  present = dam_height(game.river[site])
  var heights = List<DamHeight>()
  for height in max(1, present)..=dam_limit(site) {
    meets_a_site = places.any(place => place.bed == places[site].bed + height)
    if meets_a_site or height == present or height == dam_limit(site) { heights.push(height) }
  }

  heights
}

fn settlement(game: Game, site: Site, mill: Mill) -> Amounts {
  losses = game.damages(site, mill)
  Miller.all.map(neighbor => game.settling_price(neighbor, losses[Int(neighbor)]))
}

// The most profitable machinery to put behind `mill`'s dam.
fn best_design(game: Game, site: Site, mill: Mill, budget: Int) -> Design? {
  choices = refits(mill.design, game.date()).filter(it => game.cost_of(site, it) <= budget)
  if choices.is_empty() { return none }
  river = with_mill(game.river, site, mill)
  seat = setting(river, site)
  streams: List<pond.Stream> =
    Season.all.map(season => flow(river, season)[site].map(passage => passage.arriving))
  choices.max_by(design => {
    thirst = design.thirst(seat)
    made = earnings.output(
      Mill { ..mill, design },
      seat,
      season => pond.run_day(streams[Int(season)], thirst),
    )
    made.earnings_over(game.years_left()) + design.worth(site) - game.cost_of(site, design)
  })
}

fn refits(design: Design, date: Int) -> List<Design> {
  var all = List<Design>()
  for wheel in Wheel.all.filter(it => almanac.is_invented(it, date)) {
    for works in Works.all { all.push(Design { ..design, wheel, works }) }
  }

  all
}

// The sites where a miller's mill has been drowned, and is only in the way.
pub fn drowned_sites(game: Game, miller: Miller) -> List<Site> {
  all_sites.filter(
    site => game.river[site]?.owner == miller and setting(game.river, site).fall == 0
  )
}
