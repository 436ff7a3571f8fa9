// How a rival decides what to do next. Game.play still judges each move of the plan that they
// choose.
import ./almanac
import ./design { Design, Wheel, Works }
import ./earnings
import ./fall { crest, tailwater }
import ./game { Game, Move }
import ./millers { Amounts, Miller }
import ./pond
import ./rehearsal { outcome, rehearse }
import ./river { Mill, River, Season, dam_height, dams, flow, setting, with_mill }
import ./valley { DamHeight, Site, all_sites, dam_limit, places, site_count }

// `gain` is what the moves would add to their maker's final fortune.
pub data RivalPlan { moves: List<Move>, gain: Int }

// A plan ends with a build. If that needs consent, it pays the player what the whole plan takes
// from the mills that they'd keep, and a quarter more.
spec fn covers_your_loss(game: Game, miller: Miller, moves: [Move]) -> Bool {
  some(:build(site, design, payments)) = moves.last() else return false
  cleared = outcome(game, miller, moves[..moves.size - 1]) else return false
  altered = with_mill(cleared.river, site, Mill { owner: miller, design })
  if miller != :you
      and game.needs_consent(site, design)
      and game.loss_to(:you, altered) returns loss {
    payments[Int(Miller.you)] >= loss + loss / 4
  }
}

// The most profitable plan that a miller can afford now. Unless `may_ask_you`, it leaves out those
// that need the player's consent.
pub fn best_plan(game: Game, miller: Miller, may_ask_you: Bool = false) -> RivalPlan? {
  claim if result is some(plan) { outcome(game, miller, plan.moves) is not none }
  claim if result is some(plan) { may_ask_you or not needs_your_consent(game, plan.moves) }
  claim if result is some(plan) { covers_your_loss(game, miller, plan.moves) }

  var candidates = List<List<Move>>()
  for site in 0..site_count {
    invariant every moves in candidates { covers_your_loss(game, miller, moves) }

    owner = game.river[site]?.owner
    if owner is none or owner == miller { candidates.append(builds(game, miller, site, [])) }
    if owner == miller { candidates.append(mergers(game, miller, site)) }
  }

  if not may_ask_you {
    candidates.retain(moves => not needs_your_consent(game, moves))
  }

  candidates.filter_map(moves => appraise(game, miller, moves)).max_by(plan => plan.gain)
}

pub fn needs_your_consent(game: Game, moves: [Move]) -> Bool {
  moves.any(move => match move {
    :build(site, design, payments) =>
      payments[Int(Miller.you)] > 0 or takes_your_fall(game.river, site, design.dam)
    :buy_out(site) => game.river[site]?.owner == :you
    :pull_down(_) => false
  })
}

// A mill that's idle, or has power to spare, can lose fall without losing a dollar.
pub fn takes_your_fall(river: River, site: Site, dam: DamHeight) -> Bool {
  heights = dams(river)
  all_sites.any(yours => {
    yours < site
      and river[yours]?.owner == :you
      and tailwater(heights, yours) < min(crest(heights, yours), places[site].bed + dam)
  })
}

// A plan has to gain a fair part of what it costs, or the money is better saved for a larger one.
fn appraise(game: Game, miller: Miller, moves: [Move]) -> RivalPlan? {
  claim if result is some(plan) {
    plan.moves == moves and outcome(game, miller, moves) is not none
  }

  after = try rehearse(game, miller, moves)
  gain = after.outlook(miller) - game.outlook(miller)
  outlay = game.purse(miller) - after.purse(miller)
  if gain <= max(0, outlay / 5) { return none }
  RivalPlan { moves, gain }
}

// Plans that clear away the next mill upstream, and take its fall.
fn mergers(game: Game, miller: Miller, site: Site) -> List<List<Move>> {
  claim every moves in result { covers_your_loss(game, miller, moves) }

  above = game.river[..site].find_last_where(mill => mill is not none) else return []
  var clearing: List<Move> = [:pull_down(above)]
  if game.river[above]?.owner != miller { clearing.insert(0, :buy_out(above)) }
  builds(game, miller, site, clearing)
}

// For each likely dam, with and without ponding, the moves that clear the way and then the best
// mill to build.
fn builds(game: Game, owner: Miller, site: Site, clearing: List<Move>) -> List<List<Move>> {
  proved require every move in clearing { move.site() != site }
  claim every moves in result { covers_your_loss(game, owner, moves) }

  cleared = rehearse(game, owner, clearing) else return []
  var plans = List<List<Move>>()
  for dam in likely_heights(cleared, site) {
    invariant every moves in plans { covers_your_loss(game, owner, moves) }

    for ponds_at_night in [false, true] {
      bare = Mill {
        owner,
        design: Design { dam, wheel: :undershot, works: :gristmill, ponds_at_night },
      }

      budget = cleared.purse(owner) - settlement(game, cleared, site, bare).sum()
      design = best_design(cleared, site, bare, budget) else continue
      payments = settlement(game, cleared, site, Mill { owner, design })
      plans.push(clearing + [Move.build(site, design, payments)])
    }
  }

  plans
}

// The present height, the greatest, and each that brings the pond just to the foot of another site.
fn likely_heights(game: Game, site: Site) -> List<DamHeight> {
  present = dam_height(game.river[site])
  var heights = List<DamHeight>()
  for height in max(1, present)..=dam_limit(site) {
    meets_a_site = places.any(place => place.bed == places[site].bed + height)
    if meets_a_site or height == present or height == dam_limit(site) { heights.push(height) }
  }

  heights
}

// What to pay for a mill that's built once `game` has been `cleared` for it. The player answers for
// the plan as a whole, so they're paid for all that it takes, if that's more than the build does.
fn settlement(game: Game, cleared: Game, site: Site, mill: Mill) -> Amounts {
  claim if mill.owner != :you
      and cleared.needs_consent(site, mill.design)
      and cleared.almanac == game.almanac
      and cleared.turn == game.turn
      and game.loss_to(:you, with_mill(cleared.river, site, mill)) returns loss {
    result[Int(Miller.you)] >= loss + loss / 4
  }

  var losses = cleared.damages(site, mill)
  if mill.owner != :you
      and cleared.river != game.river
      and cleared.needs_consent(site, mill.design) {
    whole_loss = game.loss_to(:you, with_mill(cleared.river, site, mill))
    losses[Int(Miller.you)] = max(losses[Int(Miller.you)], whole_loss)
  }

  Miller.all.map(neighbor => game.settling_price(mill.owner, neighbor, losses[Int(neighbor)]))
}

// The most profitable machinery to put behind `mill`'s dam.
fn best_design(game: Game, site: Site, mill: Mill, budget: Int) -> Design? {
  choices = refits(mill.design, game.date()).filter(it => game.cost_of(site, it) <= budget)
  if choices.is_empty() { return none }
  river = with_mill(game.river, site, mill)
  seat = setting(river, site)
  streams: List<pond.Stream> =
    Season.all.map(season => flow(river, season)[site].map(passage => passage.arriving))
  choices.max_by(design => {
    thirst = design.thirst(seat)
    made = earnings.output(
      Mill { ..mill, design },
      seat,
      season => pond.run_day(streams[Int(season)], thirst),
    )
    made.earnings_over(game.years_left()) + design.worth(site) - game.cost_of(site, design)
  })
}

fn refits(design: Design, date: Int) -> List<Design> {
  var all = List<Design>()
  for wheel in Wheel.all.filter(it => almanac.is_invented(it, date)) {
    for works in Works.all { all.push(Design { ..design, wheel, works }) }
  }

  all
}

// Whether a miller has a mill here that's been drowned, and is only in the way.
pub fn is_drowned(game: Game, miller: Miller, site: Site) -> Bool {
  game.river[site]?.owner == miller and setting(game.river, site).fall == 0
}
