import random
import ../helpers { crowded_game, fair_game, likely_design }

const plenty = 10_000_000

// The same year on `river`, with nothing done in it yet.
fn afresh(game: Game, river: River) -> Game {
  mills = all_sites.filter_map(site => river[site].map(mill => (site, mill.owner, mill.design)))
  fair_game(mills, date: game.date(), cash: plenty)
}

fn paid_for(take game: Game, buyer: Miller, site: Site) -> Int {
  purse = game.purse(buyer)
  game.play(buyer, :buy_out(site))
  purse - game.purse(buyer)
}

// Makes a move of yours at any site, and the same on `unswitched`, apart from any free switch.
fn move_on_both(edit game: Game, edit unswitched: River, edit rng: random.Rng) {
  site: Site = rng.below(site_count)
  standing = copy game.river[site]
  if standing is some(mill) and mill.owner != :you {
    game.play(:you, :buy_out(site))
    unswitched[site] = Mill { ..mill, owner: :you }
  } else if standing is not none and rng.below(6) == 0 {
    game.play(:you, :pull_down(site))
    unswitched[site] = none
  } else {
    design = if standing is some(mill) and rng.below(2) == 0 {
      Design { ..mill.design, ponds_at_night: not mill.design.ponds_at_night }
    } else {
      likely_design(site, edit rng)
    }

    ponded = unswitched[site]?.design.ponds_at_night else false
    ponds_at_night = if game.needs_consent(site, design) { design.ponds_at_night } else { ponded }
    asks = game.asks(game.damages(site, Mill { owner: :you, design }))
    game.play(:you, :build(site, design, asks))
    unswitched[site] = Mill { owner: :you, design: Design { ..design, ponds_at_night } }
  }
}

test "you pay the more of what's due now and what would be with no free switch, and rivals don't" (
  seed: u32,
) {
  var game = crowded_game(seed, cash: plenty), rng = random.new(Int(seed) + 1)
  var unswitched: River = copy game.river
  for _ in 0..1 + rng.below(16) {
    if rng.below(12) == 0 and game.date() < 1849 {
      game.end_year()
      unswitched = copy game.river
    }

    move_on_both(edit game, edit unswitched, edit rng)
  }

  (as_it_stands, without_switches) = (afresh(game, game.river), afresh(game, unswitched))
  for miller in [Miller.you, :crane] {
    reckonings = [as_it_stands, if miller == :you { without_switches } else { as_it_stands }]
    for site in all_sites {
      if game.river[site] is some(mill) and mill.owner != miller {
        expect paid_for(game, miller, site)
          == reckonings.map(it => paid_for(it, miller, site)).max()
        continue
      }

      drawn = Mill { owner: miller, design: likely_design(site, edit rng) }
      losses = reckonings.map(it => it.damages(site, drawn))
      expect game.damages(site, drawn)
        == Miller.all.map(it => max(losses[0][Int(it)], losses[1][Int(it)]))
    }
  }
}
