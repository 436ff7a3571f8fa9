import ./helpers {
  below_thayer, crowded_game, first_game, flour_mill, game_with, gristmill, thayers_giant,
}
import ./proposal { Proposal }
import ./valley { natural_fall }

test "a plan gains just what it says" {
  var idle = game_with([(5, :crane)], cash: 2000)
  plan = best_plan(idle, :crane) else panic("no plan")
  var busy = rehearse(idle, :crane, plan.moves) else panic("refused")
  for _ in 0..20 {
    idle.end_year()
    busy.end_year()
  }

  expect busy.fortune(:crane) - idle.fortune(:crane) == plan.gain > 0
}

test "a miller with no money can still shut the sluice at night" {
  plan = best_plan(game_with([(5, :crane)], cash: 0), :crane) else panic("no plan")
  expect plan.moves == [:build(5, Design { ..gristmill(5), ponds_at_night: true }, [0, 0, 0, 0, 0])]
}

test "a rival only plans to flood your mill when it may ask you" {
  game = game_with(all_sites.map(site => (site, if site == 8 { Miller.crane } else { Miller.you })))
  may_ask = each(false, true)
  plan = best_plan(game, :crane, may_ask_you: may_ask) else panic("no plan")
  expect needs_your_consent(game, plan.moves) == may_ask
}

test "a rival's offer covers what pulling down their own pond takes from you" {
  (game, offer) = each((below_thayer(6, gristmill(6)), 105), (below_thayer(7, flour_mill(7)), 682))
  cleared = rehearse(game, :thayer, [:pull_down(4)]) else panic("refused")
  expect settlement(game, cleared, 5, Mill { owner: :thayer, design: thayers_giant })
    == [offer, 0, 0, 0, 0]
}

test "a rival who would stop a tall pond must write to you, and pay the others" {
  game = first_game(1839)
  standing = game.river[1] else panic("no mill")
  expect standing.owner == :thayer and standing.design.dam == 16 and standing.design.ponds_at_night
  opened = Design { ..standing.design, ponds_at_night: false }
  payments = settlement(game, game, 1, Mill { ..standing, design: opened })
  moves = [Move.build(1, opened, payments)]
  expect needs_your_consent(game, moves) and payments[Int(Miller.lyman)] >= 820
  proposal = Proposal.of(game, :thayer, moves) else panic("withdrawn")
  expect (proposal.loss, proposal.payment) == (73, 91)
}

fn earnings_at(game: Game, site: Site) -> Int {
  earnings.outputs(game.river)[site]?.earnings_over(game.years_left()) else 0
}

test "any plan whose dam needs consent offers you its whole loss, and a quarter more" (seed: u32) {
  game = crowded_game(seed)
  for site, standing in game.river {
    mill = standing else continue
    if mill.owner == :you { continue }
    for moves in builds(game, mill.owner, site, []) + mergers(game, mill.owner, site) {
      some(:build(_, design, _)) = moves.last() else panic("a plan ends with a build")
      is_a_tall_pond =
        (design.ponds_at_night or mill.design.ponds_at_night) and design.dam > natural_fall(site)
      after = rehearse(game, mill.owner, moves) else panic("refused")
      var loss = 0, price = 0
      for yours in all_sites.filter(it => game.river[it]?.owner == :you) {
        if after.river[yours] is none {
          price += game.valuation(yours).price
        } else {
          loss += max(0, earnings_at(game, yours) - earnings_at(after, yours))
        }
      }

      offer = after.purse(:you) - game.purse(:you)
      takes_fall = all_sites.any(
        it => game.river[it]?.owner == :you
          and setting(after.river, it).fall < setting(game.river, it).fall
      )
      expect needs_your_consent(game, moves) == (offer > 0 or takes_fall)
      if offer > 0 or takes_fall { expect Proposal.of(game, mill.owner, moves) is not none }
      if design.dam > mill.design.dam or is_a_tall_pond {
        expect offer >= price + loss + loss / 4
      } else {
        expect offer == price
      }
    }
  }
}
