import ./helpers { below_thayer, flour_mill, game_with, gristmill, thayers_giant }

test "a plan gains just what it says" {
  var idle = game_with([(5, :crane)], cash: 2000)
  plan = best_plan(idle, :crane) else panic("no plan")
  var busy = rehearse(idle, :crane, plan.moves) else panic("refused")
  for _ in 0..20 {
    idle.end_year()
    busy.end_year()
  }

  expect busy.fortune(:crane) - idle.fortune(:crane) == plan.gain > 0
}

test "a miller with no money can still shut the sluice at night" {
  plan = best_plan(game_with([(5, :crane)], cash: 0), :crane) else panic("no plan")
  expect plan.moves == [:build(5, Design { ..gristmill(5), ponds_at_night: true }, [0, 0, 0, 0, 0])]
}

test "a rival only plans to flood your mill when it may ask you" {
  game = game_with(all_sites.map(site => (site, if site == 8 { Miller.crane } else { Miller.you })))
  may_ask = each(false, true)
  plan = best_plan(game, :crane, may_ask_you: may_ask) else panic("no plan")
  expect needs_your_consent(game, plan.moves) == may_ask
}

test "a rival's offer covers what pulling down their own pond takes from you" {
  (game, offer) = each((below_thayer(6, gristmill(6)), 105), (below_thayer(7, flour_mill(7)), 682))
  cleared = rehearse(game, :thayer, [:pull_down(4)]) else panic("refused")
  expect settlement(cleared, 5, Mill { owner: :thayer, design: thayers_giant })
    == [offer, 0, 0, 0, 0]
}
