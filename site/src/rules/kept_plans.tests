import ./helpers { crowded_game, giant }
import ./valley { all_sites, site_count }

test "a mark lasts just until its site is empty, even if a rival builds there again at once" {
  var rebuilt = 0
  for seed in 1..=40 {
    before = Campaign(crowded_game(u32(seed), cash: 10_000), :ruthless)
    marks = all_sites.filter(site => before.game.river[site] is not none)
    var plans = KeptPlans().for_game(before.game), after = copy before
    plans.keep(PlayerPlan { site: site_count - 1, design: giant(24), marks })
    after.end_year()
    plans.follow(before, after)
    gone = after.entries.filter(it => it.text.ends_with("pulled down the mill.")).map(it => it.site)
    expect plans.at(site_count - 1)?.marks == marks.filter(site => not gone.has(site))
    rebuilt += gone.count(site => marks.has(site) and after.game.river[site] is not none)
  }

  expect rebuilt > 0
}
