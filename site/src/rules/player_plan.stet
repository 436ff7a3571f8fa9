// The player's plan for a site: a mill that's drawn there, and the mills above it to be cleared.
import json { Json }
import ./design { Design }
import ./earnings { outputs }
import ./fall
import ./game { Game, Move }
import ./millers { Amounts }
import ./river { Mill, River, dams }
import ./valley { Site, all_sites, places, site_count }

// A mark that the dam doesn't reach is kept, and counts again if the dam is drawn higher.
pub data PlayerPlan { site: Site, design: Design, marks: List<Site> = [] }
pub PlayerPlan is Json

// Whether there's a mill at a site, and the drawn dam backs water onto it.
pub fn PlayerPlan.reaches(self, river: River, above: Site) -> Bool {
  above < @site and river[above] is not none and places[above].bed < places[@site].bed + @design.dam
}

pub fn PlayerPlan.clears(self, river: River, above: Site) -> Bool {
  @marks.has(above) and @reaches(river, above)
}

pub fn PlayerPlan.with_mark(self, above: Site, is_marked: Bool) -> PlayerPlan {
  marks = all_sites.filter(site => if site == above { is_marked } else { @marks.has(site) })
  PlayerPlan { ..self, marks }
}

// The river as the whole plan leaves it.
pub fn PlayerPlan.leaves(self, river: River) -> River {
  // The only mills that go are marked ones that the dam would back water onto.
  claim every site in 0..site_count {
    site == @site
      or result[site] == river[site]
      or (result[site] is none and @marks.has(site) and fall.backwater(dams(result), site) > 0)
  }

  List.filled_by(site_count, site => if site == @site {
    Mill { owner: :you, design: @design }
  } else if @clears(river, site) {
    none
  } else {
    river[site]
  })
}

pub fn PlayerPlan.buys(self, river: River, site: Site) -> Bool {
  (site == @site or @clears(river, site)) and river[site] is some(mill) and mill.owner != :you
}

spec fn left_to_earn(game: Game, site: Site) -> Int {
  made = outputs(game.river)[site] else return 0
  earnings.share_over(made, made.mill.owner, game.years_left())
}

// The rivals' mills that it needs, beginning with the one that has least left to earn.
fn PlayerPlan.purchases(self, game: Game) -> List<Site> {
  claim every site in 0..site_count { result.has(site) == @buys(game.river, site) }
  claim every later in 0..result.size {
    every earlier in 0..later { result[earlier] != result[later] }
  }

  claim every next in 1..result.size {
    (first, second) = (left_to_earn(game, result[next - 1]), left_to_earn(game, result[next]))
    first < second or (first == second and result[next - 1] < result[next])
  }

  made = outputs(game.river)
  needed = all_sites.filter(site => @buys(game.river, site))
  needed.sorted_by(site => (made[site]?.earnings_over(game.years_left()) else 0, site))
}

// The steps that come before the building.
pub fn PlayerPlan.clearing(self, game: Game) -> List<Move> {
  claim every step in result { step is not :build(_, _, _) }
  claim every site in 0..site_count {
    result.has(:buy_out(site)) == @buys(game.river, site)
      and result.has(:pull_down(site)) == @clears(game.river, site)
  }

  // No step is repeated, and nothing is bought once the pulling down has begun.
  claim every later in 0..result.size {
    every earlier in 0..later {
      result[earlier] != result[later]
        and (result[later] is :pull_down(_) or result[earlier] is :buy_out(_))
    }
  }

  claim every next in 1..result.size {
    match (result[next - 1], result[next]) {
      (:buy_out(first), :buy_out(second)) => left_to_earn(game, first) < left_to_earn(game, second)
        or (left_to_earn(game, first) == left_to_earn(game, second) and first < second)
      (:pull_down(first), :pull_down(second)) => first < second
      else => true
    }
  }

  cleared = all_sites.filter(site => @clears(game.river, site))
  @purchases(game).map(site => Move.buy_out(site)) + cleared.map(site => Move.pull_down(site))
}

pub fn PlayerPlan.builds(self, river: River) -> Bool { river[@site]?.design != @design }

pub fn PlayerPlan.steps(self, game: Game, payments: Amounts) -> List<Move> {
  var steps = @clearing(game)
  if @builds(game.river) { steps.push(:build(@site, @design, payments)) }
  steps
}
