// The plans that the player is keeping, one to a site. They're saved apart from the game, since
// drawing isn't a move.
import json { Json }
import ./campaign { Campaign }
import ./game { Game }
import ./player_plan { PlayerPlan }
import ./valley { Site }

pub type KeptPlans {
  // The game that they're kept for, and how far it had got.
  seed: u32 = 0,
  turn: Int = 0,
  kept: List<PlayerPlan> = [],
}

pub KeptPlans is Json

pub fn KeptPlans.new() -> KeptPlans { KeptPlans {} }

// A game has none of another's plans, such as those that are left from a save that can't be read.
pub fn KeptPlans.for_game(take self, game: Game) -> KeptPlans {
  is_its_own = @seed == game.seed and @turn <= game.turn
  KeptPlans { seed: game.seed, turn: game.turn, kept: if is_its_own { @kept } else { [] } }
}

pub fn KeptPlans.at(self, site: Site) -> PlayerPlan? {
  @kept.first_where(plan => plan.site == site)
}

pub fn KeptPlans.discard(edit self, site: Site) { @kept.retain(plan => plan.site != site) }

pub fn KeptPlans.keep(edit self, plan: PlayerPlan) {
  @discard(plan.site)
  @kept.push(plan)
}

// Carries the plans over a change to the game. A mark lapses once its site is empty, even if a
// rival has built there again since.
pub fn KeptPlans.follow(edit self, before: Campaign, after: Campaign) {
  self = @for_game(before.game)
  @turn = after.game.turn

  // Undo shortens the chronicle.
  news = after.entries[min(before.entries.size, after.entries.size)..]
  for edit plan in @kept {
    plan.marks.retain(site => {
      after.game.river[site] is not none and not news.any(it => it.site == site and it.empties_site)
    })
  }
}
