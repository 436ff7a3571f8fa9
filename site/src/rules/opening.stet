// The river as it is in 1830.
import random
import ./design { Design }
import ./game { Game }
import ./millers { Amounts, Miller }
import ./river { Mill, River }
import ./valley { Site, natural_fall, site_count }

// Where the player's first mill stands.
pub table Start | site: Site | title: Str       | character: Str {
  hills         | 2          | "In the hills"   | "plenty of fall, and little water"
  middle        | 5          | "Mid-valley"     | "six feet of fall, and neighbors on both sides"
  meadows       | 8          | "In the meadows" | "a broad flow, after everyone else has had it"
}

const settled_sites: [Site; 7] = [0, 2, 3, 5, 6, 8, 9]

pub fn little_mill(site: Site) -> Design {
  Design { dam: natural_fall(site), wheel: :undershot, works: :gristmill }
}

// Seven little mills, so two of the rivals start with a second one, and less cash.
pub fn new_game(seed: u32, start: Start) -> Game {
  var rng = random.new(seed), rivals = millers.rivals()
  rng.shuffle(edit rivals)
  var river: River = List.filled(site_count, none)
  for index, site in settled_sites.filter(it => it != start.site) {
    river[site] = Mill { owner: rivals[index % rivals.size], design: little_mill(site) }
  }

  river[start.site] = Mill { owner: :you, design: little_mill(start.site) }
  cash: Amounts = Miller.all.map(miller => if river.count(mill => mill?.owner == miller) > 1 {
    400
  } else {
    1500
  })

  Game(seed, river, cash)
}

test "every miller starts with a mill that earns something" (
  seed: u32,
  start: Start,
  miller: Miller,
) {
  expect new_game(seed, start).prospects(miller) > 0
}
