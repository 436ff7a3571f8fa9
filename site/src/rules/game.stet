// The state of a game. It changes only when a miller makes a move, or a year ends. The rules for
// moves and money are in its parts, in game/.
import json { Json }
import ./almanac { Almanac, Year, first_year, year_count }
import ./design { Design, building_cost }
import ./earnings { Outputs, income, income_over, loss_over, outputs, share_over }
import ./millers { Amounts, Dollars, Miller, miller_count }
import ./river { Mill, River, is_ponding, setting, with_mill, with_sluice }
import ./valley { Site, all_sites, dam_limit, natural_fall, site_count }

part game/moves, game/prices, game/damages, game/friends, game/sluices

pub type Turn = Int where 0 <= it <= year_count

type Switches = List<Bool> where it.size == site_count

const no_switches: Switches = List.filled(site_count, false)

pub type Game {
  pub readonly seed: u32,
  pub readonly almanac: Almanac,
  pub readonly turn: Turn = 0,
  pub readonly river: River,
  pub readonly cash: Amounts,
  // Whether the player has switched each site's sluice for free this year, and not switched it
  // back.
  switched: Switches = no_switches,
  // The rivals whose last letter the player agreed to.
  pub readonly friends: List<Miller> = [],
}
  claim not @friends.has(:you)
  claim every site in 0..site_count {
    if @switched[site] {
      @river[site] is some(mill) and mill.owner == :you and mill.design.dam <= natural_fall(site)
    }
  }

pub Game is Json

pub fn Game.new(seed: u32, river: River, cash: Amounts) -> Game {
  Game { seed, almanac: almanac.draw(seed), river, cash }
}

pub fn Game.date(self) -> Int { first_year + @turn }

pub fn Game.is_over(self) -> Bool { @turn == year_count }

// Once the game is over, this is its last year.
pub fn Game.year(self) -> Year { @almanac[min(@turn, year_count - 1)] }

pub fn Game.years_left(self) -> [Year] { @almanac[@turn..] }

pub fn Game.purse(self, miller: Miller) -> Dollars { @cash[Int(miller)] }

// What a miller will earn from now to the end of the game, if nothing on the river changes.
pub fn Game.prospects(self, miller: Miller) -> Int {
  income_over(outputs(@river), miller, @years_left())
}

// What a site adds to a miller's fortune.
pub spec fn stake(standing: Mill?, site: Site, miller: Miller) -> Int {
  if standing is some(mill) and mill.owner == miller { mill.design.worth(site) } else { 0 }
}

// The largest fortune at the end wins.
pub fn Game.fortune(self, miller: Miller) -> Int {
  claim result == @purse(miller) + all_sites.sum(site => stake(@river[site], site, miller))

  var total: Int = @purse(miller)
  for site, standing in @river {
    if standing is some(mill) and mill.owner == miller { total += mill.design.worth(site) }
  }

  total
}

// Millers with equal fortunes share a place.
pub fn Game.rank(self, miller: Miller) -> Int {
  1 + Miller.all.count(other => @fortune(other) > @fortune(miller))
}

// The fortune that a miller will end with, if nothing on the river changes.
pub fn Game.outlook(self, miller: Miller) -> Int { @fortune(miller) + @prospects(miller) }

pub fn Game.end_year(edit self) {
  // The earnings that neighbors are paid for are the ones that they would really have had.
  claim every miller: Miller {
    @purse(miller) + @prospects(miller) == old @purse(miller) + old @prospects(miller)
  }

  claim @river == old @river and @turn == min(old @turn + 1, year_count)
  claim @friends == old @friends
  claim old @is_over() or @unswitched() == self

  if @is_over() { return }
  made = outputs(@river)
  @receive(Miller.all.map(miller => income(made, miller, @year())))
  @turn += 1
  @switched = no_switches
}

fn Game.receive(edit self, amounts: Amounts) {
  claim @cash.sum() == old @cash.sum() + amounts.sum()
  claim every miller: Miller { @purse(miller) == old @purse(miller) + amounts[Int(miller)] }

  @cash = List.filled_by(miller_count, index => @cash[index] + amounts[index])
}

// The game as it would be if a move had settled what stands at a site, and no money had changed
// hands. It lets a plan be priced before the player can pay for it.
pub fn Game.supposing(take self, site: Site, standing: Mill?) -> Game {
  claim result.seed == old @seed and result.almanac == old @almanac and result.turn == old @turn
  claim result.cash == old @cash and result.river == with_mill(old @river, site, standing)
  claim result.friends == old @friends
  claim every other in 0..site_count {
    result.would_pond(other)
      == (if other == site { is_ponding(standing) } else { (old self).would_pond(other) })
  }

  @river[site] = standing
  @switched[site] = false
  self
}

// Whether two games differ in nothing but their purses.
pub spec fn Game.is_like(self, other: Game) -> Bool { Game { ..self, cash: other.cash } == other }

pub proof fn river_and_sluices_make_games_alike(game: Game, other: Game) {
  require game.seed == other.seed, game.almanac == other.almanac, game.turn == other.turn
  require game.friends == other.friends
  require every site in 0..site_count {
    game.river[site] == other.river[site] and game.would_pond(site) == other.would_pond(site)
  }

  claim game.is_like(other)
}

// No price depends on anyone's cash.
pub proof fn like_games_have_like_prices(game: Game, other: Game, site: Site, mill: Mill) {
  require game.is_like(other)
  claim game.price_to(:you, site) == other.price_to(:you, site)
  claim game.damages(site, mill) == other.damages(site, mill)
}
