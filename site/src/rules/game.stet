// The state of a game. It changes only when a miller makes a move, or a year ends.
import json { Json }
import ./almanac { Almanac, Year, first_year, year_count }
import ./design { Design, building_cost }
import ./earnings { Outputs, income, income_over, loss_over, outputs, share_over }
import ./millers { Amounts, Dollars, Miller, miller_count }
import ./river { Mill, River, is_ponding, setting, with_mill, with_sluice }
import ./valley { Site, all_sites, dam_limit, natural_fall, site_count }

// A miller sells a lesser mill for this many years of its earnings, on top of what it's worth.
pub const years_purchase = 6

pub type Turn = Int where 0 <= it <= year_count

type Switches = List<Bool> where it.size == site_count

const no_switches: Switches = List.filled(site_count, false)

pub type Game {
  pub readonly seed: u32,
  pub readonly almanac: Almanac,
  pub readonly turn: Turn = 0,
  pub readonly river: River,
  pub readonly cash: Amounts,
  // Whether the player has switched each site's sluice for free this year, and not switched it
  // back.
  switched: Switches = no_switches,
  // The rivals whose last letter the player agreed to.
  pub readonly friends: List<Miller> = [],
}
  claim not @friends.has(:you)
  claim every site in 0..site_count {
    if @switched[site] {
      @river[site] is some(mill) and mill.owner == :you and mill.design.dam <= natural_fall(site)
    }
  }

pub Game is Json

pub type Move = build(Site, Design, payments: Amounts) | buy_out(Site) | pull_down(Site)
pub Move is Json

pub fn Move.site(self) -> Site {
  match self {
    :build(site, _, _) | :buy_out(site) | :pull_down(site) => site
  }
}

pub type Refusal =
  | game_over
  | wrong_owner
  | above_the_limit
  | not_invented
  | too_poor
  | declined(Miller)

pub fn Game.new(seed: u32, river: River, cash: Amounts) -> Game {
  Game { seed, almanac: almanac.draw(seed), river, cash }
}

pub fn Game.date(self) -> Int { first_year + @turn }

pub fn Game.is_over(self) -> Bool { @turn == year_count }

// Once the game is over, this is its last year.
pub fn Game.year(self) -> Year { @almanac[min(@turn, year_count - 1)] }

pub fn Game.years_left(self) -> [Year] { @almanac[@turn..] }

pub fn Game.purse(self, miller: Miller) -> Dollars { @cash[Int(miller)] }

pub fn Game.is_friend(self, miller: Miller) -> Bool { @friends.has(miller) }

pub fn Game.with_friend(take self, rival: Miller, is_friend: Bool) -> Game {
  require rival != :you
  claim identical(result, Game { ..old self, friends: result.friends })
  claim every miller: Miller {
    result.is_friend(miller) == (if miller == rival { is_friend } else { old @is_friend(miller) })
  }

  @friends = Miller.all.filter(it => if it == rival { is_friend } else { @is_friend(it) })
  self
}

// What a payer has to give in place of `figure`. The player's friend takes a fifth off it, but
// won't go below `least`.
fn Game.after_favor(
  self,
  payer: Miller,
  payee: Miller,
  figure: Dollars,
  least: Dollars,
) -> Dollars {
  proved require least <= figure

  if payer == :you and @is_friend(payee) { max(least, figure - figure / 5) } else { figure }
}

// What a miller will earn from now to the end of the game, if nothing on the river changes.
pub fn Game.prospects(self, miller: Miller) -> Int {
  income_over(outputs(@river), miller, @years_left())
}

// What a site adds to a miller's fortune.
pub spec fn stake(standing: Mill?, site: Site, miller: Miller) -> Int {
  if standing is some(mill) and mill.owner == miller { mill.design.worth(site) } else { 0 }
}

// The largest fortune at the end wins.
pub fn Game.fortune(self, miller: Miller) -> Int {
  claim result == @purse(miller) + all_sites.sum(site => stake(@river[site], site, miller))

  var total: Int = @purse(miller)
  for site, standing in @river {
    if standing is some(mill) and mill.owner == miller { total += mill.design.worth(site) }
  }

  total
}

// Millers with equal fortunes share a place.
pub fn Game.rank(self, miller: Miller) -> Int {
  1 + Miller.all.count(other => @fortune(other) > @fortune(miller))
}

// The fortune that a miller will end with, if nothing on the river changes.
pub fn Game.outlook(self, miller: Miller) -> Int { @fortune(miller) + @prospects(miller) }

// All that's left to earn at the mills that are a miller's now, and aren't on `altered`.
pub spec fn Game.forgone(self, miller: Miller, altered: River) -> Int {
  made = outputs(@river)
  all_sites.sum(site => earnings.given_up(made[site], altered[site], miller, @years_left()))
}

// What a miller's losing mills would lose by the end, of those that are still theirs on `altered`.
pub fn Game.loss_to(self, miller: Miller, altered: River) -> Dollars {
  claim if every site in 0..site_count {
    @river[site]?.owner != miller or altered[site]?.owner == miller
  } {
    result + income_over(outputs(altered), miller, @years_left()) >= @prospects(miller)
  }

  claim result + @forgone(miller, altered) + income_over(outputs(altered), miller, @years_left())
    >= @prospects(miller)

  (before, after) = (outputs(@river), outputs(altered))
  prove every site in 0..site_count { after[site]?.mill == altered[site] }
  prove @forgone(miller, altered) == all_sites.sum(
    site => earnings.given_up(before[site], after[site]?.mill, miller, @years_left())
  )
  loss_over(before, after, miller, @years_left())
}

pub fn Game.switched_sites(self) -> List<Site> { all_sites.filter(site => @switched[site]) }

// Whether a site would be ponding, but for the player's free switches this year.
fn Game.would_pond(self, site: Site) -> Bool { is_ponding(@river[site]) != @switched[site] }

// The game with every sluice that the player has switched for free this year put back. They pay the
// larger of what's due here and there, so that they can't starve a neighbor just while paying them.
pub fn Game.unswitched(self) -> Game {
  claim result.seed == @seed and result.almanac == @almanac and result.turn == @turn
  claim result.cash == @cash and result.switched == no_switches and result.friends == @friends
  claim every site in 0..site_count {
    match @river[site] {
      some(mill) => result.river[site] == with_sluice(mill, @would_pond(site))
      none => result.river[site] is none
    }
  }

  river: River = List.filled_by(site_count, site => {
    @river[site].map(mill => with_sluice(mill, @would_pond(site)))
  })

  Game { ..self, river, switched: no_switches }
}

// The game as it would be if a move had settled what stands at a site, and no money had changed
// hands. It lets a plan be priced before the player can pay for it.
pub fn Game.supposing(take self, site: Site, standing: Mill?) -> Game {
  claim result.seed == old @seed and result.almanac == old @almanac and result.turn == old @turn
  claim result.cash == old @cash and result.river == with_mill(old @river, site, standing)
  claim result.friends == old @friends
  claim every other in 0..site_count {
    result.would_pond(other)
      == (if other == site { is_ponding(standing) } else { (old self).would_pond(other) })
  }

  @river[site] = standing
  @switched[site] = false
  self
}

// Whether two games differ in nothing but their purses.
pub spec fn Game.is_like(self, other: Game) -> Bool { Game { ..self, cash: other.cash } == other }

pub proof fn river_and_sluices_make_games_alike(game: Game, other: Game) {
  require game.seed == other.seed, game.almanac == other.almanac, game.turn == other.turn
  require game.friends == other.friends
  require every site in 0..site_count {
    game.river[site] == other.river[site] and game.would_pond(site) == other.would_pond(site)
  }

  claim game.is_like(other)
}

// No price depends on anyone's cash.
pub proof fn like_games_have_like_prices(game: Game, other: Game, site: Site, mill: Mill) {
  require game.is_like(other)
  claim game.price_to(:you, site) == other.price_to(:you, site)
  claim game.damages(site, mill) == other.damages(site, mill)
}

// A new dam may take its site's natural fall for free. Starting, keeping or stopping a pond behind
// a taller dam counts even if it isn't being raised. Otherwise a miller could build it with the
// sluice whichever way costs the neighbors less, and then switch it.
pub fn Game.needs_consent(self, site: Site, design: Design) -> Bool {
  spec is_tall = design.dam > natural_fall(site)
  claim result == match @river[site] {
    some(standing) => design.dam > standing.design.dam
      or (is_tall and (design.ponds_at_night or standing.design.ponds_at_night))
    none => is_tall
  }

  design.dam > (@river[site]?.design.dam else natural_fall(site))
    or (design.dam > natural_fall(site) and (design.ponds_at_night or is_ponding(@river[site])))
}

// The earnings that a mill would take from each neighbor, upstream or down, over the rest of the
// game, on the river as it stands.
pub fn Game.losses(self, site: Site, mill: Mill) -> Amounts {
  claim every neighbor: Miller {
    lost = @loss_to(neighbor, with_mill(@river, site, mill))
    result[Int(neighbor)] == (if neighbor == mill.owner { 0 } else { lost })
  }

  claim every loss in result { loss <= earnings.most_loss }

  before = outputs(@river)
  after = outputs(with_mill(@river, site, mill))
  Miller.all.map(neighbor => {
    if neighbor == mill.owner { 0 } else { loss_over(before, after, neighbor, @years_left()) }
  })
}

// A neighbor's loss from a mill, which is reckoned twice if the player builds it.
spec fn Game.reckoned_loss(self, neighbor: Miller, site: Site, mill: Mill) -> Int {
  as_it_stands = @loss_to(neighbor, with_mill(@river, site, mill))
  if mill.owner != :you { return as_it_stands }
  max(as_it_stands, @unswitched().loss_to(neighbor, with_mill(@unswitched().river, site, mill)))
}

// The loss that each neighbor has to be paid for. Work that needs no consent has no damages.
pub fn Game.damages(self, site: Site, mill: Mill) -> Amounts {
  claim every neighbor: Miller {
    is_owed = neighbor != mill.owner and @needs_consent(site, mill.design)
    result[Int(neighbor)] == (if is_owed { @reckoned_loss(neighbor, site, mill) } else { 0 })
  }

  // That's never less than they'd lose on balance.
  spec altered = outputs(with_mill(@river, site, mill))
  claim every neighbor: Miller {
    if @needs_consent(site, mill.design)
        and neighbor != mill.owner
        and @river[site]?.owner != neighbor {
      result[Int(neighbor)] + income_over(altered, neighbor, @years_left()) >= @prospects(neighbor)
    }
  }

  // Behind a tall dam that ponds or did, every loss is owed, however little else the work changes.
  claim if (is_ponding(mill) or is_ponding(@river[site])) and mill.design.dam > natural_fall(site) {
    every neighbor: Miller {
      neighbor == mill.owner or result[Int(neighbor)] == @reckoned_loss(neighbor, site, mill)
    }
  }

  // Within the natural fall, nobody is owed for anything but the raising of a standing dam.
  spec is_raised = @river[site] is some(standing) and standing.design.dam < mill.design.dam
  claim if mill.design.dam <= natural_fall(site) and not is_raised {
    every loss in result { loss == 0 }
  }

  // No price that's put on a loss can overflow.
  claim every loss in result { loss <= earnings.most_loss }

  if not @needs_consent(site, mill.design) { return millers.no_payments }
  as_it_stands = @losses(site, mill)
  if mill.owner != :you { return as_it_stands }
  put_back = @unswitched().losses(site, mill)
  Miller.all.map(neighbor => max(as_it_stands[Int(neighbor)], put_back[Int(neighbor)]))
}

// What a neighbor asks for a loss, before a friend takes anything off.
pub fn full_ask(loss: Dollars) -> Dollars { loss + loss / 2 }

// What a neighbor asks of a builder for a loss. They always accept this, and may settle for less.
pub fn Game.asking_price(self, builder: Miller, neighbor: Miller, loss: Dollars) -> Dollars {
  @after_favor(builder, neighbor, full_ask(loss), loss)
}

// The least that a neighbor will accept for a loss this year, which the page keeps secret. Even a
// friend wants the whole loss.
pub fn Game.settling_price(self, builder: Miller, neighbor: Miller, loss: Dollars) -> Dollars {
  claim loss <= result <= @asking_price(builder, neighbor, loss) <= loss + loss / 2
  claim if neighbor == :you { result == loss + loss / 4 }

  mood = ((@seed +% u32(@turn * miller_count + Int(neighbor))) *% 2_654_435_761) >> 16
  margin = neighbor.least_margin + mood % (neighbor.most_margin - neighbor.least_margin + 1)
  @after_favor(builder, neighbor, loss + loss * margin / 100, loss)
}

// What each neighbor asks of the player for their loss.
pub fn Game.asks(self, losses: Amounts) -> Amounts {
  Miller.all.map(neighbor => @asking_price(:you, neighbor, losses[Int(neighbor)]))
}

spec fn Game.earns_most(self, site: Site, made: Outputs) -> Bool {
  owner = made[site]?.mill.owner else return false
  every other in made {
    share_over(other, owner, @years_left()) <= share_over(made[site], owner, @years_left())
  }
}

// A mill's price, if `made` is what each site makes.
pub spec fn Game.price_at(self, site: Site, made: Outputs) -> Int {
  mill = made[site]?.mill else return 0
  end = if @earns_most(site, made) { year_count } else { min(@turn + years_purchase, year_count) }
  mill.design.worth(site) + share_over(made[site], mill.owner, @almanac[@turn..end])
}

// Whether no other mill of the same owner has more left to earn.
pub fn Game.is_best_mill(self, site: Site) -> Bool {
  claim result == @earns_most(site, outputs(@river))

  all = outputs(@river)
  this = all[site] else return false
  not all.any(it => {
    it is some(other)
      and other.mill.owner == this.mill.owner
      and other.earnings_over(@years_left()) > this.earnings_over(@years_left())
  })
}

// A mill's price on the river as it stands. A miller only parts with their best mill for all that
// it would ever have earned.
pub fn Game.buyout_price(self, site: Site) -> Dollars {
  claim result == @price_at(site, outputs(@river))
  claim if @river[site] is some(mill) { result >= mill.design.worth(site) }
  claim never panics

  made = outputs(@river)[site] else return 0
  left = @years_left()
  years = if @is_best_mill(site) { left.size } else { min(left.size, years_purchase) }
  made.mill.design.worth(site) + made.earnings_over(left[..years])
}

// A mill's price before a friend takes anything off. It's reckoned twice for the player.
pub fn Game.full_price_to(self, buyer: Miller, site: Site) -> Dollars {
  spec now = @price_at(site, outputs(@river))
  spec put_back = @unswitched().price_at(site, outputs(@unswitched().river))
  claim result == (if buyer == :you { max(now, put_back) } else { now })
  claim if @river[site] is some(mill) { result >= mill.design.worth(site) }

  as_it_stands = @buyout_price(site)
  if buyer == :you { max(as_it_stands, @unswitched().buyout_price(site)) } else { as_it_stands }
}

// What's left of a mill's full price. Even a friend wants its worth, which pulling it down fetches.
pub fn Game.favored_price(self, buyer: Miller, site: Site, full: Dollars) -> Dollars {
  proved require if @river[site] is some(mill) { full >= mill.design.worth(site) }

  mill = @river[site] else return full
  @after_favor(buyer, mill.owner, full, mill.design.worth(site))
}

// What a buyer pays for a mill.
pub fn Game.price_to(self, buyer: Miller, site: Site) -> Dollars {
  spec figure = @full_price_to(buyer, site)
  claim if buyer == :you and @river[site] is some(mill) and @is_friend(mill.owner) {
    result == max(mill.design.worth(site), figure - figure / 5)
  } else {
    result == figure
  }

  claim if @river[site] is some(mill) { result >= mill.design.worth(site) }

  @favored_price(buyer, site, @full_price_to(buyer, site))
}

spec fn Game.is_open_to(self, site: Site, mill: Mill, compensation: Int) -> Bool {
  (@river[site] is none or @river[site]?.owner == mill.owner)
    and 1 <= mill.design.dam <= valley.lake_level - valley.places[site].bed
    and (mill.design.wheel != :turbine or @date() >= almanac.turbine_year)
    and @cost_of(site, mill.design) + compensation <= @purse(mill.owner)
}

spec fn Game.may_build(self, site: Site, mill: Mill, payments: Amounts) -> Bool {
  losses = @damages(site, mill)
  @is_open_to(site, mill, payments.sum()) and every neighbor: Miller {
    payments[Int(neighbor)] >= @settling_price(mill.owner, neighbor, losses[Int(neighbor)])
  }
}

// The changes to a site that a neighbor has to be paid for. This goes by what became of the river,
// so that it shares no mistake with `needs_consent`.
spec fn encroaches(before: River, after: River, mover: Miller, site: Site) -> Bool {
  mill = after[site] else return false
  is_raised = mill.design.dam > (before[site]?.design.dam else natural_fall(site))
  has_or_had_a_pond = mill.design.ponds_at_night or before[site]?.design.ponds_at_night == true
  is_a_tall_pond = has_or_had_a_pond and mill.design.dam > natural_fall(site)
  has_lost_fall = setting(after, site).fall < setting(before, site).fall
  is_raised
    or (is_a_tall_pond and mill.design != before[site]?.design)
    or (has_lost_fall and mill.owner != mover)
}

pub spec fn Game.allows(self, mover: Miller, move: Move) -> Bool {
  not @is_over() and match move {
    :build(site, design, payments) => @may_build(site, Mill { owner: mover, design }, payments)
    :buy_out(site) =>
      @river[site] is some(mill) and mill.owner != mover and @price_to(mover, site) <= @purse(mover)
    :pull_down(site) => @river[site]?.owner == mover
  }
}

// What a move leaves at its site.
pub spec fn Game.left_by(self, mover: Miller, move: Move) -> Mill? {
  match move {
    :build(_, design, _) => Mill { owner: mover, design }
    :buy_out(site) => Mill { owner: mover, design: (try @river[site]).design }
    :pull_down(_) => none
  }
}

// What a move takes from its maker's purse.
pub spec fn Game.charge(self, mover: Miller, move: Move) -> Int {
  match move {
    :build(site, design, payments) => @cost_of(site, design) + payments.sum()
    :buy_out(site) => @price_to(mover, site)
    :pull_down(_) => 0
  }
}

// What a move puts in a miller's purse.
pub spec fn Game.proceeds(self, mover: Miller, move: Move, miller: Miller) -> Int {
  match move {
    :build(_, _, payments) => payments[Int(miller)]
    :buy_out(site) => if @river[site]?.owner == miller { @price_to(mover, site) } else { 0 }
    :pull_down(site) => stake(@river[site], site, miller)
  }
}

// A move changes its own site and no other, and every purse by just what's due.
pub spec fn Game.leads_to(self, after: Game, mover: Miller, move: Move) -> Bool {
  after.river[move.site()] == @left_by(mover, move)
    and (every site in 0..site_count { site == move.site() or after.river[site] == @river[site] })
    and every miller: Miller {
      paid = if miller == mover { @charge(mover, move) } else { 0 }
      after.purse(miller) == @purse(miller) + @proceeds(mover, move, miller) - paid
    }
}

proof fn fortune_changes_with_one_site(before: Game, after: Game, site: Site, miller: Miller) {
  require every other in 0..site_count {
    other == site or after.river[other] == before.river[other]
  }

  claim after.fortune(miller) - before.fortune(miller)
    == after.purse(miller)
      - before.purse(miller)
      + stake(after.river[site], site, miller)
      - stake(before.river[site], site, miller)
}

proof fn no_move_makes_a_fortune(
  before: Game,
  after: Game,
  mover: Miller,
  move: Move,
  miller: Miller,
) {
  require before.allows(mover, move), before.leads_to(after, mover, move)
  require if move is :buy_out(site) { before.price_to(mover, site) returns _ }
  claim if miller == mover {
    after.fortune(miller) <= before.fortune(miller)
  } else {
    after.fortune(miller) >= before.fortune(miller)
  }

  fortune_changes_with_one_site(before, after, move.site(), miller)
  prove after.purse(miller) - before.purse(miller)
    == before.proceeds(mover, move, miller)
      - (if miller == mover { before.charge(mover, move) } else { 0 })
  if move is :build(site, design, payments) {
    prove payments[Int(miller)] <= payments.sum()
    prove before.cost_of(site, design)
      >= design.worth(site) - stake(before.river[site], site, mover)
  }

  if move is :buy_out(site) and before.river[site] is some(mill) {
    prove before.price_to(mover, site) >= mill.design.worth(site)
  }
}

pub fn Game.play(edit self, miller: Miller, move: Move) {
  claim succeeds == old @allows(miller, move)
  claim if fails { identical(self, old self) }
  claim if fails :declined(neighbor) {
    move is :build(site, design, payments)
      and payments[Int(neighbor)] < @settling_price(
        miller,
        neighbor,
        @damages(site, Mill { owner: miller, design })[Int(neighbor)],
      )
  }

  claim @seed == old @seed and @almanac == old @almanac and @turn == old @turn
  claim @friends == old @friends
  claim if succeeds { (old self).leads_to(self, miller, move) }

  // Nobody can get rich by building and selling, or take what's another's without paying its worth.
  claim every owner: Miller {
    if owner == miller {
      @fortune(owner) <= old @fortune(owner)
    } else {
      @fortune(owner) >= old @fortune(owner)
    }
  } by {
    if succeeds { no_move_makes_a_fortune(old self, self, miller, move, owner) }
  }

  // Whatever the move, if it encroaches then no other miller ends up poorer for it, and each is
  // paid what their losing mills lose.
  claim if any site in 0..site_count { encroaches(old @river, @river, miller, site) } {
    every other: Miller {
      other == miller
        or @purse(other) + @prospects(other) >= old @purse(other) + old @prospects(other)
    }
  }

  claim if any site in 0..site_count { encroaches(old @river, @river, miller, site) } {
    every other: Miller {
      other == miller or @purse(other) >= old @purse(other) + (old self).loss_to(other, @river)
    }
  }

  // A gain can be taken away again for free, so it's no payment for what another mill loses.
  claim if succeeds and move is :build(site, design, _) and old @needs_consent(site, design) {
    every other: Miller {
      other == miller or @purse(other) >= old @purse(other) + (old self).loss_to(other, @river)
    }
  }

  claim every other: Miller { other == miller or @purse(other) >= old @purse(other) }

  // The player's free work can't change what a sluice is put back to. Any other move settles its
  // own site's sluice, and no other.
  spec is_free_work =
    miller == :you and move is :build(site, design, _) and not old @needs_consent(site, design)
  claim if succeeds {
    every site in 0..site_count {
      is_settled = site == move.site() and not is_free_work
      @would_pond(site)
        == (if is_settled { is_ponding(@river[site]) } else { old @would_pond(site) })
    }
  }

  if @is_over() { fail Refusal.game_over }
  match move {
    :build(site, design, payments) => @build(site, Mill { owner: miller, design }, payments)
    :buy_out(site) => @buy_out(miller, site)
    :pull_down(site) => @pull_down(miller, site)
  }

  proof river.only_a_higher_dam_takes_fall(old @river, @river)
  prove if any changed in 0..site_count { encroaches(old @river, @river, miller, changed) } {
    move is :build(site, design, _) and old @needs_consent(site, design)
  }
}

// Whatever the player has switched for free this year, no mill and no neighbor's consent costs them
// less than it would have.
pub proof fn no_free_switch_saves_money(game: Game, site: Site, design: Design, neighbor: Miller) {
  spec plain = game.unswitched()
  spec loss = game.damages(site, Mill { owner: :you, design })[Int(neighbor)]
  spec plain_loss = plain.damages(site, Mill { owner: :you, design })[Int(neighbor)]
  claim game.price_to(:you, site) >= plain.price_to(:you, site)
  claim loss >= plain_loss
  claim game.settling_price(:you, neighbor, loss)
    >= plain.settling_price(:you, neighbor, plain_loss)

  prove plain.needs_consent(site, design) == game.needs_consent(site, design)
  prove plain.unswitched() == plain
}

// What a rival's friendship does to each of their three figures.
pub proof fn a_friend_takes_off_a_fifth(game: Game, rival: Miller, site: Site, loss: Dollars) {
  require rival != :you

  spec friendly = game.with_friend(rival, true)
  spec plain = game.with_friend(rival, false)
  spec price = plain.price_to(:you, site)
  spec ask = plain.asking_price(:you, rival, loss)
  spec least = plain.settling_price(:you, rival, loss)
  claim ask == loss + loss / 2
  claim if game.river[site] is some(mill) and mill.owner == rival {
    friendly.price_to(:you, site) == max(mill.design.worth(site), price - price / 5)
  }

  claim friendly.asking_price(:you, rival, loss) == ask - ask / 5
  claim friendly.settling_price(:you, rival, loss) == max(loss, least - least / 5)
}

// A figure is no higher for a friendship, and no more than a fifth lower. It's the same unless the
// player is paying that friend.
spec fn is_a_fair_favor(is_to_friend: Bool, friendly: Int, plain: Int) -> Bool {
  if is_to_friend { friendly <= plain and 5 * friendly >= 4 * plain } else { friendly == plain }
}

pub proof fn friendship_only_eases_what_you_pay_that_friend(
  game: Game,
  rival: Miller,
  payer: Miller,
  payee: Miller,
  site: Site,
  design: Design,
  loss: Dollars,
) {
  require rival != :you

  spec friendly = game.with_friend(rival, true)
  spec plain = game.with_friend(rival, false)
  claim is_a_fair_favor(
    payer == :you and game.river[site]?.owner == rival,
    friendly.price_to(payer, site),
    plain.price_to(payer, site),
  )

  claim is_a_fair_favor(
    payer == :you and payee == rival,
    friendly.asking_price(payer, payee, loss),
    plain.asking_price(payer, payee, loss),
  )

  claim is_a_fair_favor(
    payer == :you and payee == rival,
    friendly.settling_price(payer, payee, loss),
    plain.settling_price(payer, payee, loss),
  )

  claim friendly.cost_of(site, design) == plain.cost_of(site, design)
  claim friendly.damages(site, Mill { owner: payer, design })
    == plain.damages(site, Mill { owner: payer, design })
}

// Whoever the player's friends are, a rival may make the same moves, and they move the same money.
pub proof fn no_rival_is_favored(
  game: Game,
  other: Game,
  mover: Miller,
  move: Move,
  miller: Miller,
) {
  require mover != :you, Game { ..game, friends: other.friends } == other
  claim game.allows(mover, move) == other.allows(mover, move)
  claim game.charge(mover, move) == other.charge(mover, move)
  claim game.proceeds(mover, move, miller) == other.proceeds(mover, move, miller)

  if move is :build(site, design, _) {
    spec mill = Mill { owner: mover, design }
    prove game.damages(site, mill) == other.damages(site, mill)
  }
}

// Why a mill can't be built, whatever the neighbors say.
pub fn Game.obstacle(self, site: Site, mill: Mill, compensation: Int) -> Refusal? {
  claim result is not some(:declined(_))
  claim (result is none) == @is_open_to(site, mill, compensation)

  if @river[site] is some(standing) and standing.owner != mill.owner { return :wrong_owner }
  if not (1 <= mill.design.dam <= dam_limit(site)) { return :above_the_limit }
  if not almanac.is_invented(mill.design.wheel, @date()) { return :not_invented }
  if @cost_of(site, mill.design) + compensation > @purse(mill.owner) { return :too_poor }
  none
}

pub fn Game.cost_of(self, site: Site, design: Design) -> Dollars {
  building_cost(site, @river[site]?.design, design)
}

fn Game.build(edit self, site: Site, mill: Mill, payments: Amounts) {
  claim if fails { identical(self, old self) }
  claim if succeeds {
    river = with_mill(old @river, site, mill)
    identical(self, Game { ..old self, river, cash: @cash, switched: @switched })
  }

  claim succeeds == old @may_build(site, mill, payments)
  claim if succeeds {
    every payee: Miller {
      paid = if payee == mill.owner { old @cost_of(site, mill.design) + payments.sum() } else { 0 }
      @purse(payee) == old @purse(payee) + payments[Int(payee)] - paid
    }
  }

  claim if succeeds and old @needs_consent(site, mill.design) {
    every other: Miller {
      other == mill.owner or @purse(other) >= old @purse(other) + (old self).loss_to(other, @river)
    }
  }

  claim if succeeds {
    @cash.sum() == old @cash.sum() - old @cost_of(site, mill.design)
  }

  if @obstacle(site, mill, payments.sum()) is some(refusal) { fail refusal }
  losses = @damages(site, mill)
  for neighbor in Miller.all {
    if payments[Int(neighbor)] < @settling_price(mill.owner, neighbor, losses[Int(neighbor)]) {
      fail Refusal.declined(neighbor)
    }
  }

  @cash[Int(mill.owner)] -= @cost_of(site, mill.design) + payments.sum()
  @receive(payments)

  // A new mill counts as having been open, and work that needs consent settles its sluice.
  @switched[site] = mill.owner == :you
    and not @needs_consent(site, mill.design)
    and mill.design.ponds_at_night != @would_pond(site)
  @river = with_mill(@river, site, mill)
}

fn Game.receive(edit self, amounts: Amounts) {
  claim @cash.sum() == old @cash.sum() + amounts.sum()
  claim every miller: Miller { @purse(miller) == old @purse(miller) + amounts[Int(miller)] }

  @cash = List.filled_by(miller_count, index => @cash[index] + amounts[index])
}

fn Game.buy_out(edit self, buyer: Miller, site: Site) {
  claim @cash.sum() == old @cash.sum()

  mill = @river[site] else fail Refusal.wrong_owner
  if mill.owner == buyer { fail Refusal.wrong_owner }
  price = @price_to(buyer, site)
  if price > @purse(buyer) { fail Refusal.too_poor }
  @cash[Int(buyer)] -= price
  @cash[Int(mill.owner)] += price
  @river[site] = Mill { ..mill, owner: buyer }
  @switched[site] = false
}

fn Game.pull_down(edit self, owner: Miller, site: Site) {
  mill = @river[site] else fail Refusal.wrong_owner
  if mill.owner != owner { fail Refusal.wrong_owner }
  @cash[Int(owner)] += mill.design.worth(site)
  @river[site] = none
  @switched[site] = false
}

pub fn Game.end_year(edit self) {
  // The earnings that neighbors are paid for are the ones that they would really have had.
  claim every miller: Miller {
    @purse(miller) + @prospects(miller) == old @purse(miller) + old @prospects(miller)
  }

  claim @river == old @river and @turn == min(old @turn + 1, year_count)
  claim @friends == old @friends
  claim old @is_over() or @unswitched() == self

  if @is_over() { return }
  made = outputs(@river)
  @receive(Miller.all.map(miller => income(made, miller, @year())))
  @turn += 1
  @switched = no_switches
}
