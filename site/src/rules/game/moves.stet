// The three moves, when each is allowed, and what it does to the river and the purses.
part of game

pub type Move = build(Site, Design, payments: Amounts) | buy_out(Site) | pull_down(Site)
pub Move is Json

pub fn Move.site(self) -> Site {
  match self {
    :build(site, _, _) | :buy_out(site) | :pull_down(site) => site
  }
}

pub type Refusal =
  | game_over
  | wrong_owner
  | above_the_limit
  | not_invented
  | too_poor
  | declined(Miller)

pub fn Game.cost_of(self, site: Site, design: Design) -> Dollars {
  building_cost(site, @river[site]?.design, design)
}

spec fn Game.is_open_to(self, site: Site, mill: Mill, compensation: Int) -> Bool {
  (@river[site] is none or @river[site]?.owner == mill.owner)
    and 1 <= mill.design.dam <= valley.lake_level - valley.places[site].bed
    and (mill.design.wheel != :turbine or @date() >= almanac.turbine_year)
    and @cost_of(site, mill.design) + compensation <= @purse(mill.owner)
}

// Why a mill can't be built, whatever the neighbors say.
pub fn Game.obstacle(self, site: Site, mill: Mill, compensation: Int) -> Refusal? {
  claim result is not some(:declined(_))
  claim (result is none) == @is_open_to(site, mill, compensation)

  if @river[site] is some(standing) and standing.owner != mill.owner { return :wrong_owner }
  if not (1 <= mill.design.dam <= dam_limit(site)) { return :above_the_limit }
  if not almanac.is_invented(mill.design.wheel, @date()) { return :not_invented }
  if @cost_of(site, mill.design) + compensation > @purse(mill.owner) { return :too_poor }
  none
}

spec fn Game.may_build(self, site: Site, mill: Mill, payments: Amounts) -> Bool {
  losses = @damages(site, mill)
  @is_open_to(site, mill, payments.sum()) and every neighbor: Miller {
    payments[Int(neighbor)] >= @settling_price(mill.owner, neighbor, losses[Int(neighbor)])
  }
}

pub spec fn Game.allows(self, mover: Miller, move: Move) -> Bool {
  not @is_over() and match move {
    :build(site, design, payments) => @may_build(site, Mill { owner: mover, design }, payments)
    :buy_out(site) =>
      @river[site] is some(mill) and mill.owner != mover and @price_to(mover, site) <= @purse(mover)
    :pull_down(site) => @river[site]?.owner == mover
  }
}

// What a move leaves at its site.
pub spec fn Game.left_by(self, mover: Miller, move: Move) -> Mill? {
  match move {
    :build(_, design, _) => Mill { owner: mover, design }
    :buy_out(site) => Mill { owner: mover, design: (try @river[site]).design }
    :pull_down(_) => none
  }
}

// What a move takes from its maker's purse.
pub spec fn Game.charge(self, mover: Miller, move: Move) -> Int {
  match move {
    :build(site, design, payments) => @cost_of(site, design) + payments.sum()
    :buy_out(site) => @price_to(mover, site)
    :pull_down(_) => 0
  }
}

// What a move puts in a miller's purse.
pub spec fn Game.proceeds(self, mover: Miller, move: Move, miller: Miller) -> Int {
  match move {
    :build(_, _, payments) => payments[Int(miller)]
    :buy_out(site) => if @river[site]?.owner == miller { @price_to(mover, site) } else { 0 }
    :pull_down(site) => stake(@river[site], site, miller)
  }
}

// A move changes its own site and no other, and every purse by just what's due.
pub spec fn Game.leads_to(self, after: Game, mover: Miller, move: Move) -> Bool {
  after.river[move.site()] == @left_by(mover, move)
    and (every site in 0..site_count { site == move.site() or after.river[site] == @river[site] })
    and every miller: Miller {
      paid = if miller == mover { @charge(mover, move) } else { 0 }
      after.purse(miller) == @purse(miller) + @proceeds(mover, move, miller) - paid
    }
}

// The changes to a site that a neighbor has to be paid for. This goes by what became of the river,
// so that it shares no mistake with `needs_consent`.
spec fn encroaches(before: River, after: River, mover: Miller, site: Site) -> Bool {
  mill = after[site] else return false
  is_raised = mill.design.dam > (before[site]?.design.dam else natural_fall(site))
  has_or_had_a_pond = mill.design.ponds_at_night or before[site]?.design.ponds_at_night == true
  is_a_tall_pond = has_or_had_a_pond and mill.design.dam > natural_fall(site)
  has_lost_fall = setting(after, site).fall < setting(before, site).fall
  is_raised
    or (is_a_tall_pond and mill.design != before[site]?.design)
    or (has_lost_fall and mill.owner != mover)
}

pub fn Game.play(edit self, miller: Miller, move: Move) {
  claim succeeds == old @allows(miller, move)
  claim if fails { identical(self, old self) }
  claim if fails :declined(neighbor) {
    move is :build(site, design, payments)
      and payments[Int(neighbor)] < @settling_price(
        miller,
        neighbor,
        @damages(site, Mill { owner: miller, design })[Int(neighbor)],
      )
  }

  claim @seed == old @seed and @almanac == old @almanac and @turn == old @turn
  claim @friends == old @friends
  claim if succeeds { (old self).leads_to(self, miller, move) }

  // Nobody can get rich by building and selling, or take what's another's without paying its worth.
  claim every owner: Miller {
    if owner == miller {
      @fortune(owner) <= old @fortune(owner)
    } else {
      @fortune(owner) >= old @fortune(owner)
    }
  } by {
    if succeeds { no_move_makes_a_fortune(old self, self, miller, move, owner) }
  }

  // Whatever the move, if it encroaches then no other miller ends up poorer for it, and each is
  // paid what their losing mills lose.
  claim if any site in 0..site_count { encroaches(old @river, @river, miller, site) } {
    every other: Miller {
      other == miller
        or @purse(other) + @prospects(other) >= old @purse(other) + old @prospects(other)
    }
  }

  claim if any site in 0..site_count { encroaches(old @river, @river, miller, site) } {
    every other: Miller {
      other == miller or @purse(other) >= old @purse(other) + (old self).loss_to(other, @river)
    }
  }

  // A gain can be taken away again for free, so it's no payment for what another mill loses.
  claim if succeeds and move is :build(site, design, _) and old @needs_consent(site, design) {
    every other: Miller {
      other == miller or @purse(other) >= old @purse(other) + (old self).loss_to(other, @river)
    }
  }

  claim every other: Miller { other == miller or @purse(other) >= old @purse(other) }

  // The player's free work can't change what a sluice is put back to. Any other move settles its
  // own site's sluice, and no other.
  spec is_free_work =
    miller == :you and move is :build(site, design, _) and not old @needs_consent(site, design)
  claim if succeeds {
    every site in 0..site_count {
      is_settled = site == move.site() and not is_free_work
      @would_pond(site)
        == (if is_settled { is_ponding(@river[site]) } else { old @would_pond(site) })
    }
  }

  if @is_over() { fail Refusal.game_over }
  match move {
    :build(site, design, payments) => @build(site, Mill { owner: miller, design }, payments)
    :buy_out(site) => @buy_out(miller, site)
    :pull_down(site) => @pull_down(miller, site)
  }

  proof river.only_a_higher_dam_takes_fall(old @river, @river)
  prove if any changed in 0..site_count { encroaches(old @river, @river, miller, changed) } {
    move is :build(site, design, _) and old @needs_consent(site, design)
  }
}

fn Game.build(edit self, site: Site, mill: Mill, payments: Amounts) {
  claim if fails { identical(self, old self) }
  claim if succeeds {
    river = with_mill(old @river, site, mill)
    identical(self, Game { ..old self, river, cash: @cash, switched: @switched })
  }

  claim succeeds == old @may_build(site, mill, payments)
  claim if succeeds {
    every payee: Miller {
      paid = if payee == mill.owner { old @cost_of(site, mill.design) + payments.sum() } else { 0 }
      @purse(payee) == old @purse(payee) + payments[Int(payee)] - paid
    }
  }

  claim if succeeds and old @needs_consent(site, mill.design) {
    every other: Miller {
      other == mill.owner or @purse(other) >= old @purse(other) + (old self).loss_to(other, @river)
    }
  }

  claim if succeeds {
    @cash.sum() == old @cash.sum() - old @cost_of(site, mill.design)
  }

  if @obstacle(site, mill, payments.sum()) is some(refusal) { fail refusal }
  losses = @damages(site, mill)
  for neighbor in Miller.all {
    if payments[Int(neighbor)] < @settling_price(mill.owner, neighbor, losses[Int(neighbor)]) {
      fail Refusal.declined(neighbor)
    }
  }

  @cash[Int(mill.owner)] -= @cost_of(site, mill.design) + payments.sum()
  @receive(payments)

  // A new mill counts as having been open, and work that needs consent settles its sluice.
  @switched[site] = mill.owner == :you
    and not @needs_consent(site, mill.design)
    and mill.design.ponds_at_night != @would_pond(site)
  @river = with_mill(@river, site, mill)
}

fn Game.buy_out(edit self, buyer: Miller, site: Site) {
  claim @cash.sum() == old @cash.sum()

  mill = @river[site] else fail Refusal.wrong_owner
  if mill.owner == buyer { fail Refusal.wrong_owner }
  price = @price_to(buyer, site)
  if price > @purse(buyer) { fail Refusal.too_poor }
  @cash[Int(buyer)] -= price
  @cash[Int(mill.owner)] += price
  @river[site] = Mill { ..mill, owner: buyer }
  @switched[site] = false
}

fn Game.pull_down(edit self, owner: Miller, site: Site) {
  mill = @river[site] else fail Refusal.wrong_owner
  if mill.owner != owner { fail Refusal.wrong_owner }
  @cash[Int(owner)] += mill.design.worth(site)
  @river[site] = none
  @switched[site] = false
}

proof fn no_move_makes_a_fortune(
  before: Game,
  after: Game,
  mover: Miller,
  move: Move,
  miller: Miller,
) {
  require before.allows(mover, move), before.leads_to(after, mover, move)
  require if move is :buy_out(site) { before.price_to(mover, site) returns _ }
  claim if miller == mover {
    after.fortune(miller) <= before.fortune(miller)
  } else {
    after.fortune(miller) >= before.fortune(miller)
  }

  fortune_changes_with_one_site(before, after, move.site(), miller)
  prove after.purse(miller) - before.purse(miller)
    == before.proceeds(mover, move, miller)
      - (if miller == mover { before.charge(mover, move) } else { 0 })
  if move is :build(site, design, payments) {
    prove payments[Int(miller)] <= payments.sum()
    prove before.cost_of(site, design)
      >= design.worth(site) - stake(before.river[site], site, mover)
  }

  if move is :buy_out(site) and before.river[site] is some(mill) {
    prove before.price_to(mover, site) >= mill.design.worth(site)
  }
}

proof fn fortune_changes_with_one_site(before: Game, after: Game, site: Site, miller: Miller) {
  require every other in 0..site_count {
    other == site or after.river[other] == before.river[other]
  }

  claim after.fortune(miller) - before.fortune(miller)
    == after.purse(miller)
      - before.purse(miller)
      + stake(after.river[site], site, miller)
      - stake(before.river[site], site, miller)
}
