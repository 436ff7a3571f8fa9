// What it costs to buy another miller's mill.
part of game

// A miller sells a lesser mill for this many years of its earnings, on top of what it's worth.
pub const years_purchase = 6

spec fn Game.earns_most(self, site: Site, made: Outputs) -> Bool {
  owner = made[site]?.mill.owner else return false
  every other in made {
    share_over(other, owner, @years_left()) <= share_over(made[site], owner, @years_left())
  }
}

// A mill's price, if `made` is what each site makes.
pub spec fn Game.price_at(self, site: Site, made: Outputs) -> Int {
  mill = made[site]?.mill else return 0
  end = if @earns_most(site, made) { year_count } else { min(@turn + years_purchase, year_count) }
  mill.design.worth(site) + share_over(made[site], mill.owner, @almanac[@turn..end])
}

// Whether no other mill of the same owner has more left to earn.
pub fn Game.is_best_mill(self, site: Site) -> Bool {
  claim result == @earns_most(site, outputs(@river))

  all = outputs(@river)
  this = all[site] else return false
  not all.any(it => {
    it is some(other)
      and other.mill.owner == this.mill.owner
      and other.earnings_over(@years_left()) > this.earnings_over(@years_left())
  })
}

// A mill's price on the river as it stands. A miller only parts with their best mill for all that
// it would ever have earned.
pub fn Game.buyout_price(self, site: Site) -> Dollars {
  claim result == @price_at(site, outputs(@river))
  claim if @river[site] is some(mill) { result >= mill.design.worth(site) }
  claim never panics

  made = outputs(@river)[site] else return 0
  left = @years_left()
  years = if @is_best_mill(site) { left.size } else { min(left.size, years_purchase) }
  made.mill.design.worth(site) + made.earnings_over(left[..years])
}

// A mill's price before a friend takes anything off. It's reckoned twice for the player.
pub fn Game.full_price_to(self, buyer: Miller, site: Site) -> Dollars {
  spec now = @price_at(site, outputs(@river))
  spec put_back = @unswitched().price_at(site, outputs(@unswitched().river))
  claim result == (if buyer == :you { max(now, put_back) } else { now })
  claim if @river[site] is some(mill) { result >= mill.design.worth(site) }

  as_it_stands = @buyout_price(site)
  if buyer == :you { max(as_it_stands, @unswitched().buyout_price(site)) } else { as_it_stands }
}

// What's left of a mill's full price. Even a friend wants its worth, which pulling it down fetches.
pub fn Game.favored_price(self, buyer: Miller, site: Site, full: Dollars) -> Dollars {
  proved require if @river[site] is some(mill) { full >= mill.design.worth(site) }

  mill = @river[site] else return full
  @after_favor(buyer, mill.owner, full, mill.design.worth(site))
}

// What a buyer pays for a mill.
pub fn Game.price_to(self, buyer: Miller, site: Site) -> Dollars {
  spec figure = @full_price_to(buyer, site)
  claim if buyer == :you and @river[site] is some(mill) and @is_friend(mill.owner) {
    result == max(mill.design.worth(site), figure - figure / 5)
  } else {
    result == figure
  }

  claim if @river[site] is some(mill) { result >= mill.design.worth(site) }

  @favored_price(buyer, site, @full_price_to(buyer, site))
}
