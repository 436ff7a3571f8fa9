// What it costs to buy another miller's mill. A Valuation is what its owner makes of it on one
// river. A Quote is what one buyer has to pay, once free switches and friendship are allowed for.
part of game

// A miller sells a lesser mill for this many years of its earnings, on top of what it's worth.
pub const years_purchase = 6

pub data Valuation { price: Dollars, is_best_mill: Bool, left_to_earn: Int }

// A mill's price with the reasons for it, so that nothing that shows them has to reckon it again.
pub data Quote {
  // What the buyer pays.
  price: Dollars,
  // The price before a friend takes anything off.
  full_price: Dollars,
  worth: Dollars,
  // Whether the full price is larger with the player's free switches put back.
  is_put_back: Bool,
  // Whether it's priced as its owner's best mill, on the river that gave the full price.
  is_best_mill: Bool,
  // All that it would earn on the river as it stands, which is the one that the buyer gets.
  left_to_earn: Int,
}

pub fn Quote.earnings_given_up(self) -> Int { @full_price - @worth }

pub fn Quote.taken_off(self) -> Int { @full_price - @price }

// What buying the mill would add to the buyer's final fortune, if nothing else changes.
pub fn Quote.gain(self) -> Int { @left_to_earn + @worth - @price }

spec fn Game.earns_most(self, site: Site, made: Outputs) -> Bool {
  owner = made[site]?.mill.owner else return false
  every other in made {
    share_over(other, owner, @years_left()) <= share_over(made[site], owner, @years_left())
  }
}

// A mill's price, if `made` is what each site makes.
pub spec fn Game.price_at(self, site: Site, made: Outputs) -> Int {
  mill = made[site]?.mill else return 0
  end = if @earns_most(site, made) { year_count } else { min(@turn + years_purchase, year_count) }
  mill.design.worth(site) + share_over(made[site], mill.owner, @almanac[@turn..end])
}

// Whether no other mill of the same owner has more left to earn.
fn Game.is_best_mill(self, site: Site, all: Outputs) -> Bool {
  claim result == @earns_most(site, all)

  this = all[site] else return false
  not all.any(it => {
    it is some(other)
      and other.mill.owner == this.mill.owner
      and other.earnings_over(@years_left()) > this.earnings_over(@years_left())
  })
}

// A miller only parts with their best mill for all that it would ever have earned. An empty site is
// valued at nothing.
pub fn Game.valuation(self, site: Site) -> Valuation {
  claim result.price == @price_at(site, outputs(@river))
  claim result.is_best_mill == @earns_most(site, outputs(@river))
  claim if @river[site] is some(mill) { result.price >= mill.design.worth(site) }
  claim never panics

  all = outputs(@river)
  made = all[site] else return Valuation { price: 0, is_best_mill: false, left_to_earn: 0 }
  left = @years_left()
  is_best_mill = @is_best_mill(site, all)
  years = if is_best_mill { left.size } else { min(left.size, years_purchase) }
  price = made.mill.design.worth(site) + made.earnings_over(left[..years])
  Valuation { price, is_best_mill, left_to_earn: made.earnings_over(left) }
}

// For the player, a mill is valued twice, and the larger figure counts. A friend's fifth comes off
// that, but even a friend wants the mill's worth, which pulling it down fetches.
pub fn Game.quote(self, buyer: Miller, site: Site) -> Quote {
  spec now = @price_at(site, outputs(@river))
  spec unswitched = @unswitched().price_at(site, outputs(@unswitched().river))
  claim result.full_price == (if buyer == :you { max(now, unswitched) } else { now })
  claim result.is_put_back == (result.full_price > now)
  claim if @river[site] is some(mill) { result.full_price >= mill.design.worth(site) }

  as_it_stands = @valuation(site)
  put_back = if buyer == :you { @unswitched().valuation(site) } else { as_it_stands }
  is_put_back = put_back.price > as_it_stands.price
  larger = if is_put_back { put_back } else { as_it_stands }
  worth: Dollars = @river[site]?.design.worth(site) else 0
  price = match @river[site] {
    some(mill) => @after_favor(buyer, mill.owner, larger.price, worth)
    none => larger.price
  }

  Quote {
    price,
    full_price: larger.price,
    worth,
    is_put_back,
    is_best_mill: larger.is_best_mill,
    left_to_earn: as_it_stands.left_to_earn,
  }
}

// What a buyer pays for a mill.
pub fn Game.price_to(self, buyer: Miller, site: Site) -> Dollars {
  spec figure = @quote(buyer, site).full_price
  claim if buyer == :you and @river[site] is some(mill) and @is_friend(mill.owner) {
    result == max(mill.design.worth(site), figure - figure / 5)
  } else {
    result == figure
  }

  claim if @river[site] is some(mill) { result >= mill.design.worth(site) }

  @quote(buyer, site).price
}
