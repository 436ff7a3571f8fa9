// Turns water into goods, and goods into dollars.
import ./almanac { Year, year_count }
import ./design { Setting, Wheel, Works }
import ./millers { Dollars, Miller }
import ./pond { Day, watch_count }
import ./river { Mill, River, Season, flow, setting }
import ./valley { all_sites, site_count }

// No mill makes more than the largest works do when they run flat out.
const most_goods = watch_count * Works.cotton_factory.most_power
pub type Goods = Int where 0 <= it <= most_goods

// That's for twelve months, and nothing fetches as much as a dollar.
const most_earnings = 12 * most_goods

// That's every mill's earnings, in every year.
pub const most_loss = site_count * most_earnings * year_count

// What a mill makes in a month of each season. A horsepower that's kept up for one watch a day
// makes a bushel or a yard a month.
pub data Output { mill: Mill, freshet: Goods, ordinary: Goods, drought: Goods }

// The output at each site.
pub type Outputs = List<Output?> where it.size == site_count

pub fn output(mill: Mill, seat: Setting, day_in: fn(Season) -> Day) -> Output {
  Output {
    mill,
    freshet: monthly_goods(mill, seat, day_in(:freshet)),
    ordinary: monthly_goods(mill, seat, day_in(:ordinary)),
    drought: monthly_goods(mill, seat, day_in(:drought)),
  }
}

fn monthly_goods(mill: Mill, seat: Setting, day: Day) -> Goods {
  day.sum(passage => mill.design.power(seat, passage.used))
}

pub fn outputs(river: River) -> Outputs {
  // A mill's goods come from its own stretch of fall, and the water that goes through its wheel.
  claim every site in 0..site_count {
    match river[site] {
      some(mill) =>
        result[site] == output(mill, setting(river, site), season => flow(river, season)[site])
      none => result[site] is none
    }
  }

  claim never panics

  flows = Season.all.map(season => flow(river, season))

  // No wheel takes more water than a breast wheel, so its power can't overflow.
  prove every days in flows {
    every day in days {
      every passage in day { passage.used <= Wheel.breast.intake }
    }
  }

  List.filled_by(site_count, site => {
    river[site].map(mill => output(mill, setting(river, site), season => flows[Int(season)][site]))
  })
}

pub fn Output.goods(self, year: Year) -> Int {
  months = year.weather
  @freshet * months.freshet + @ordinary * months.ordinary + @drought * months.drought
}

// A mill that wouldn't cover its upkeep stays shut for the year.
pub fn Output.earnings(self, year: Year) -> Int {
  claim result == exact_earnings(self, year)
  claim 0 <= result <= most_earnings
  claim never panics

  works = @mill.design.works
  max(0, @goods(year) * year.price(works.trade) / 100 - works.upkeep)
}

// A proof can only add up earnings that can't overflow, as these can't.
spec fn exact_earnings(made: Output, year: Year) -> Int {
  (months, works) = (year.weather, made.mill.design.works)
  goods =
    made.freshet * months.freshet + made.ordinary * months.ordinary + made.drought * months.drought
  max(0, goods * year.price(works.trade) / 100 - works.upkeep)
}

// What a site brings a miller in a year.
spec fn share(at_site: Output?, miller: Miller, year: Year) -> Int {
  if at_site is some(made) and made.mill.owner == miller { exact_earnings(made, year) } else { 0 }
}

pub spec fn share_over(at_site: Output?, miller: Miller, years: [Year]) -> Int {
  claim result >= 0
  claim at_site?.mill.owner == miller or result == 0

  years.sum(year => share(at_site, miller, year))
}

pub fn Output.earnings_over(self, years: [Year]) -> Int {
  claim result == share_over(self, @mill.owner, years)
  claim result <= most_earnings * years.size

  years.sum(year => @earnings(year))
}

pub fn income(all: Outputs, miller: Miller, year: Year) -> Int {
  claim result >= 0
  claim result == all_sites.sum(site => share(all[site], miller, year))

  all.sum(it => if it is some(made) and made.mill.owner == miller {
    made.earnings(year)
  } else {
    0
  })
}

pub fn income_over(all: Outputs, miller: Miller, years: [Year]) -> Int {
  claim result == all_sites.sum(site => share_over(all[site], miller, years))

  proof sum_by_rows_or_columns(
    all_sites,
    years,
    (site, year) => share(all[site], miller, year),
    site => share_over(all[site], miller, years),
    year => all_sites.sum(site => share(all[site], miller, year)),
  )
  years.sum(year => income(all, miller, year))
}

spec fn share_lost(before: Output?, after: Output?, miller: Miller, years: [Year]) -> Int {
  lost = share_over(before, miller, years) - share_over(after, miller, years)
  if after?.mill.owner == miller and lost > 0 { lost } else { 0 }
}

// What a change to the river takes from the mills that a miller keeps. A mill that gains counts as
// nothing, and offsets no other.
pub fn loss_over(before: Outputs, after: Outputs, miller: Miller, years: [Year]) -> Dollars {
  claim result == all_sites.sum(site => share_lost(before[site], after[site], miller, years))

  // A miller who keeps all their mills, and is paid this, is no poorer.
  claim if every site in 0..site_count {
    before[site]?.mill.owner != miller or after[site]?.mill.owner == miller
  } {
    result + income_over(after, miller, years) >= income_over(before, miller, years)
  }

  // Whatever else they lose is given up with a mill.
  claim result
      + all_sites.sum(site => given_up(before[site], after[site]?.mill, miller, years))
      + income_over(after, miller, years)
    >= income_over(before, miller, years)

  // It's small enough that no price that's put on it can overflow.
  claim if years.size <= year_count { result <= most_loss }

  proof no_loss_is_missed(before, after, miller, years)
  all_sites.sum(site => match (before[site], after[site]) {
    (some(was), some(now)) if was.mill.owner == miller and now.mill.owner == miller =>
      max(0, was.earnings_over(years) - now.earnings_over(years))
    else => 0
  })
}

// All that a site would have brought a miller, if what's left there is no longer theirs.
pub spec fn given_up(at_site: Output?, left: Mill?, miller: Miller, years: [Year]) -> Int {
  if left?.owner == miller { 0 } else { share_over(at_site, miller, years) }
}

proof fn no_loss_is_missed(before: Outputs, after: Outputs, miller: Miller, years: [Year]) {
  claim all_sites.sum(site => share_over(before[site], miller, years))
    <= all_sites.sum(site => share_over(after[site], miller, years))
      + all_sites.sum(site => share_lost(before[site], after[site], miller, years))
      + all_sites.sum(site => given_up(before[site], after[site]?.mill, miller, years))
}
