// The mills on the river, and a day's water on its way past all of them.
import json { Json }
import ./design { Design, Setting }
import ./fall { Dams }
import ./millers { Miller }
import ./pond { Day, Stream, Thirst, Units, watch_count }
import ./valley { DamHeight, Site, natural_fall, places, site_count }

// A brook carries `swell` times what it does in a drought.
pub table Season | title: Str       | swell: Size {
  freshet        | "Spring freshet" | 3
  ordinary       | "Ordinary water" | 2
  drought        | "Summer drought" | 1
}

pub data Mill { owner: Miller, design: Design }
pub Mill is Json

// What stands at each site.
pub type River = List<Mill?> where it.size == site_count

pub fn with_mill(take river: River, site: Site, mill: Mill?) -> River {
  river[site] = mill
  river
}

pub fn dam_height(mill: Mill?) -> DamHeight { mill?.design.dam else 0 }

pub fn is_ponding(mill: Mill?) -> Bool { mill?.design.ponds_at_night else false }

pub fn with_sluice(mill: Mill, ponds_at_night: Bool) -> Mill {
  Mill { ..mill, design: Design { ..mill.design, ponds_at_night } }
}

pub fn dams(river: River) -> Dams { river.map(dam_height) }

// The one place where a wheel gets its fall, so no two wheels can be given the same stretch.
pub fn setting(river: River, site: Site) -> Setting {
  claim result.fall == fall.stretch(dams(river), site).feet()
  claim result.fall <= valley.lake_level and result.backwater <= valley.lake_level

  heights = dams(river)
  Setting { fall: fall.stretch(heights, site).feet(), backwater: fall.backwater(heights, site) }
}

// A wheel whose own dam stays as it is can only lose fall to one that's raised past its natural
// fall.
pub proof fn only_a_higher_dam_takes_fall(before: River, after: River) {
  claim if every site in 0..site_count {
    dam_height(after[site]) <= max(dam_height(before[site]), natural_fall(site))
  } {
    every site in 0..site_count {
      dam_height(after[site]) != dam_height(before[site])
        or setting(after, site).fall >= setting(before, site).fall
    }
  }
}

pub fn brook(site: Site, season: Season) -> Units { places[site].brook * season.swell }

// Water takes one watch to get from a site to the next. What leaves in the last watch of a day
// arrives in the first of the next.
fn watch_before(watch: Int) -> Int {
  if watch == 0 { watch_count - 1 } else { watch - 1 }
}

fn inflow(above: Day?, joining: Units) -> Stream {
  day = above else return List.filled(watch_count, joining)
  List.filled_by(watch_count, watch => day[watch_before(watch)].leaving() + joining)
}

fn thirst(river: River, site: Site) -> Thirst {
  claim result.storage <= valley.lake_level * valley.lake_level

  mill = river[site] else return Thirst {}
  mill.design.thirst(setting(river, site))
}

// A day's water at each site.
pub fn flow(river: River, season: Season) -> List<Day> {
  claim result.size == site_count
  claim never panics

  // No water is lost or made at a dam, or between one dam and the next.
  claim every day in result { pond.is_balanced(day) }
  claim every passage in result[0] { passage.arriving == brook(0, season) }
  claim every site in 1..site_count {
    every watch in 0..watch_count {
      sent = result[site - 1][(watch + watch_count - 1) % watch_count]
      result[site][watch].arriving == sent.used + sent.spilled + brook(site, season)
    }
  }

  // A pond holds no more than the square of its mill's fall. Where no mill ponds, nothing is held,
  // and the water goes on as it came.
  claim every site in 0..site_count {
    feet = setting(river, site).fall
    every passage in result[site] {
      if river[site] is some(mill) and mill.design.ponds_at_night {
        passage.stored <= feet * feet
      } else {
        passage.stored == 0 and passage.used + passage.spilled == passage.arriving
      }
    }
  }

  // Water is used only by a mill, in working hours, and no faster than its wheel can take it.
  claim every site in 0..site_count {
    every watch, passage in result[site] {
      if river[site] is some(mill) and watch >= pond.night_watches {
        passage.used <= mill.design.wheel.intake
      } else {
        passage.used == 0
      }
    }
  }

  // No miller's pond is wasted on a wheel that's standing still.
  claim every site in 0..site_count { pond.is_thrifty(result[site], thirst(river, site)) }

  var days = List<Day>()
  for site in 0..site_count {
    // A site adds no more to a watch than its brook and a full pond.
    invariant if days.last() is some(above) {
      every passage in above { passage.used + passage.spilled <= site * 4000 }
    }

    days.push(pond.run_day(inflow(days.last(), brook(site, season)), thirst(river, site)))
  }

  days
}

// However the mills pond it, the sea gets all that the brooks bring in a day.
pub proof fn all_water_reaches_the_sea(river: River, season: Season) {
  claim flow(river, season)[site_count - 1].sum(passage => passage.used + passage.spilled)
    == watch_count * places.sum(place => place.brook) * season.swell
}
