// One day's water at one dam, counted in whole units.
//
// A day is twelve watches of two hours. It starts at the evening bell, so the first six are the
// night, and the last six are working hours.

pub const watch_count = 12
pub const night_watches = 6

pub type Watch = Int where 0 <= it < watch_count
pub type Units = Int where it >= 0

// The water that passes a point in each watch of a day.
pub type Stream = List<Units> where it.size == watch_count

pub fn is_working(watch: Int) -> Bool { watch >= night_watches }

// What a mill asks of the river. The defaults are for a site that has no mill.
pub data Thirst {
  // The machines won't turn on less than this in a watch.
  least: Units = 0,
  // The wheel has no use for more than this in a watch.
  most: Units = 0,
  // What the pond may hold back overnight.
  storage: Units = 0,
}

// What became of the water in one watch. `stored` is what's in the pond when the watch ends.
pub data Passage { arriving: Units, used: Units, spilled: Units, stored: Units }

pub fn Passage.leaving(self) -> Units { @used + @spilled }

pub type Day = List<Passage> where it.size == watch_count

// Each unit that arrives is in the pond or has gone downstream, and the pond starts and ends the
// day empty.
pub spec fn is_balanced(day: Day) -> Bool {
  day[watch_count - 1].stored == 0 and every watch in 0..watch_count {
    before = if watch == 0 { 0 } else { day[watch - 1].stored }
    before + day[watch].arriving == day[watch].stored + day[watch].used + day[watch].spilled
  }
}

// How much of some water would go through the wheel in a working watch.
spec fn usable(units: Int, thirst: Thirst) -> Int {
  if min(units, thirst.most) >= thirst.least { min(units, thirst.most) } else { 0 }
}

// Whether the wheel would get more in some later watch, if the pond were kept for it.
spec fn would_help_later(day: Day, watch: Int, pond: Int, thirst: Thirst) -> Bool {
  any later in watch + 1..watch_count {
    usable(day[later].arriving + pond, thirst) > usable(day[later].arriving, thirst)
  }
}

// In each working watch, the wheel gets all that it can from the river and the pond together. While
// it stands still, the pond lets nothing go that could help to turn it later.
pub spec fn is_thrifty(day: Day, thirst: Thirst) -> Bool {
  every watch in night_watches..watch_count {
    (pond, now) = (day[watch - 1].stored, day[watch])
    now.used == usable(now.arriving + pond, thirst)
      and (now.used > 0 or now.stored == pond or not would_help_later(day, watch, pond, thirst))
  }
}

fn shortfall(arriving: Units, thirst: Thirst) -> Units { max(0, thirst.most - arriving) }

// What the pond lets out in a working watch. It makes up what the wheel lacks, unless that wouldn't
// turn it now and could later. Whatever is left goes in the last watch.
fn drawn(arriving: Stream, watch: Watch, stored: Units, thirst: Thirst) -> Units {
  if stored == 0 or watch == watch_count - 1 { return stored }
  waits = arriving[watch] + stored < thirst.least
    and arriving[watch + 1..].any(units => units < thirst.most and units + stored >= thirst.least)
  if waits { 0 } else { min(stored, shortfall(arriving[watch], thirst)) }
}

// The pond keeps only as much of the night's water as the wheel will lack the next day. It's empty
// again by evening, so every day of a season is the same. The sluice is shut as late in the night
// as will fill it, which is what leaves the mill below dry at dawn.
pub fn run_day(arriving: Stream, thirst: Thirst) -> Day {
  claim every watch in 0..watch_count { result[watch].arriving == arriving[watch] }
  claim is_balanced(result)
  claim is_thrifty(result, thirst)
  claim every passage in result {
    passage.stored <= thirst.storage and passage.used <= thirst.most
  }

  claim every watch in 0..night_watches { result[watch].used == 0 }
  claim every passage in result {
    passage.used + passage.spilled <= passage.arriving + thirst.storage
  }

  lack = arriving[night_watches..].sum(units => shortfall(units, thirst))
  goal = min(thirst.storage, lack)
  var day = List<Passage>(), stored = 0
  for watch, units in arriving {
    held = if is_working(watch) {
      -drawn(arriving, watch, stored, thirst)
    } else {
      still_to_come = arriving[watch + 1..night_watches].sum()
      (goal - stored - still_to_come).clamp(0, units)
    }

    stored += held
    leaving = units - held
    offered = min(leaving, thirst.most)
    used = if is_working(watch) and offered >= thirst.least { offered } else { 0 }
    day.push(Passage { arriving: units, used, spilled: leaving - used, stored })
  }

  day
}
