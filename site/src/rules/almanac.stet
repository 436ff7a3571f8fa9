// The weather and the prices for each year of a game. Every miller can read them in advance, which
// is how a neighbor knows to the dollar what a higher dam would cost them.
import json { Json }
import random
import ./design { Trade, Wheel }
import ./river { Season }

pub const first_year = 1830
pub const year_count = 20
pub const final_year = first_year + year_count
pub const turbine_year = 1840

// The columns give the months of each season.
pub table Weather | title: Str | freshet: Size | ordinary: Size | drought: Size {
  wet             | "Wet"      | 5             | 6              | 1
  fair            | "Fair"     | 3             | 6              | 3
  dry             | "Dry"      | 1             | 5              | 6
}

pub Weather is Json

claim every weather: Weather { weather.freshet + weather.ordinary + weather.drought == 12 }

pub fn Weather.months(self, season: Season) -> Size {
  match season {
    :freshet => @freshet
    :ordinary => @ordinary
    :drought => @drought
  }
}

// What a mill gets for grinding a bushel of grain, or weaving a yard of cloth.
pub type Cents = Int where 1 <= it <= 99

pub data Year { weather: Weather, grain: Cents, cloth: Cents }
pub Year is Json

pub fn Year.price(self, trade: Trade) -> Cents {
  match trade {
    :grain => @grain
    :cloth => @cloth
  }
}

pub type Almanac = List<Year> where it.size == year_count

// Cloth booms, crashes in the Panic of 1837, and recovers. Grain is steady.
const cloth_trend = [13, 13, 14, 15, 16, 17, 17, 8, 8, 10, 12, 13, 14, 15, 15, 16, 16, 15, 15, 15]
const grain_trend = 11

pub fn draw(seed: Int) -> Almanac {
  var rng = random.new(seed), years = List<Year>()
  for cloth in cloth_trend {
    weather: Weather = match rng.below(4) {
      0 => :wet
      1 => :dry
      else => :fair
    }

    years.push(Year {
      weather,
      grain: grain_trend + rng.below(3) - 1,
      cloth: cloth + rng.below(3) - 1,
    })
  }

  years
}

pub fn is_invented(wheel: Wheel, date: Int) -> Bool { wheel != :turbine or date >= turbine_year }

test "cloth pays better than grain at its height, and worse in the panic" (seed: u32) {
  years = draw(seed)
  expect years[1836 - first_year].cloth > years[1836 - first_year].grain
  expect years[1837 - first_year].cloth < years[1837 - first_year].grain
}
