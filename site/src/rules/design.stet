// What a mill is made of, what that costs, and the power that it gets from water.
import json { Json }
import ./pond { Thirst, Units }
import ./valley { DamHeight, Site, places }

// `efficiency` is a percentage, from which each foot of backwater takes `drag`. `intake` is the
// most water that the wheel can take in a watch, and it won't turn on less fall than `least_fall`.
pub table Wheel | title: Str | efficiency: Size | drag: Size | intake: Size | least_fall: Size
    | cost: Size {
  undershot | "Undershot" | 35 | 2 | 30 | 1 | 100
  breast    | "Breast"    | 60 | 3 | 60 | 5 | 400
  overshot  | "Overshot"  | 80 | 8 | 26 | 8 | 400
  turbine   | "Turbine"   | 85 | 0 | 50 | 8 | 3000
}

pub Wheel is Json

pub type Trade = grain | cloth

// The machines stand still on less than `least_power`, and have no use for more than `most_power`.
pub table Works | title: Str | trade: Trade | least_power: Size | most_power: Size | cost: Size
    | upkeep: Size {
  gristmill      | "Gristmill"      | :grain | 1   | 40  | 200  | 20
  flour_mill     | "Flour mill"     | :grain | 1   | 110 | 900  | 70
  merchant_mill  | "Merchant mill"  | :grain | 1   | 360 | 2400 | 200
  fulling_mill   | "Fulling mill"   | :cloth | 40  | 70  | 600  | 80
  woolen_mill    | "Woolen mill"    | :cloth | 130 | 240 | 2200 | 250
  cotton_factory | "Cotton factory" | :cloth | 300 | 700 | 6000 | 500
}

pub Works is Json

pub data Design { dam: DamHeight, wheel: Wheel, works: Works, ponds_at_night: Bool = false }
pub Design is Json

// Each foot costs more than the last, since a taller dam has to be thicker too.
pub fn dam_cost(site: Site, height: DamHeight) -> Size { places[site].breadth * height * height }

pub fn land_price(site: Site) -> Size { 200 + 20 * site }

// Anything that's been built is worth half of what it cost.
pub fn resale(cost: Size) -> Size { cost / 2 }

// What a mill adds to its owner's fortune, and what it fetches if it's pulled down.
pub fn Design.worth(self, site: Site) -> Size {
  resale(land_price(site) + dam_cost(site, @dam) + @wheel.cost + @works.cost)
}

// The cost of building `wanted` in place of what's standing. Old machinery is traded in, and
// lowering a dam is free.
pub fn building_cost(site: Site, standing: Design?, wanted: Design) -> Size {
  claim if standing == wanted { result == 0 }
  claim result >= wanted.worth(site) - (standing?.worth(site) else 0)

  dam = dam_cost(site, wanted.dam)
  present = standing else return land_price(site) + dam + wanted.wheel.cost + wanted.works.cost
  var cost = max(0, dam - dam_cost(site, present.dam))
  if wanted.wheel != present.wheel { cost += trade_up(present.wheel.cost, wanted.wheel.cost) }
  if wanted.works != present.works { cost += trade_up(present.works.cost, wanted.works.cost) }
  cost
}

fn trade_up(old_cost: Size, new_cost: Size) -> Size { max(0, new_cost - resale(old_cost)) }

// How a wheel sits in the river, in feet.
pub data Setting { fall: Size, backwater: Size }

pub fn Wheel.efficiency_in(self, setting: Setting) -> Size {
  if setting.fall < @least_fall { return 0 }
  max(0, @efficiency - @drag * setting.backwater)
}

// On a perfect wheel, each unit of water gives a horsepower for each foot that it falls.
pub fn Design.power(self, setting: Setting, water: Units) -> Size {
  claim result <= water * setting.fall

  min(@works.most_power, water * setting.fall * @wheel.efficiency_in(setting) / 100)
}

// A deeper pond is longer too.
pub fn pond_capacity(fall: Size) -> Units { fall * fall }

pub fn Design.thirst(self, setting: Setting) -> Thirst {
  hundredths_per_unit = setting.fall * @wheel.efficiency_in(setting)
  if hundredths_per_unit == 0 { return Thirst {} }
  least = (@works.least_power * 100).ceil_div(hundredths_per_unit)
  most = min(@wheel.intake, (@works.most_power * 100).ceil_div(hundredths_per_unit))

  // A mill that could never turn doesn't hold water back from the others.
  if least > most { return Thirst {} }
  Thirst { least, most, storage: if @ponds_at_night { pond_capacity(setting.fall) } else { 0 } }
}
