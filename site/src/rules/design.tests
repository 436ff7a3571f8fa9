const little = Design { dam: 6, wheel: :undershot, works: :gristmill }

test "a new mill costs its land, dam, wheel and works" {
  expect building_cost(4, none, little) == 280 + 180 + 100 + 200
  expect little.worth(4) == 380
}

test "a rebuild costs the extra stone, and the new machinery less half the old" {
  expect building_cost(4, little, Design { ..little, dam: 10 }) == 500 - 180
  expect building_cost(4, little, Design { ..little, wheel: :breast }) == 400 - 50
  expect building_cost(4, little, Design { ..little, works: :flour_mill, dam: 2 }) == 900 - 100
  expect building_cost(4, little, Design { ..little, ponds_at_night: true }) == 0
}

test "no rebuild adds more to a mill's worth than it costs" (site: Site, from: Design, to: Design) {
  expect to.worth(site) - from.worth(site) <= building_cost(site, from, to)
}

test "an overshot wheel suits a high fall, and a breast wheel a broad flow" {
  overshot = Design { dam: 12, wheel: :overshot, works: :merchant_mill }
  breast = Design { ..overshot, wheel: :breast }
  high = Setting { fall: 12, backwater: 0 }
  expect (overshot.power(high, 10), breast.power(high, 10)) == (96, 72)
  expect (overshot.thirst(high).most, breast.thirst(high).most) == (26, 50)
  expect overshot.power(Setting { fall: 7, backwater: 0 }, 10) == 0
}

test "backwater drags on every wheel but the turbine" {
  wading = Setting { fall: 9, backwater: 3 }
  expect Wheel.all.map(wheel => wheel.efficiency_in(wading)) == [29, 51, 56, 85]
}

test "a mill asks for the water that its works can use" {
  mill = Design { dam: 6, wheel: :breast, works: :fulling_mill, ponds_at_night: true }
  setting = Setting { fall: 6, backwater: 0 }
  expect mill.thirst(setting) == Thirst { least: 12, most: 20, storage: 36 }
  expect Design { ..mill, works: :cotton_factory }.thirst(setting) == Thirst {}
}
