import ./design { Design }
import ./river { with_mill }

const fair = Year { weather: :fair, grain: 10, cloth: 15 }
const gristmill = Design { dam: 6, wheel: :undershot, works: :gristmill }

fn two_mills(upper: Design, lower: Design) -> River {
  one = with_mill(List.filled(site_count, none), 4, Mill { owner: :crane, design: upper })
  with_mill(one, 5, Mill { owner: :you, design: lower })
}

fn incomes(upper: Design, lower: Design) -> (Int, Int) {
  made = outputs(two_mills(upper, lower))
  (income(made, :crane, fair), income(made, :you, fair))
}

test "a gristmill's year, worked out by hand" {
  // Six feet at 35% gives 56, 37 and 18 hp from 27, 18 and 9 units, and the stones can use 40.
  made = outputs(two_mills(gristmill, gristmill))[5] else panic("no mill")
  expect (made.freshet, made.ordinary, made.drought) == (6 * 40, 6 * 37, 6 * 18)
  expect made.goods(fair) == 3 * 240 + 6 * 222 + 3 * 108
  expect made.earnings(fair) == 237 - 20
  expect made.earnings_over([fair, Year { ..fair, weather: :dry }]) == 217 + 179
}

test "a higher dam takes earnings from the mill above" {
  // Four feet at 31% gives 33, 22 and 11 hp.
  expect incomes(gristmill, Design { ..gristmill, dam: 8 }).0 == 158 - 20
}

test "a pond helps its own mill, and starves the one below at dawn" {
  greedy = Design { dam: 12, wheel: :breast, works: :merchant_mill }
  (upper, lower) = incomes(greedy, gristmill)
  (ponding, starved) = incomes(Design { ..greedy, ponds_at_night: true }, gristmill)
  expect ponding > upper and starved < lower
}

test "a factory with too little power earns nothing, and costs nothing" {
  expect incomes(gristmill, Design { ..gristmill, works: :cotton_factory }) == (217, 0)
}
