const empty: River = List.filled(site_count, none)

fn with_pond(is_holding: Bool) -> River {
  design = Design { dam: 8, wheel: :breast, works: :merchant_mill, ponds_at_night: is_holding }
  with_mill(empty, 0, Mill { owner: :you, design })
}

fn arriving(river: River, site: Site) -> List<Int> {
  flow(river, :ordinary)[site].map(passage => Int(passage.arriving))
}

test "an empty river grows with each brook" {
  expect flow(empty, :freshet).map(day => day[0].arriving)
    == [15, 15, 21, 21, 27, 27, 36, 36, 45, 45]
}

test "a mill that doesn't pond leaves the river as it found it" {
  expect arriving(with_pond(false), 1) == List.filled(12, 10)
}

test "a pond's water reaches each site a watch later than the one above" {
  expect arriving(with_pond(true), 1) == [10, 0, 0, 0, 0, 0, 0, 60, 20, 10, 10, 10]
  expect arriving(with_pond(true), 2) == [14, 14, 4, 4, 4, 4, 4, 4, 64, 24, 14, 14]
}

test "all of a day's water reaches the sea" (mills: [Mill?; site_count], season: Season) {
  at_sea = flow(mills.map(mill => mill), season)[9]
  expect at_sea.sum(passage => passage.leaving()) == 12 * 15 * season.swell
}

test "a pond fills to the square of the fall that's left to its mill" {
  design = Design { dam: 6, wheel: :breast, works: :merchant_mill, ponds_at_night: true }
  (dam_below, fullest) = each((6, 36), (7, 25), (12, 0))
  below = Mill { owner: :crane, design: Design { ..design, dam: dam_below } }
  river = with_mill(with_mill(empty, 4, Mill { owner: :you, design }), 5, below)
  expect flow(river, :ordinary)[4].map(passage => Int(passage.stored)).max() == fullest
}
