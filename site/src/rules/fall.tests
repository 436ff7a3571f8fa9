fn falls(dams: Dams) -> List<Int> {
  List.filled_by(site_count, site => Int(stretch(dams, site).feet()))
}

test "dams of the natural height use all sixty feet, and back up on nobody" {
  dams: Dams = [8, 8, 7, 6, 6, 6, 5, 5, 5, 4]
  expect falls(dams) == [8, 8, 7, 6, 6, 6, 5, 5, 5, 4]
  expect backwater(dams, each(0..site_count)) == 0
}

test "each foot that's added to a dam comes from the wheel above" {
  dams: Dams = [0, 0, 0, 6, 8, 6, 0, 0, 0, 0]
  expect falls(dams) == [0, 0, 0, 4, 8, 6, 0, 0, 0, 0]
  expect backwater(dams, 3) == 2
}

test "a tall dam drowns its neighbor and reaches the next" {
  dams: Dams = [0, 0, 7, 6, 15, 0, 0, 0, 0, 0]
  expect falls(dams) == [0, 0, 4, 0, 15, 0, 0, 0, 0, 0]
  expect (backwater(dams, 2), backwater(dams, 3)) == (3, 9)
}

test "the wheels never have more fall than the river" (heights: [DamHeight; site_count]) {
  expect falls(heights.map(height => height)).sum() <= 60
}
