import ./helpers { fair_game }

test "a build's entry tells of each part that changes and no other, and always says something" (
  standing: Design,
  other: Design,
) {
  wanted = each(copy other, copy standing)
  game = fair_game([(5, :crane, standing)])
  text = entry(game, :crane, :build(5, wanted, millers.no_payments)).text
  expect text.contains("dam to {wanted.dam} ft") == (wanted.dam != standing.dam)
  expect text.contains(wanted.wheel.name) == (wanted.wheel != standing.wheel)
  expect text.contains(wanted.works.title.lower_ascii()) == (wanted.works != standing.works)
  expect text.contains("ponding") == (wanted.ponds_at_night != standing.ponds_at_night)
  expect text != "At Heron Bend, Crane ."
}
