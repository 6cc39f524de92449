const steps = """

  =
    ===  y
  H T g ###
  #########
  """

test "level footing is one terrace, with the stairs at its ends" {
  town = Town.from_map(steps)
  terraces = Terraces(town)
  [balcony, platform, street] = terraces.all else panic("the top row is out of sight")
  expect [balcony, platform, street].map(terrace => terrace.spots.size) == [3, 3, 6]
  expect terraces.number_at(town.home) == 2

  expect street.stairs == [Stair { to: 1, end: Spot { column: 6, row: 2 }, goes_down: false }]
  expect platform.stairs == [Stair { to: 2, end: Spot { column: 5, row: 3 }, goes_down: true }]
  expect balcony.stairs.is_empty()

  expect street.children == [1] and platform.children == [0] and balcony.children.is_empty()
  expect street.railings == [0] and platform.railings.is_empty()
}
