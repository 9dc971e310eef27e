const yard = Ground("""
  ===============
  #######E#######
  #.............#
  #..H..#..~..T.#
  #.............#
  #.............#
  #HHHH+HHHH....#
  #.............#
  #.............#
  #######E#######
  ===============
  """)

fn sees(from: (grid.Column, grid.Row), to: (grid.Column, grid.Row), range: u8 = 5) -> Bool {
  yard.is_in_sight(Spot { x: from.0, y: from.1 }, Spot { x: to.0, y: to.1 }, range)
}

expect yard.spots_of(:entrance) == [Spot { x: 7, y: 1 }, Spot { x: 7, y: 9 }]

test "hedges and trees block the view, but fences and ponds don't" {
  expect not sees((3, 2), (3, 4))
  expect not sees((11, 3), (13, 3))
  expect not sees((2, 2), (4, 4))
  expect sees((6, 2), (6, 4))
  expect sees((9, 2), (9, 4))
}

test "a gap in a hedge can be seen through, but not the hedge beside it" {
  expect sees((5, 4), (5, 8))
  expect sees((4, 5), (6, 7))
  expect not sees((2, 5), (3, 7))
}

test "sight reaches exactly as far as its range" {
  expect sees((1, 4), (6, 4)) and not sees((1, 4), (7, 4))
  expect sees((10, 4), (13, 8)) and not sees((10, 4), (13, 8), range: 4)
}

test "the view is the same from either end" (a: Spot, b: Spot) {
  expect yard.is_in_sight(a, b, 20) == yard.is_in_sight(b, a, 20)
}
