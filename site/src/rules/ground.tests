const yard = Ground("""
  ===============
  #######E#######
  #.............#
  #..H..#..~..T.#
  #.............#
  #.............#
  #HHHH+HHHH....#
  #.......S.....#
  #.............#
  #######E#######
  ===============
  """)

fn sees(from: (grid.Column, grid.Row), to: (grid.Column, grid.Row), range: u8 = 5) -> Bool {
  yard.is_in_sight(Spot { x: from.0, y: from.1 }, Spot { x: to.0, y: to.1 }, range)
}

expect yard.spots_of(:entrance) == [Spot { x: 7, y: 1 }, Spot { x: 7, y: 9 }]

test "hedges, trees and sheds block the view, but fences and ponds don't" {
  expect not sees((3, 2), (3, 4))
  expect not sees((11, 3), (13, 3))
  expect not sees((7, 7), (9, 7))
  expect not sees((2, 2), (4, 4))
  expect sees((6, 2), (6, 4))
  expect sees((9, 2), (9, 4))
}

test "a gap in a hedge can be seen through, but not the hedge beside it" {
  expect sees((5, 4), (5, 8))
  expect sees((4, 5), (6, 7))
  expect not sees((2, 5), (3, 7))
}

test "sight reaches exactly as far as its range" {
  expect sees((1, 4), (6, 4)) and not sees((1, 4), (7, 4))
  expect sees((10, 4), (13, 8)) and not sees((10, 4), (13, 8), range: 4)
}

test "the view is the same from either end" (a: Spot, b: Spot) {
  expect yard.is_in_sight(a, b, 20) == yard.is_in_sight(b, a, 20)
}

test "only a hedge, a tree or a shed blocks the view, and only those and the fence block the way" {
  symbol = ".=E+#HTS~obkd*rl"[each(0..16)]
  between = Spot { x: 2, y: 4 }
  var changed = yard
  changed.squares[between.index()] = terrain_of(symbol)
  expect changed.is_in_sight(Spot { x: 1, y: 4 }, Spot { x: 3, y: 4 }, 2) == not "HTS".has(symbol)
  expect changed.at(between).is_solid == "HTS#".has(symbol)
}

test "a line that runs between two squares is only blocked if both are tall" {
  expect sees((2, 3), (4, 4)) and sees((2, 3), (4, 2))
  expect sees((3, 2), (4, 4)) and sees((3, 2), (2, 4))
  expect not sees((7, 5), (6, 7))
}
