import ./cards { Crop, Species }
import ./ground { Ground }

const yard = Layout {
  ground: Ground("""
    ===============
    #######E#######
    #.............#
    #o............#
    #.............#
    #.............#
    #..........HHH#
    #..........#..#
    #..........#..#
    #######E#######
    ===============
    """),
  gates: [],
}

fn animal(species: Species, x: grid.Column, y: grid.Row) -> Animal {
  Animal { species, at: Spot { x, y }, arrived: 0 }
}

fn plant(crop: Crop, x: grid.Column, y: grid.Row) -> Plant {
  Plant { at: Spot { x, y }, crop, bites_left: crop.bites }
}

// What the first of the animals does.
fn choice(animals: [Animal], plants: [Plant] = []) -> Choice {
  choose(yard, Scene { tick: 0, animals, plants }, 0)
}

test "a goat bites the bramble beside it, unless it can see a bossy goat" {
  (goat, lunch) = (animal(:goat, 7, 5), [plant(:bramble, 8, 5)])
  expect choice([goat, animal(:bossy_goat, 2, 5)], plants: lunch).act == :bite(Spot { x: 8, y: 5 })
  expect choice([goat, animal(:bossy_goat, 3, 5)], plants: lunch).motive is :flee(_)
}

test "a threat behind a hedge or out in the lane isn't in sight" {
  expect choice([animal(:goat, 12, 5), animal(:bossy_goat, 12, 7)]).motive == :loaf
  expect choice([animal(:goat, 7, 8), animal(:bossy_goat, 7, 10)]).motive == :loaf
}

test "it runs for the way out that leads away, even if the other is nearer" {
  expect choice([animal(:goat, 7, 7), animal(:bossy_goat, 6, 8)]).act == :walk(:north)
  expect choice([animal(:goat, 7, 3), animal(:bossy_goat, 6, 2)]).act == :walk(:south)
}

test "with no way out, it backs into the far corner and still won't eat" {
  (bully, lunch) = (animal(:bossy_goat, 10, 7), [plant(:bramble, 13, 7)])
  expect choice([animal(:goat, 12, 8), bully], plants: lunch).act == :walk(:east)
  expect choice([animal(:goat, 13, 8), bully], plants: lunch).act == :stay
}

test "it won't run through a threat, even one that stands in the only way out" {
  guarded = [animal(:goat, 7, 8), animal(:bossy_goat, 7, 9)]
  sealed = [plant(:bramble, 7, 2)]
  expect choice(guarded, plants: sealed).act is :walk(:north) | :walk(:west) | :walk(:east)
}

test "fear comes before a chase, and a chase before food" {
  (bully, goat, rose) = (animal(:bossy_goat, 7, 5), animal(:goat, 4, 5), [plant(:rose, 8, 5)])
  expect choice([bully], plants: rose).motive == :eat(:rose)
  expect choice([bully, goat], plants: rose) == Choice { motive: :chase(1), act: :walk(:west) }
  expect choice([bully, goat, animal(:goose, 7, 3)], plants: rose).motive is :flee(_)
}

test "a goat walks past lettuces to a bramble, and goes to the trampoline once both are gone" {
  (goat, lettuce) = (animal(:goat, 7, 3), plant(:lettuce, 7, 4))
  expect choice([goat], plants: [lettuce, plant(:bramble, 12, 3)]).act == :walk(:east)
  expect choice([goat], plants: [lettuce]).act == :bite(lettuce.at)
  expect choice([goat]) == Choice { motive: :loaf, act: :walk(:west) }
}

test "only a dog follows its quarry into the lane" {
  in_pursuit = Choice { motive: :chase(1), act: :stay }
  dog = Animal { ..animal(:dog, 7, 9), choice: in_pursuit }
  goose = Animal { ..animal(:goose, 7, 9), choice: in_pursuit }
  expect choice([dog, animal(:postie, 7, 10)]).act == :walk(:south)
  expect choice([goose, animal(:postie, 7, 10)]) == Choice { motive: :loaf, act: :stay }
}

test "a fright wears off" {
  var goat = animal(:goat, 7, 5)
  goat.choice = choice([goat, animal(:bossy_goat, 7, 3)])
  for _ in 0..3 {
    goat.choice = choice([goat])
    expect goat.choice.act == :walk(:south)
  }

  expect choice([goat]).motive == :loaf
}
