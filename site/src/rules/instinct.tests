import ./cards { Crop, Species }
import ./ground { Ground }
import ./shorthand { gate }

const yard = Layout {
  ground: Ground("""
    ===============
    #######E#######
    #.............#
    #o............#
    #.............#
    #.............#
    #..........HHH#
    #..........#..#
    #..........#..#
    #######E#######
    ===============
    """),
  gates: [],
}

fn animal(species: Species, x: grid.Column, y: grid.Row) -> Animal {
  Animal { species, at: Spot { x, y }, arrived: 0 }
}

fn plant(crop: Crop, x: grid.Column, y: grid.Row) -> Plant {
  Plant { at: Spot { x, y }, crop, bites_left: crop.bites }
}

// What the first of the animals does.
fn choice(animals: [Animal], plants: [Plant] = []) -> Choice {
  choose(yard, Scene { tick: 0, animals, plants }, 0)
}

// The squares that a goat treads on its way to a lane, while the bossy goats stand still.
fn getaway(from: Animal, bullies: [Animal], plants: [Plant] = []) -> List<Spot> {
  var goat = from, trail = List<Spot>()
  while goat.is_present() and trail.size < 30 {
    goat.choice = choice([goat] + bullies, plants: plants)
    :walk(way) = goat.choice.act else break
    goat.at = goat.at.neighbor(way) else break
    trail.push(goat.at)
  }

  trail
}

test "a goat bites the bramble beside it, unless it can see a bossy goat" {
  (goat, lunch) = (animal(:goat, 7, 5), [plant(:bramble, 8, 5)])
  expect choice([goat, animal(:bossy_goat, 2, 5)], plants: lunch).act == :bite(Spot { x: 8, y: 5 })
  expect choice([goat, animal(:bossy_goat, 3, 5)], plants: lunch).motive is :flee(_)
}

test "a threat behind a hedge or out in the lane isn't in sight" {
  expect choice([animal(:goat, 12, 5), animal(:bossy_goat, 12, 7)]).motive == :loaf
  expect choice([animal(:goat, 7, 8), animal(:bossy_goat, 7, 10)]).motive == :loaf
}

test "it runs for the way out that leads away, even if the other is nearer" {
  expect choice([animal(:goat, 7, 7), animal(:bossy_goat, 6, 8)]).act == :walk(:north)
  expect choice([animal(:goat, 7, 3), animal(:bossy_goat, 6, 2)]).act == :walk(:south)
}

test "if it has to pass a threat, it goes the long way round to keep two squares off" {
  (bully, sealed) = (animal(:bossy_goat, 7, 6), [plant(:bramble, 7, 2)])
  trail = getaway(animal(:goat, 6, 4), [bully], plants: sealed)
  expect trail.first() == Spot { x: 5, y: 4 } and trail.last() == Spot { x: 7, y: 10 }
  expect trail.size == 9 and trail.map(spot => spot.squared_distance(bully.at)).min() == 4
}

test "it squeezes past a threat that stands beside the only way out" {
  (bully, sealed) = (animal(:bossy_goat, 8, 8), [plant(:bramble, 7, 2)])
  expect getaway(animal(:goat, 7, 5), [bully], plants: sealed).map(spot => (spot.x, spot.y))
    == [(7, 6), (7, 7), (7, 8), (7, 9), (7, 10)]
}

test "it keeps off every threat in sight, and not just the nearest" {
  (behind, ahead) = (animal(:bossy_goat, 7, 3), animal(:bossy_goat, 7, 6))
  trail = getaway(animal(:goat, 6, 4), [behind, ahead], plants: [plant(:bramble, 7, 2)])
  expect trail.last() == Spot { x: 7, y: 10 }
  expect trail.all(spot => spot.squared_distance(ahead.at) >= 2)
}

test "with no way out, it backs into the far corner and still won't eat" {
  (bully, lunch) = (animal(:bossy_goat, 10, 7), [plant(:bramble, 13, 7)])
  expect choice([animal(:goat, 12, 8), bully], plants: lunch).act == :walk(:east)
  expect choice([animal(:goat, 13, 8), bully], plants: lunch).act == :stay
}

test "it won't run through a threat, even one that stands in the only way out" {
  guarded = [animal(:goat, 7, 8), animal(:bossy_goat, 7, 9)]
  sealed = [plant(:bramble, 7, 2)]
  expect choice(guarded, plants: sealed).act is :walk(:north) | :walk(:west) | :walk(:east)
}

test "it won't run through one threat when another is on its own square" {
  guarded = [animal(:goat, 7, 8), animal(:bossy_goat, 7, 8), animal(:bossy_goat, 7, 9)]
  expect choice(guarded).act == :walk(:north)
}

test "fear comes before a chase, and a chase before food" {
  (bully, goat, rose) = (animal(:bossy_goat, 7, 5), animal(:goat, 4, 5), [plant(:rose, 8, 5)])
  expect choice([bully], plants: rose).motive == :eat(:rose)
  expect choice([bully, goat], plants: rose) == Choice { motive: :chase(1), act: :walk(:west) }
  expect choice([bully, goat, animal(:goose, 7, 3)], plants: rose).motive is :flee(_)
}

test "a goat walks past lettuces to a bramble, and goes to the trampoline once both are gone" {
  (goat, lettuce) = (animal(:goat, 7, 3), plant(:lettuce, 7, 4))
  expect choice([goat], plants: [lettuce, plant(:bramble, 12, 3)]).act == :walk(:east)
  expect choice([goat], plants: [lettuce]).act == :bite(lettuce.at)
  expect choice([goat]) == Choice { motive: :loaf, act: :walk(:west) }
}

test "only a dog follows its quarry into the lane" {
  in_pursuit = Choice { motive: :chase(1), act: :stay }
  dog = Animal { ..animal(:dog, 7, 9), choice: in_pursuit }
  goose = Animal { ..animal(:goose, 7, 9), choice: in_pursuit }
  expect choice([dog, animal(:postie, 7, 10)]).act == :walk(:south)
  expect choice([goose, animal(:postie, 7, 10)]) == Choice { motive: :loaf, act: :stay }
}

test "a goat doesn't leave for a bramble that it could only reach from the lane" {
  expect choice([animal(:goat, 7, 9)], plants: [plant(:bramble, 8, 10)])
    == Choice { motive: :loaf, act: :walk(:north) }
}

test "a hunter stops beside its quarry" {
  expect choice([animal(:dog, 6, 5), animal(:goose, 7, 5)])
    == Choice { motive: :chase(1), act: :stay }
}

test "nobody bites through a gate that's against them" {
  way = each(Direction.east, Direction.west)
  lunch = plant(:bramble, 8, 5)
  standing = Scene { tick: 0, animals: [animal(:goat, 7, 5)], plants: [lunch] }
  chosen = choose(Layout { ..yard, gates: [gate(7, 5, way)] }, standing, 0)
  expect (chosen.act == :bite(lunch.at)) == (way == :east)
}

test "a calm animal lets an elder of its own kind go first, but nobody else" {
  (elder, act) = each((Species.goat, Act.stay), (Species.postie, Act.walk(:west)))
  queue = Scene { tick: 0, animals: [animal(elder, 7, 3), animal(:goat, 7, 3)], plants: [] }
  expect choose(yard, queue, 1).act == act
}

test "a goat leaves an elder's bramble for the nearest free one, unless it would have to queue" {
  brambles = [plant(:bramble, 2, 5), plant(:bramble, 7, 2), plant(:bramble, 8, 5)]
  bite = Act.bite(brambles[2].at)
  (elder, act) = each((animal(:goat, 9, 5), Act.walk(:north)), (animal(:goat, 7, 5), bite))
  eating = Animal { ..elder, choice: Choice { motive: :eat(:bramble), act: bite } }
  meal = Scene { tick: 0, animals: [eating, animal(:goat, 7, 5)], plants: brambles }
  expect choose(yard, meal, 1).act == act
}

test "nobody queues behind a hunter that's stuck at a hedge" {
  stuck = Animal { ..animal(:bossy_goat, 12, 5), choice: Choice { motive: :chase(2), act: :stay } }
  animals: List<Animal> = [stuck, animal(:bossy_goat, 12, 5), animal(:goat, 12, 7)]
  queue = Scene { tick: 0, animals, plants: [plant(:rose, 8, 5)] }
  expect choose(yard, queue, 0) == stuck.choice
  expect choose(yard, queue, 1) == Choice { motive: :eat(:rose), act: :walk(:west) }
}

test "a fright wears off" {
  var goat = animal(:goat, 7, 5)
  goat.choice = choice([goat, animal(:bossy_goat, 7, 3)])
  for _ in 0..3 {
    goat.choice = choice([goat])
    expect goat.choice.act == :walk(:south)
  }

  expect choice([goat]).motive == :loaf
}
