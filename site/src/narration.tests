import ./rules/grid { Spot }
import ./rules/order_book { acacia }
import ./rules/scene { Act, Animal, Choice, Fright }

fn when_frightened(act: Act) -> Text {
  choice = Choice { motive: :flee(Fright { threats: [Spot { x: 5, y: 5 }], steps_left: 3 }), act }
  goat = Animal { species: :goat, at: Spot { x: 4, y: 5 }, arrived: 0, choice }
  activity(acacia.garden.ground, Scene { tick: 1, animals: [goat], plants: [] }, 0)
}

expect when_frightened(:walk(:west)) == "running away"
expect when_frightened(:stay) == "cornered, and regretting everything"

test "an animal that's short of its haunt is on its way there" {
  choice = Choice { motive: :loaf, act: :walk(:north) }
  dog = Animal { species: :dog, at: Spot { x: 4, y: 5 }, arrived: 0, choice }
  expect activity(acacia.garden.ground, Scene { tick: 1, animals: [dog], plants: [] }, 0)
    == "strolling to the kennel"
}
