import ./rules/grid { Spot }
import ./rules/order_book { jobs }
import ./rules/scene { Act, Animal, Choice, Fright }

fn when_frightened(act: Act) -> Text {
  choice = Choice { motive: :flee(Fright { threats: [Spot { x: 5, y: 5 }], steps_left: 3 }), act }
  goat = Animal { species: :goat, at: Spot { x: 4, y: 5 }, arrived: 0, choice }
  activity(jobs[0].garden.ground, Scene { tick: 1, animals: [goat], plants: [] }, 0)
}

expect when_frightened(:walk(:west)) == "running away"
expect when_frightened(:stay) == "cornered, and regretting everything"
