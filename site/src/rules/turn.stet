// One tick. All the animals choose while looking at the same scene, and then they all act.
import ./clock { Tick }
import ./instinct { has_threat_in_sight }
import ./routes { Layout }
import ./scene { Animal, Choice, Plant, Scene }

pub fn advance(layout: Layout, scene: Scene) -> Scene {
  require scene.tick < clock.last_tick

  animals = List.filled_by(scene.animals.size, id => after_turn(layout, scene, id))
  Scene { tick: scene.tick + 1, animals, plants: scene.plants.map(plant => grazed(plant, animals)) }
}

fn after_turn(layout: Layout, scene: Scene, id: Size) -> Animal {
  require id < scene.animals.size

  var animal = scene.animals[id]
  if not animal.is_present() { return animal }
  animal.choice = instinct.choose(layout, scene, id)
  if animal.choice.act is :walk(way) {
    animal.at = layout.step(animal.species, animal.at, way) else panic("routes can be walked")
    if not animal.is_present() { animal.left = scene.tick }
  }

  animal
}

fn grazed(plant: Plant, animals: [Animal]) -> Plant {
  bites = animals.count(animal => animal.is_present() and animal.choice.act == :bite(plant.at))
  Plant { ..plant, bites_left: plant.bites_left - min(bites, plant.bites_left) }
}
