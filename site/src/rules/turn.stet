// One tick. All the animals choose while looking at the same scene, and then they all act.
import ./clock
import ./conduct { fears_what_it_sees, has_threat_in_sight, obeys_its_card }
import ./grid { Spot }
import ./hunger
import ./instinct
import ./routes { Layout }
import ./scene { Animal, Choice, Plant, Scene }

// Every animal that can see a threat spends the tick fleeing.
pub spec fn fear_comes_first(layout: Layout, before: Scene, after: Scene) -> Bool {
  every id, animal in before.animals {
    if animal.is_present() and has_threat_in_sight(layout, before, animal) {
      id < after.animals.size
        and fears_what_it_sees(layout, before, animal, after.animals[id].choice.motive)
    }
  }
}

// Every animal inside the fence moves, flees, chases and eats as conduct.stet and hunger.stet say.
pub spec fn cards_are_obeyed(layout: Layout, before: Scene, after: Scene) -> Bool {
  every id, animal in before.animals {
    if animal.is_present() {
      after.animals.get(id) is some(moved)
        and obeys_its_card(layout, before, animal, moved.choice, moved.at)
        and hunger.of(layout, before, id).is_heeded_by(moved.choice)
    }
  }
}

// A plant only changes if it's bitten by an animal that has no threat in sight.
pub spec fn only_the_calm_eat(layout: Layout, before: Scene, after: Scene) -> Bool {
  after.plants.size == before.plants.size and every i, plant in before.plants {
    after.plants[i] == plant or any id, animal in before.animals {
      id < after.animals.size
        and after.animals[id].choice.act == :bite(plant.at)
        and animal.is_present()
        and not has_threat_in_sight(layout, before, animal)
    }
  }
}

// A plant loses one bite to each animal that bites it, and never moves, changes kind or grows back.
pub spec fn bites_add_up(before: Scene, after: Scene) -> Bool {
  every i, plant in before.plants {
    bites =
      after.animals.count(animal => animal.is_present() and animal.choice.act == :bite(plant.at))
    after.plants.get(i) is some(left)
      and left.at == plant.at
      and left.crop == plant.crop
      and left.bites_left == max(plant.bites_left - bites, 0)
  }
}

// Whoever moves into or out of a gate goes one square, the way that it points.
pub spec fn gates_hold(layout: Layout, before: Scene, after: Scene) -> Bool {
  every id, animal in before.animals {
    id < after.animals.size and respects_gates(layout, animal.at, after.animals[id].at)
  }
}

spec fn respects_gates(layout: Layout, from: Spot, to: Spot) -> Bool {
  every gate in layout.gates {
    if from != to and (gate.at == from or gate.at == to) { from.neighbor(gate.way) == some(to) }
  }
}

// A turn only changes an animal's record by signing it out, and nobody comes back.
pub spec fn is_same_guest(before: Animal, after: Animal, tick: clock.Tick) -> Bool {
  has_just_left = before.is_present() and not after.is_present()
  after.species == before.species
    and after.arrived == before.arrived
    and (before.is_present() or not after.is_present())
    and after.left == (if has_just_left { some(tick) } else { before.left })
}

pub fn advance(layout: Layout, scene: Scene) -> Scene {
  require scene.tick < clock.last_tick
  proved require scene.motives_have_causes()
  claim result.motives_have_causes()
  claim never panics
  claim result.tick == scene.tick + 1 and result.animals.size == scene.animals.size
  claim every id, animal in scene.animals { is_same_guest(animal, result.animals[id], scene.tick) }
  claim fear_comes_first(layout, scene, result)
  claim cards_are_obeyed(layout, scene, result)
  claim only_the_calm_eat(layout, scene, result)
  claim bites_add_up(scene, result)
  claim gates_hold(layout, scene, result)

  animals = List.filled_by(scene.animals.size, id => after_turn(layout, scene, id))
  Scene { tick: scene.tick + 1, animals, plants: scene.plants.map(plant => grazed(plant, animals)) }
}

fn after_turn(layout: Layout, scene: Scene, id: Size) -> Animal {
  require id < scene.animals.size
  proved require scene.motives_have_causes()

  var animal = scene.animals[id]
  if not animal.is_present() { return animal }
  animal.choice = instinct.choose(layout, scene, id)
  if animal.choice.act is :walk(way) {
    animal.at = layout.step(animal.species, animal.at, way) else panic("routes can be walked")
    if not animal.is_present() { animal.left = scene.tick }
  }

  animal
}

fn grazed(plant: Plant, animals: [Animal]) -> Plant {
  bites = animals.count(animal => animal.is_present() and animal.choice.act == :bite(plant.at))
  Plant { ..plant, bites_left: plant.bites_left - min(bites, plant.bites_left) }
}
