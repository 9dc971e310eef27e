// A whole month, played out in advance. Nothing is left to chance, so a plan always ends the same.
import ./cards { Species }
import ./clock { Tick, day_of, last_tick }
import ./garden { Garden }
import ./plan { Day, Plan }
import ./routes { Layout }
import ./scene { Animal, Scene }
import ./turn

pub type Month { pub readonly scenes: List<Scene> }
  claim @scenes.size == last_tick + 1

pub fn Month.new(garden: Garden, plan: Plan) -> Month {
  layout = Layout { ground: garden.ground, gates: plan.gates }
  var scenes: List<Scene> = [first_scene(garden, plan)]
  for tick in 0..last_tick {
    scenes.push(with_delivery(turn.advance(layout, scenes[tick]), garden, plan))
  }

  Month { scenes }
}

pub fn Month.last_scene(self) -> read Scene { @scenes[last_tick] }

fn first_scene(garden: Garden, plan: Plan) -> Scene {
  animals = garden.residents.map(it => Animal { species: it.species, at: it.at, arrived: 0 })
  with_delivery(Scene { tick: 0, animals, plants: garden.plants }, garden, plan)
}

// The van comes at dawn.
fn with_delivery(take scene: Scene, garden: Garden, plan: Plan) -> Scene {
  day = day_of(scene.tick)
  if scene.tick == clock.dawn_of(day) and plan.delivery_on(day) is some(van) {
    animal = Animal { species: van.species, at: garden.entrance(van.lane), arrived: scene.tick }
    scene.animals += List.filled(van.count, animal)
  }

  scene
}

// How many have been delivered up to and including this day. It goes by the paperwork alone.
pub fn delivered(garden: Garden, plan: Plan, species: Species, day: Day) -> Int {
  garden.residents.count(resident => resident.species == species) + plan.booked(species, day)
}
