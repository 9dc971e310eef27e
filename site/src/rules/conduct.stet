// What it means for an animal to obey its card. Only claims use this file, and it calls nothing in
// instinct.stet, so a slip there can't change the rule too.
import ./cards { chases }
import ./flight { Plight }
import ./grid { Direction, Spot }
import ./pursuit { Pursuit }
import ./routes { Layout }
import ./scene { Act, Animal, Choice, Motive, Scene }

spec fn is_seen(layout: Layout, animal: Animal, other: Animal) -> Bool {
  other.at.is_inside_fence()
    and layout.ground.is_in_sight(animal.at, other.at, animal.species.sight)
}

spec fn is_threat(layout: Layout, animal: Animal, other: Animal) -> Bool {
  chases(other.species, animal.species) and is_seen(layout, animal, other)
}

pub spec fn is_quarry(layout: Layout, animal: Animal, other: Animal) -> Bool {
  chases(animal.species, other.species) and is_seen(layout, animal, other)
}

pub spec fn has_threat_in_sight(layout: Layout, scene: Scene, animal: Animal) -> Bool {
  any other in scene.animals { is_threat(layout, animal, other) }
}

// Its motive is to flee from every threat in sight, and from nothing else.
pub spec fn fears_what_it_sees(
  layout: Layout,
  scene: Scene,
  animal: Animal,
  motive: Motive,
) -> Bool {
  :flee(fright) = motive else return false
  every spot: Spot {
    fright.threats.has(spot)
      == any other in scene.animals { other.at == spot and is_threat(layout, animal, other) }
  }
}

// If its motive is to flee, `next` is on the best way out that there is.
pub spec fn flees_well(
  layout: Layout,
  scene: Scene,
  animal: Animal,
  motive: Motive,
  next: Spot,
) -> Bool {
  :flee(fright) = motive else return true
  plight = Plight { layout, plants: scene.plants, animal, threats: fright.threats }
  plight.is_fled_to(next)
}

// With no threat in sight, it only flees while an earlier fright is wearing off.
pub spec fn calms_down(layout: Layout, scene: Scene, animal: Animal, motive: Motive) -> Bool {
  if has_threat_in_sight(layout, scene, animal) { return true }
  match animal.choice.motive {
    :flee(was) if was.steps_left > 0 =>
      motive is :flee(now) and now.threats == was.threats and now.steps_left == was.steps_left - 1
    else => motive is not :flee(_)
  }
}

// Unless it's fleeing, it goes after the nearest quarry in sight. With none in sight, it starts no
// new chase.
pub spec fn hunts_by_its_card(
  layout: Layout,
  scene: Scene,
  animal: Animal,
  motive: Motive,
) -> Bool {
  if motive is :flee(_) { return true }
  if every other in scene.animals { not is_quarry(layout, animal, other) } {
    return motive is not :chase(_) or motive == animal.choice.motive
  }

  :chase(id) = motive else return false
  quarry = scene.animals.get(id) else return false
  is_quarry(layout, animal, quarry) and every other in scene.animals {
    if is_quarry(layout, animal, other) {
      animal.at.squared_distance(quarry.at) <= animal.at.squared_distance(other.at)
    }
  }
}

// If its motive is to chase, `next` is on the way to its quarry.
spec fn chases_well(
  layout: Layout,
  scene: Scene,
  animal: Animal,
  motive: Motive,
  next: Spot,
) -> Bool {
  :chase(id) = motive else return true
  quarry = scene.animals.get(id) else return false
  pursuit = Pursuit { layout, plants: scene.plants, animal, quarry: quarry.at }
  pursuit.leads_to(next)
}

// It only bites when its mind is on food, and then at a plant of its diet that's within reach.
pub spec fn eats_by_its_card(layout: Layout, scene: Scene, animal: Animal, choice: Choice) -> Bool {
  :bite(spot) = choice.act else return true
  :eat(crop) = choice.motive else return false
  animal.species.diet().has(crop)
    and (any way: Direction { layout.reach(animal.at, way) == some(spot) })
    and any plant in scene.plants {
      plant.at == spot and plant.crop == crop and plant.bites_left > 0
    }
}

// Nobody goes home of their own accord. An animal only leaves in a fright, or if it's a dog whose
// quarry has left.
spec fn only_leaves_if_driven(scene: Scene, animal: Animal, motive: Motive, next: Spot) -> Bool {
  next.is_inside_fence() or match motive {
    :flee(_) => true
    :chase(id) => animal.species == :dog and id < scene.animals.size and not scene.has_inside(id)
    :eat(_) | :loaf => false
  }
}

// Where an act leaves an animal. That's none for a step that can't be taken.
pub spec fn destination(layout: Layout, animal: Animal, act: Act) -> Spot? {
  if act is :walk(way) { layout.step(animal.species, animal.at, way) } else { animal.at }
}

// The rules for any turn, of an animal that makes this choice and ends the tick on `next`.
pub spec fn obeys_its_card(
  layout: Layout,
  scene: Scene,
  animal: Animal,
  choice: Choice,
  next: Spot,
) -> Bool {
  opaque

  destination(layout, animal, choice.act) == some(next)
    and (next == animal.at or flight.is_bare(scene.plants, next))
    and only_leaves_if_driven(scene, animal, choice.motive, next)
    and flees_well(layout, scene, animal, choice.motive, next)
    and calms_down(layout, scene, animal, choice.motive)
    and hunts_by_its_card(layout, scene, animal, choice.motive)
    and chases_well(layout, scene, animal, choice.motive, next)
    and eats_by_its_card(layout, scene, animal, choice)
}
