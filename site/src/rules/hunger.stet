// What it means to go for food. Only claims use this file. It speaks of every walk that an animal
// could take, and knows nothing of how instinct.stet finds one.
import ./cards { Crop }
import ./flight { is_bare }
import ./grid { Direction, Spot }
import ./routes { Layout }
import ./scene { Act, Animal, Choice, Plant, Scene }

// An animal's situation at mealtime. Its elders are the animals that came before it.
pub spec data Hunger { layout: Layout, plants: List<Plant>, animal: Animal, elders: List<Animal> }

pub spec fn of(layout: Layout, scene: Scene, id: Int) -> Hunger {
  Hunger { layout, plants: scene.plants, animal: scene.animals[id], elders: scene.animals[..id] }
}

// With nothing to flee or chase, it goes for the first crop on its card that it can get to. It only
// loafs if there's none.
pub spec fn Hunger.is_heeded_by(self, choice: Choice) -> Bool {
  opaque

  diet = @animal.species.diet()
  match choice.motive {
    :eat(crop) => @goes_for(crop, choice.act) and any rank, liked in diet {
      liked == crop and every better in 0..rank { not @can_get(diet[better]) }
    }
    :loaf => every crop in diet { not @can_get(crop) }
    :flee(_) | :chase(_) => true
  }
}

// It bites, or it takes a step toward such a plant. It never stands idle beside one.
pub spec fn Hunger.goes_for(self, crop: Crop, act: Act) -> Bool {
  match act {
    :bite(_) => @is_beside(crop, @animal.at)
    :walk(way) => any walk: List<Spot> {
      @is_direct_way_to(crop, walk)
        and walk.size > 1
        and @layout.step(@animal.species, @animal.at, way) == some(walk[1])
    }
    :stay => @can_get(crop) and not @is_beside(crop, @animal.at) and @is_in_queue()
  }
}

// An elder of its kind has the same square. That one isn't on a chase, so the head of a queue
// always bites or moves on.
pub spec fn Hunger.is_in_queue(self) -> Bool {
  any elder in @elders {
    elder.species == @animal.species
      and elder.at == @animal.at
      and elder.choice.motive is not :chase(_)
  }
}

pub spec fn Hunger.can_get(self, crop: Crop) -> Bool {
  any walk: List<Spot> { @is_way_to(crop, walk) }
}

// No other walk gets to the same square sooner.
pub spec fn Hunger.is_direct_way_to(self, crop: Crop, walk: [Spot]) -> Bool {
  @is_way_to(crop, walk) and every other: List<Spot> {
    if @is_way_to(crop, other) and other[other.size - 1] == walk[walk.size - 1] {
      walk.size <= other.size
    }
  }
}

// The animal can take this walk without treading on a plant, and it ends in the garden beside the
// crop.
pub spec fn Hunger.is_way_to(self, crop: Crop, walk: [Spot]) -> Bool {
  @layout.is_walk(@animal.species, @animal.at, walk)
    and (every i in 1..walk.size { is_bare(@plants, walk[i]) })
    and walk[walk.size - 1].is_inside_fence()
    and @is_beside(crop, walk[walk.size - 1])
}

pub spec fn Hunger.is_beside(self, crop: Crop, spot: Spot) -> Bool {
  any plant in @plants {
    plant.crop == crop
      and plant.bites_left > 0
      and any way: Direction { @layout.reach(spot, way) == some(plant.at) }
  }
}
