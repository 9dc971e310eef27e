// Everything that moves or grows in the garden, at one tick.
import ./cards { Crop, Species }
import ./clock { Tick }
import ./grid { Direction, Spot }

pub data Plant { at: Spot, crop: Crop, bites_left: Size }

pub fn Plant.is_standing(self) -> Bool { @bites_left > 0 }
pub fn Plant.is_bitten(self) -> Bool { @bites_left < @crop.bites }

// Where an animal last saw its threats, and how much further it will run without seeing one again.
pub data Fright { threats: List<Spot>, steps_left: Int }

pub type Motive = flee(Fright) | chase(quarry: Size) | eat(Crop) | loaf
pub type Act = stay | walk(Direction) | bite(Spot)
pub data Choice { motive: Motive, act: Act }

// An animal's id is its place in the scene's list. `left` is its last tick inside the fence, once
// it has gone, and `choice` is what it did in the tick before this one.
pub data Animal {
  species: Species,
  at: Spot,
  arrived: Tick,
  left: Tick? = none,
  choice: Choice = Choice { motive: :loaf, act: :stay },
}

pub fn Animal.is_present(self) -> Bool { @at.is_inside_fence() }

// Animals that have gone stay in the list, at the place in the lane where they were collected.
pub data Scene { tick: Tick, animals: List<Animal>, plants: List<Plant> }

// An animal is marked as gone exactly when it's outside the fence, and no date is in the future.
pub spec fn Scene.is_in_order(self) -> Bool {
  every animal in @animals {
    match animal.left {
      some(left) => not animal.is_present() and animal.arrived <= left < @tick
      none => animal.is_present() and animal.arrived <= @tick
    }
  }
}

// Every fright has a threat, and every chase has a quarry.
pub spec fn Scene.motives_have_causes(self) -> Bool {
  every animal in @animals { @has_cause(animal.choice.motive) }
}

pub spec fn Scene.has_cause(self, motive: Motive) -> Bool {
  match motive {
    :flee(fright) => not fright.threats.is_empty()
    :chase(quarry) => quarry < @animals.size
    :eat(_) | :loaf => true
  }
}

pub spec fn Scene.has_inside(self, id: Int) -> Bool {
  0 <= id < @animals.size and @animals[id].is_present()
}

pub fn Scene.present(self, species: Species) -> Int {
  @animals.count(animal => animal.species == species and animal.is_present())
}

pub fn Scene.gone(self, species: Species) -> Int {
  @animals.count(animal => animal.species == species and animal.left is not none)
}

pub fn Scene.standing(self, crop: Crop) -> Int {
  @plants.count(plant => plant.crop == crop and plant.is_standing())
}
