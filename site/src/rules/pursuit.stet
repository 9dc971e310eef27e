// What it means to give chase. Only claims use this file. It speaks of every walk that an animal
// could take, and knows nothing of how instinct.stet finds one.
import ./flight { is_bare }
import ./grid { Spot }
import ./routes { Layout }
import ./scene { Animal, Plant }

// A hunter's situation. `quarry` is where its quarry stands, which is in a lane if it has left.
pub spec data Pursuit { layout: Layout, plants: List<Plant>, animal: Animal, quarry: Spot }

// `next` is the first step to the square that's nearest the quarry, unless the hunter is there
// already, or has no way to follow it out.
pub spec fn Pursuit.leads_to(self, next: Spot) -> Bool {
  opaque

  if every walk: List<Spot> { not @is_open(walk) } { return next == @animal.at }
  any walk: List<Spot> { @is_best(walk) and next == (walk.get(1) else @animal.at) }
}

pub spec fn Pursuit.is_best(self, walk: [Spot]) -> Bool {
  @is_open(walk) and every other: List<Spot> {
    if @is_open(other) {
      (end, other_end) = (walk[walk.size - 1], other[other.size - 1])
      end.squared_distance(@quarry) <= other_end.squared_distance(@quarry)
        and (other_end != end or walk.size <= other.size)
    }
  }
}

// The hunter can take this walk without treading on a plant, or on a quarry that's in the garden.
// It ends on the quarry's side of the fence.
pub spec fn Pursuit.is_open(self, walk: [Spot]) -> Bool {
  @layout.is_walk(@animal.species, @animal.at, walk)
    and walk[walk.size - 1].is_inside_fence() == @quarry.is_inside_fence()
    and every i in 1..walk.size {
      is_bare(@plants, walk[i]) and (walk[i] != @quarry or not @quarry.is_inside_fence())
    }
}
