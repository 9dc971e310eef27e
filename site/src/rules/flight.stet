// What it means to flee. Only claims use this file. It speaks of every walk that an animal could
// take, and knows nothing of how instinct.stet finds one.
import ./grid { Spot }
import ./routes { Layout }
import ./scene { Animal, Plant }

// A frightened animal's situation. A berth is a squared distance to keep from every threat.
pub spec data Plight { layout: Layout, plants: List<Plant>, animal: Animal, threats: List<Spot> }

// Whether `next` is the right square to be on after this tick.
pub spec fn Plight.is_fled_to(self, next: Spot) -> Bool {
  opaque

  no_nearer = max(clearance(@animal.at, @threats), 1)
  if @has_way_out(no_nearer) { return @starts_way_out(no_nearer, next) }
  if @has_way_out(2 * 2) { return @starts_way_out(2 * 2, next) }
  if @has_way_out(1) { return @starts_way_out(1, next) }
  @starts_retreat(next)
}

// It doesn't stand still while there's a way out, and it doesn't run onto a threat.
pub spec fn Plight.is_sensible(self, next: Spot) -> Bool {
  if next == @animal.at { not @has_way_out(1) } else { not @threats.has(next) }
}

pub proof fn fleeing_is_sensible(plight: Plight, next: Spot) {
  require plight.is_fled_to(next)
  claim plight.is_sensible(next)
}

pub spec fn Plight.has_way_out(self, berth: Int) -> Bool {
  any walk: List<Spot> { @is_way_out(berth, walk) }
}

// `next` is the first step of a shortest way out.
pub spec fn Plight.starts_way_out(self, berth: Int, next: Spot) -> Bool {
  any walk: List<Spot> {
    @is_shortest_way_out(berth, walk) and walk.get(1) == some(next)
  }
}

pub spec fn Plight.is_shortest_way_out(self, berth: Int, walk: [Spot]) -> Bool {
  @is_way_out(berth, walk) and every other: List<Spot> {
    if @is_way_out(berth, other) { walk.size <= other.size }
  }
}

pub spec fn Plight.is_way_out(self, berth: Int, walk: [Spot]) -> Bool {
  @is_open(berth, walk) and not walk[walk.size - 1].is_inside_fence()
}

// `next` is the first step to the furthest square that it can reach, unless it's there already.
pub spec fn Plight.starts_retreat(self, next: Spot) -> Bool {
  any walk: List<Spot> {
    @is_best_retreat(walk) and next == (walk.get(1) else @animal.at)
  }
}

pub spec fn Plight.is_best_retreat(self, walk: [Spot]) -> Bool {
  @is_open(1, walk) and every other: List<Spot> {
    if @is_open(1, other) {
      (end, other_end) = (walk[walk.size - 1], other[other.size - 1])
      clearance(other_end, @threats) <= clearance(end, @threats)
        and (other_end != end or walk.size <= other.size)
    }
  }
}

// The animal can take this walk, without treading on a plant or coming too near a threat.
pub spec fn Plight.is_open(self, berth: Int, walk: [Spot]) -> Bool {
  @layout.is_walk(@animal.species, @animal.at, walk) and every i in 1..walk.size {
    is_bare(@plants, walk[i]) and keeps_off(walk[i], @threats, berth)
  }
}

pub spec fn is_bare(plants: [Plant], spot: Spot) -> Bool {
  every plant in plants { plant.at != spot or plant.bites_left == 0 }
}

pub spec fn keeps_off(spot: Spot, threats: [Spot], berth: Int) -> Bool {
  every threat in threats { spot.squared_distance(threat) >= berth }
}

// The squared distance to the nearest threat.
pub spec fn clearance(spot: Spot, threats: [Spot]) -> Int {
  claim keeps_off(spot, threats, result)
  claim threats.is_empty() or any threat in threats { spot.squared_distance(threat) == result }

  first = threats.first() else return 0
  if threats.size == 1 { return spot.squared_distance(first) }
  min(spot.squared_distance(first), clearance(spot, threats[1..]))
}
