// Where an animal can walk, and its shortest way to each place.
import ./cards { Species }
import ./grid { Direction, Spot }
import ./ground { Ground }
import ./plan { Gate }

// The ground, and the gates that have been hung on it.
pub data Layout { ground: Ground, gates: List<Gate> }

// Whether a gate on this square stops anyone who's going this way.
fn Layout.bars(self, spot: Spot, way: Direction) -> Bool {
  @gates.any(gate => gate.at == spot and gate.way != way)
}

// The next square along, unless a gate is against it. This limits biting as well as walking.
pub fn Layout.reach(self, from: Spot, way: Direction) -> Spot? {
  to = try from.neighbor(way)
  if @bars(from, way) or @bars(to, way) { none } else { to }
}

// Where one step leads, if the ground and the gates allow it.
pub fn Layout.step(self, species: Species, from: Spot, way: Direction) -> Spot? {
  claim every to: Spot {
    (result == some(to))
      == (to.x == from.x + way.dx
        and to.y == from.y + way.dy
        and @ground.at(to) is not :fence | :hedge | :tree | :shed
        and (@ground.at(to) != :pond or species == :goose)
        and every gate in @gates {
          if gate.at == from or gate.at == to { gate.way == way }
        })
  }

  to = try @reach(from, way)
  terrain = @ground.at(to)
  if terrain.is_solid or (terrain == :pond and not species.can_swim()) { none } else { to }
}

// A walk lists the squares that an animal could tread, starting with the one that it's on. It goes
// no further than a lane.
pub spec fn Layout.is_walk(self, species: Species, from: Spot, walk: [Spot]) -> Bool {
  walk.size > 0
    and walk[0] == from
    and every i in 1..walk.size { @leads(species, walk[i - 1], walk[i]) }
}

spec fn Layout.leads(self, species: Species, from: Spot, to: Spot) -> Bool {
  from.is_inside_fence() and any way: Direction { @step(species, from, way) == some(to) }
}

pub spec fn avoids(walk: [Spot], obstacles: [Spot]) -> Bool {
  every i in 1..walk.size { not obstacles.has(walk[i]) }
}

// A shortest walk. Animals think again after every step, so only the first is kept. That's none for
// the square where the walk starts.
pub data Route { to: Spot, first_step: Direction?, walk: ProofOnly<List<Spot>> }

// The route's walk is a real one, which ends where it says and starts as it says.
pub spec fn Layout.is_route(self, species: Species, from: Spot, route: Route) -> Bool {
  @is_walk(species, from, route.walk)
    and route.walk.size <= Size.max_items()
    and route.walk[route.walk.size - 1] == route.to
    and match route.first_step {
      some(way) => route.walk.size > 1 and @step(species, from, way) == some(route.walk[1])
      none => route.walk.size == 1
    }
}

// One of the routes gets there in at most this many squares.
pub spec fn reaches(routes: [Route], to: Spot, squares: Int) -> Bool {
  any route in routes { route.to == to and route.walk.size <= squares }
}

pub spec fn are_nearest_first(routes: [Route]) -> Bool {
  every later in 0..routes.size {
    every earlier in 0..later { routes[earlier].walk.size <= routes[later].walk.size }
  }
}

// The routes to every square that can be reached without crossing an obstacle, nearest first. Where
// two are equally short, `quirk` settles it, so that a herd doesn't move as one.
pub fn Layout.routes(
  self,
  species: Species,
  from: Spot,
  obstacles: [Spot],
  quirk: Size,
) -> List<Route> {
  // Every route can be walked, and no walk gets anywhere else, or anywhere sooner.
  claim every route in result {
    @is_route(species, from, route) and avoids(route.walk, obstacles)
  }

  claim every walk: List<Spot> {
    if @is_walk(species, from, walk) and avoids(walk, obstacles) {
      reaches(result, walk[walk.size - 1], walk.size)
    }
  }

  claim not result.is_empty() and are_nearest_first(result)

  var is_closed = [false; grid.square_count]
  for done, spot in obstacles {
    invariant every other: Spot { is_closed[other.index()] == obstacles[..done].has(other) }

    is_closed[spot.index()] = true
  }

  is_closed[from.index()] = true

  var routes: List<Route> = [Route { to: from, first_step: none, walk: proof_only([from]) }]
  var explored = 0
  while explored < routes.size {
    invariant 0 <= explored <= routes.size and reaches(routes, from, 1)
    invariant every found in routes {
      @is_route(species, from, found) and avoids(found.walk, obstacles)
    }

    invariant are_closed(is_closed, obstacles, routes)
    invariant are_nearest_first(routes)
    invariant every found in routes { found.walk.size <= routes.size }
    invariant if explored < routes.size {
      every found in routes { found.walk.size <= routes[explored].walk.size + 1 }
    }

    invariant every i in 0..explored { @is_explored(species, obstacles, routes, routes[i]) }

    route = routes[explored]
    explored += 1

    // An animal that reaches a lane is gone, so no route goes on from there.
    if not route.to.is_inside_fence() { continue }
    for turn in 0..4 {
      invariant explored <= routes.size
        and identical(routes[explored - 1], route)
        and reaches(routes, from, 1)
      invariant every found in routes {
        @is_route(species, from, found) and avoids(found.walk, obstacles)
      }

      invariant are_closed(is_closed, obstacles, routes)
      invariant are_nearest_first(routes)
      invariant every found in routes { found.walk.size <= routes.size }
      invariant every found in routes { found.walk.size <= route.walk.size + 1 }
      invariant every i in 0..explored - 1 { @is_explored(species, obstacles, routes, routes[i]) }
      invariant every t in 0..turn {
        @is_tried(species, obstacles, routes, route, Direction.all[(quirk + t) % 4])
      }

      way = Direction.all[(quirk + turn) % 4]
      to = @step(species, route.to, way) else continue
      if is_closed[to.index()] { continue }
      is_closed[to.index()] = true
      routes.push(Route {
        to,
        first_step: route.first_step else way,
        walk: proof_only(route.walk + [to]),
      })
    }
  }

  prove every walk: List<Spot> {
    if @is_walk(species, from, walk) and avoids(walk, obstacles) {
      reaches(routes, walk[walk.size - 1], walk.size)
    }
  } by {
    nothing_is_missed(self, species, from, obstacles, routes, walk, walk.size - 1)
  }

  routes
}

spec fn are_closed(
  is_closed: [Bool; grid.square_count],
  obstacles: [Spot],
  routes: [Route],
) -> Bool {
  every spot: Spot {
    is_closed[spot.index()] == (obstacles.has(spot) or any route in routes { route.to == spot })
  }
}

spec fn Layout.is_tried(
  self,
  species: Species,
  obstacles: [Spot],
  routes: [Route],
  route: Route,
  way: Direction,
) -> Bool {
  to = @step(species, route.to, way) else return true
  obstacles.has(to) or reaches(routes, to, route.walk.size + 1)
}

spec fn Layout.is_explored(
  self,
  species: Species,
  obstacles: [Spot],
  routes: [Route],
  route: Route,
) -> Bool {
  not route.to.is_inside_fence()
    or every way: Direction { @is_tried(species, obstacles, routes, route, way) }
}

proof fn nothing_is_missed(
  layout: Layout,
  species: Species,
  from: Spot,
  obstacles: [Spot],
  routes: [Route],
  walk: [Spot],
  steps: Int,
) {
  require layout.is_walk(species, from, walk) and avoids(walk, obstacles) and 0 <= steps < walk.size
  require reaches(routes, from, 1)
  require every route in routes { layout.is_explored(species, obstacles, routes, route) }
  claim reaches(routes, walk[steps], steps + 1)

  if steps > 0 {
    nothing_is_missed(layout, species, from, obstacles, routes, walk, steps - 1)
  }
}
