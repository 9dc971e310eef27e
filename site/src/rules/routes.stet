// Where an animal can walk, and its shortest way to each place.
import ./cards { Species }
import ./grid { Direction, Spot }
import ./ground { Ground }
import ./plan { Gate }

// The ground, and the gates that have been hung on it.
pub data Layout { ground: Ground, gates: List<Gate> }

// Whether a gate on this square stops anyone who's going this way.
fn Layout.bars(self, spot: Spot, way: Direction) -> Bool {
  @gates.any(gate => gate.at == spot and gate.way != way)
}

// The next square along, unless a gate is against it. This limits biting as well as walking.
pub fn Layout.reach(self, from: Spot, way: Direction) -> Spot? {
  to = try from.neighbor(way)
  if @bars(from, way) or @bars(to, way) { none } else { to }
}

// Where one step leads, if the ground and the gates allow it.
pub fn Layout.step(self, species: Species, from: Spot, way: Direction) -> Spot? {
  to = try @reach(from, way)
  terrain = @ground.at(to)
  if terrain.is_solid or (terrain == :pond and not species.can_swim()) { none } else { to }
}

// A shortest walk. Animals think again after every step, so only the first is kept. That's none for
// the square where the walk starts.
pub data Route { to: Spot, first_step: Direction? }

// The routes to every square that can be reached without crossing an obstacle, nearest first. Where
// two are equally short, `quirk` settles it, so that a herd doesn't move as one.
pub fn Layout.routes(
  self,
  species: Species,
  from: Spot,
  obstacles: [Spot],
  quirk: Size,
) -> List<Route> {
  var is_closed = [false; grid.square_count]
  for spot in obstacles { is_closed[spot.index()] = true }
  is_closed[from.index()] = true

  var routes: List<Route> = [Route { to: from, first_step: none }]
  var explored = 0
  while explored < routes.size {
    route = routes[explored]
    explored += 1

    // An animal that reaches a lane is gone, so no route goes on from there.
    if not route.to.is_inside_fence() { continue }
    for turn in 0..4 {
      way = Direction.all[(quirk + turn) % 4]
      to = @step(species, route.to, way) else continue
      if is_closed[to.index()] { continue }
      is_closed[to.index()] = true
      routes.push(Route { to, first_step: route.first_step else way })
    }
  }

  routes
}
