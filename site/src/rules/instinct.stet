// How an animal reads its card: flee, or else chase, or else eat, or else loaf.
import ./cards { Crop }
import ./conduct { destination, is_quarry }
import ./flight { Plight, is_bare, keeps_off }
import ./grid { Direction, Spot }
import ./hunger { Hunger }
import ./pursuit { Pursuit }
import ./routes { Layout, Route, are_nearest_first, reaches }
import ./scene { Act, Animal, Choice, Fright, Plant, Scene }

// How many steps an animal runs on after it has lost sight of a threat.
const fright_steps = 3

// One animal's point of view, while it makes up its mind.
type Outlook { layout: read Layout, scene: read Scene, id: Size, me: read Animal }
  claim @id < @scene.animals.size and identical(@me, @scene.animals[@id])

fn sees(layout: Layout, animal: Animal, other: Animal) -> Bool {
  other.is_present() and layout.ground.is_in_sight(animal.at, other.at, animal.species.sight)
}

pub fn choose(layout: Layout, scene: Scene, id: Size) -> Choice {
  require id < scene.animals.size
  proved require scene.animals[id].is_present() and scene.motives_have_causes()
  spec me = scene.animals[id]
  claim if conduct.has_threat_in_sight(layout, scene, me) {
    conduct.fears_what_it_sees(layout, scene, me, result.motive) and result.act is not :bite(_)
  }

  claim destination(layout, me, result.act) is some(next)
    and conduct.obeys_its_card(layout, scene, me, result, next)

  claim hunger.of(layout, scene, id).is_heeded_by(result)
  claim scene.has_cause(result.motive)
  claim never panics

  outlook = Outlook { layout, scene, id, me: scene.animals[id] }
  if outlook.fright() is some(fright) {
    return Choice { motive: :flee(fright), act: follow(outlook.escape_route(fright.threats)) }
  }

  if outlook.quarry() is some(quarry) {
    return Choice { motive: :chase(quarry), act: follow(outlook.chase_route(quarry)) }
  }

  outlook.forage() else outlook.loaf()
}

fn follow(route: Route?) -> Act {
  if route?.first_step is some(way) { :walk(way) } else { :stay }
}

spec fn Outlook.can_do(self, act: Act) -> Bool {
  destination(@layout, @me, act) is some(next) and (next == @me.at or is_bare(@scene.plants, next))
}

// The act doesn't take it out of the garden.
spec fn Outlook.stays_inside(self, act: Act) -> Bool {
  destination(@layout, @me, act) is some(next) and (next == @me.at or next.is_inside_fence())
}

// Everyone walks around the plants that are still standing.
fn Outlook.routes(self, avoiding: [Spot] = []) -> List<Route> {
  claim every route in result {
    @layout.is_route(@me.species, @me.at, route) and @is_clear(route.walk, avoiding)
  }

  claim every walk: List<Spot> {
    if @layout.is_walk(@me.species, @me.at, walk) and @is_clear(walk, avoiding) {
      reaches(result, walk[walk.size - 1], walk.size)
    }
  }

  claim every route in result { @can_do(follow(route)) }
  claim not result.is_empty() and are_nearest_first(result)

  plants = @scene.plants.filter(plant => plant.is_standing()).map(plant => plant.at)
  @layout.routes(@me.species, @me.at, plants + avoiding, @id)
}

fn Outlook.routes_inside(self, avoiding: [Spot] = []) -> List<Route> {
  claim every route in result { @can_do(follow(route)) and @stays_inside(follow(route)) }

  @routes(avoiding: avoiding).filter(route => route.to.is_inside_fence())
}

spec fn Outlook.is_clear(self, walk: [Spot], avoiding: [Spot]) -> Bool {
  every i in 1..walk.size {
    is_bare(@scene.plants, walk[i]) and not avoiding.has(walk[i])
  }
}

fn Outlook.fright(self) -> Fright? {
  threats = @scene.animals.filter(
    other => cards.flees(@me.species, other.species) and sees(@layout, @me, other)
  )
  if not threats.is_empty() {
    return Fright { threats: threats.map(threat => threat.at), steps_left: fright_steps }
  }

  :flee(fright) = @me.choice.motive else return none
  if fright.steps_left > 0 { Fright { ..fright, steps_left: fright.steps_left - 1 } } else { none }
}

// The best way out never gets any nearer to a threat. The next best keeps two squares off, and the
// last squeezes past. None goes through a threat, even if the animal shares a square with one. An
// animal with no way out gets as far away as it can.
fn Outlook.escape_route(self, threats: [Spot]) -> Route? {
  proved require @me.is_present()
  spec plight = @plight(threats)
  claim destination(@layout, @me, follow(result)) is some(next) and plight.is_fled_to(next)

  @way_out(threats, max(clearance(@me.at, threats), 1))
    else @way_out(threats, 2 * 2)
    else @way_out(threats, 1)
    else @retreat(threats)
}

fn Outlook.way_out(self, threats: [Spot], berth: Int) -> Route? {
  proved require @me.is_present()
  spec plight = @plight(threats)
  claim (result is not none) == plight.has_way_out(berth)
  claim if result is not none {
    destination(@layout, @me, follow(result)) is some(next) and plight.starts_way_out(berth, next)
  }

  too_near = grid.all_spots.filter(spot => clearance(spot, threats) < berth)
  proof grid.no_spot_is_left_out()
  prove every spot: Spot { too_near.has(spot) == not keeps_off(spot, threats, berth) }
  found = @routes(avoiding: too_near).first_where(route => not route.to.is_inside_fence())
  prove if found is some(route) { plight.is_shortest_way_out(berth, route.walk) }
  found
}

fn Outlook.retreat(self, threats: [Spot]) -> Route? {
  spec plight = @plight(threats)
  claim destination(@layout, @me, follow(result)) is some(next) and plight.starts_retreat(next)

  prove every spot: Spot { threats.has(spot) == not keeps_off(spot, threats, 1) }
  found = @routes(avoiding: threats).max_by(route => clearance(route.to, threats))
  prove found is some(route) and plight.is_best_retreat(route.walk)
  found
}

spec fn Outlook.plight(self, threats: [Spot]) -> Plight {
  Plight { layout: @layout, plants: @scene.plants, animal: @me, threats }
}

// The squared distance to the nearest threat.
fn clearance(spot: Spot, threats: [Spot]) -> Int {
  claim result == flight.clearance(spot, threats) and not threats.is_empty()

  threats.map(threat => spot.squared_distance(threat)).min() else panic("a fright has a threat")
}

// The nearest quarry in sight, or else the one that it was after already.
fn Outlook.quarry(self) -> Size? {
  claim conduct.hunts_by_its_card(
    @layout,
    @scene,
    @me,
    if result is some(id) { :chase(id) } else { :loaf },
  )

  var in_sight = List<Size>()
  for id, other in @scene.animals {
    invariant every seen in in_sight { seen < id and is_quarry(@layout, @me, @scene.animals[seen]) }
    invariant every seen in 0..id {
      if is_quarry(@layout, @me, @scene.animals[seen]) { in_sight.has(seen) }
    }

    if cards.chases(@me.species, other.species) and sees(@layout, @me, other) { in_sight.push(id) }
  }

  nearest = in_sight.min_by(id => @me.at.squared_distance(@scene.animals[id].at))
  if nearest is not none { return nearest }

  :chase(id) = @me.choice.motive else return none
  if @scene.animals[id].is_present() or @me.species.follows_quarry_out() { id } else { none }
}

// A hunter gets as near as it can. It only leaves the garden after a quarry that has left.
fn Outlook.chase_route(self, id: Size) -> Route? {
  require id < @scene.animals.size
  spec pursuit = Pursuit {
    layout: @layout,
    plants: @scene.plants,
    animal: @me,
    quarry: @scene.animals[id].at,
  }

  claim destination(@layout, @me, follow(result)) is some(next) and pursuit.leads_to(next)
  claim @can_do(follow(result))
  claim if @scene.has_inside(id) { @stays_inside(follow(result)) }

  quarry = @scene.animals[id]
  routes = if quarry.is_present() {
    @routes_inside(avoiding: [quarry.at])
  } else {
    @routes().filter(route => not route.to.is_inside_fence())
  }

  // The routes miss no square, and the first to each is the shortest.
  prove are_nearest_first(routes)
  prove every walk: List<Spot> {
    if pursuit.is_open(walk) { reaches(routes, walk[walk.size - 1], walk.size) }
  }

  found = routes.min_by(route => route.to.squared_distance(quarry.at))
  prove if found is some(route) { pursuit.is_best(route.walk) }
  found
}

spec fn Outlook.hunger(self) -> Hunger { hunger.of(@layout, @scene, @id) }

// Goes for the nearest plant of its favorite kind. It would sooner not share one, but would sooner
// share than wait.
fn Outlook.forage(self) -> Choice? {
  claim @hunger().is_heeded_by(result else Choice { motive: :loaf, act: :stay })
  claim if result is some(choice) {
    choice.motive is :eat(_)
      and @can_do(choice.act)
      and @stays_inside(choice.act)
      and conduct.eats_by_its_card(@layout, @scene, @me, choice)
  }

  for crop in @me.species.diet() {
    var found = @approach(crop, will_share: false)
    if found is none | some(:stay) { found = @approach(crop, will_share: true) }
    if found is some(act) { return Choice { motive: :eat(crop), act } }
  }

  none
}

// Those that came first eat first.
fn Outlook.is_taken(self, plant: Plant) -> Bool {
  @scene.animals[..@id].any(elder => elder.choice.act == :bite(plant.at))
}

// Bites a plant of this crop or walks toward one. Returns none if they're all out of reach.
fn Outlook.approach(self, crop: Crop, will_share: Bool) -> Act? {
  claim if result is some(act) { @can_do(act) and @stays_inside(act) }
  claim if result is some(:bite(spot)) {
    (any way: Direction { @layout.reach(@me.at, way) == some(spot) })
      and any plant in @scene.plants {
        plant.at == spot and plant.crop == crop and plant.is_standing()
      }
  }

  claim if result is some(act) and (will_share or act != :stay) { @hunger().goes_for(crop, act) }
  claim if result is none and will_share { not @hunger().can_get(crop) }

  plants = @scene.plants.filter(
    plant => plant.crop == crop and plant.is_standing() and (will_share or not @is_taken(plant))
  )
  if plants.is_empty() { return none }
  route = try @route_to_any(plants)
  prove @hunger().is_direct_way_to(crop, route.walk)
  if @within_reach(@me.at, plants) is some(spot) { :bite(spot) } else { @amble(route) }
}

// The shortest route to a square from which one of the plants can be bitten.
fn Outlook.route_to_any(self, plants: [Plant]) -> Route? {
  claim if result is some(route) {
    @layout.is_route(@me.species, @me.at, route)
      and @leads_to_any(plants, route.walk)
      and @can_do(follow(route))
      and @stays_inside(follow(route))
  }

  claim every walk: List<Spot> {
    if @leads_to_any(plants, walk) { result is some(route) and route.walk.size <= walk.size }
  }

  @routes().first_where(it => it.to.is_inside_fence() and @within_reach(it.to, plants) is not none)
}

spec fn Outlook.leads_to_any(self, plants: [Plant], walk: [Spot]) -> Bool {
  @layout.is_walk(@me.species, @me.at, walk)
    and @is_clear(walk, [])
    and walk[walk.size - 1].is_inside_fence()
    and @is_beside_any(plants, walk[walk.size - 1])
}

spec fn Outlook.is_beside_any(self, plants: [Plant], from: Spot) -> Bool {
  any plant in plants {
    any way: Direction { @layout.reach(from, way) == some(plant.at) }
  }
}

// The square of one of the plants that can be bitten from here.
fn Outlook.within_reach(self, from: Spot, plants: [Plant]) -> Spot? {
  claim (result is not none) == @is_beside_any(plants, from)
  claim if result is some(spot) {
    (any way: Direction { @layout.reach(from, way) == some(spot) })
      and any plant in plants { plant.at == spot }
  }

  for way in Direction.all {
    spot = @layout.reach(from, way) else continue
    if plants.any(plant => plant.at == spot) { return spot }
  }

  none
}

fn Outlook.loaf(self) -> Choice {
  claim result.motive == :loaf and result.act is not :bite(_) and @can_do(result.act)
  claim @stays_inside(result.act)

  route = @routes_inside().first_where(it => @layout.ground.at(it.to) == @me.species.haunt)
  Choice { motive: :loaf, act: @amble(route) }
}

// Calm animals go in single file, so one waits while an elder of its kind shares its square. A
// hunter may be stuck there all month, so nobody waits for one.
fn Outlook.amble(self, route: Route?) -> Act {
  must_wait = @scene.animals[..@id].any(
    elder => elder.species == @me.species
      and elder.at == @me.at
      and elder.choice.motive is not :chase(_)
  )
  if must_wait { :stay } else { follow(route) }
}
