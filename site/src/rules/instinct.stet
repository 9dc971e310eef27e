// How an animal reads its card: flee, or else chase, or else eat, or else loaf.
import ./cards
import ./grid { Direction, Spot }
import ./routes { Layout, Route }
import ./scene { Act, Animal, Choice, Fright, Plant, Scene }

// How many steps an animal runs on after it has lost sight of a threat.
const fright_steps = 3

// One animal's point of view, while it makes up its mind.
type Outlook { layout: read Layout, scene: read Scene, id: Size, me: read Animal }

pub fn sees(layout: Layout, animal: Animal, other: Animal) -> Bool {
  other.is_present() and layout.ground.is_in_sight(animal.at, other.at, animal.species.sight)
}

pub spec fn has_threat_in_sight(layout: Layout, scene: Scene, animal: Animal) -> Bool {
  any other in scene.animals {
    cards.flees(animal.species, other.species) and sees(layout, animal, other)
  }
}

pub fn choose(layout: Layout, scene: Scene, id: Size) -> Choice {
  require id < scene.animals.size
  claim if has_threat_in_sight(layout, scene, scene.animals[id]) {
    result.motive is :flee(_) and result.act is not :bite(_)
  }

  outlook = Outlook { layout, scene, id, me: scene.animals[id] }
  if outlook.fright() is some(fright) {
    return Choice { motive: :flee(fright), act: follow(outlook.escape_route(fright.threats)) }
  }

  if outlook.quarry() is some(quarry) {
    return Choice { motive: :chase(quarry), act: follow(outlook.chase_route(quarry)) }
  }

  outlook.forage() else outlook.loaf()
}

fn follow(route: Route?) -> Act {
  if route?.first_step is some(way) { :walk(way) } else { :stay }
}

// Everyone walks around the plants that are still standing.
fn Outlook.routes(self, avoiding: [Spot] = []) -> List<Route> {
  plants = @scene.plants.filter(plant => plant.is_standing()).map(plant => plant.at)
  @layout.routes(@me.species, @me.at, plants + avoiding, @id)
}

fn Outlook.fright(self) -> Fright? {
  threats = @scene.animals.filter(
    other => cards.flees(@me.species, other.species) and sees(@layout, @me, other)
  )
  if not threats.is_empty() {
    return Fright { threats: threats.map(threat => threat.at), steps_left: fright_steps }
  }

  :flee(fright) = @me.choice.motive else return none
  if fright.steps_left > 0 { Fright { ..fright, steps_left: fright.steps_left - 1 } } else { none }
}

// The best way out never gets any nearer to a threat. The next best keeps two squares off, and the
// last squeezes past. None goes through a threat, even if the animal shares a square with one. An
// animal with no way out gets as far away as it can.
fn Outlook.escape_route(self, threats: [Spot]) -> Route? {
  for berth in [max(clearance(@me.at, threats), 1), 2 * 2, 1] {
    too_near = grid.all_spots.filter(spot => clearance(spot, threats) < berth)
    way_out = @routes(avoiding: too_near).first_where(route => not route.to.is_inside_fence())
    if way_out is not none { return way_out }
  }

  @routes(avoiding: threats).max_by(route => clearance(route.to, threats))
}

// The squared distance to the nearest threat.
fn clearance(spot: Spot, threats: [Spot]) -> Int {
  threats.map(threat => spot.squared_distance(threat)).min() else panic("a fright has a threat")
}

// The nearest quarry in sight, or else the one that it was after already.
fn Outlook.quarry(self) -> Size? {
  var in_sight = List<Size>()
  for id, other in @scene.animals {
    if cards.chases(@me.species, other.species) and sees(@layout, @me, other) { in_sight.push(id) }
  }

  nearest = in_sight.min_by(id => @me.at.squared_distance(@scene.animals[id].at))
  if nearest is not none { return nearest }

  :chase(id) = @me.choice.motive else return none
  if @scene.animals[id].is_present() or @me.species.follows_quarry_out() { id } else { none }
}

// A hunter gets as near as it can. It only leaves the garden after a quarry that has left.
fn Outlook.chase_route(self, id: Size) -> Route? {
  quarry = @scene.animals[id]
  routes = if quarry.is_present() {
    @routes(avoiding: [quarry.at]).filter(route => route.to.is_inside_fence())
  } else {
    @routes().filter(route => not route.to.is_inside_fence())
  }

  routes.min_by(route => route.to.squared_distance(quarry.at))
}

// Goes for the nearest plant of its favorite kind, and would sooner not share it.
fn Outlook.forage(self) -> Choice? {
  for crop in @me.species.diet() {
    plants = @scene.plants.filter(plant => plant.crop == crop and plant.is_standing())
    untaken = plants.filter(plant => not @is_taken(plant))
    act = @approach(untaken) else @approach(plants) else continue
    return Choice { motive: :eat(crop), act }
  }

  none
}

// Those that came first eat first.
fn Outlook.is_taken(self, plant: Plant) -> Bool {
  @scene.animals[..@id].any(elder => elder.choice.act == :bite(plant.at))
}

// Bites one of the plants or walks toward it. Returns none if they're all out of reach.
fn Outlook.approach(self, plants: [Plant]) -> Act? {
  if plants.is_empty() { return none }
  for route in @routes() {
    for way in Direction.all {
      spot = @layout.reach(route.to, way) else continue
      if plants.any(plant => plant.at == spot) {
        return if route.first_step is none { :bite(spot) } else { @amble(route) }
      }
    }
  }

  none
}

fn Outlook.loaf(self) -> Choice {
  route = @routes().first_where(it => @layout.ground.at(it.to) == @me.species.haunt)
  Choice { motive: :loaf, act: @amble(route) }
}

// Calm animals go in single file, so one waits while an elder of its kind shares its square.
fn Outlook.amble(self, route: Route?) -> Act {
  must_wait =
    @scene.animals[..@id].any(elder => elder.species == @me.species and elder.at == @me.at)
  if must_wait { :stay } else { follow(route) }
}
