// Who arrives when, and the rule that animals delivered equal animals present plus animals gone.
import ./cards { Species }
import ./clock { Tick, day_of, last_tick }
import ./garden { Garden }
import ./plan { Day, Plan }
import ./scene { Animal, Scene }

// The van comes at dawn.
pub fn arrivals(garden: Garden, plan: Plan, tick: Tick) -> List<Animal> {
  day = day_of(tick)
  if tick != clock.dawn_of(day) { return [] }
  van = plan.delivery_on(day) else return []
  newcomer = Animal { species: van.species, at: garden.entrance(van.lane), arrived: tick }
  List.filled(van.count, newcomer)
}

// How many have been delivered up to and including this day. It goes by the paperwork alone.
pub fn delivered(garden: Garden, plan: Plan, species: Species, day: Day) -> Int {
  garden.residents.count(resident => resident.species == species) + plan.booked(species, day)
}

pub spec fn adds_up(garden: Garden, plan: Plan, scene: Scene) -> Bool {
  every species: Species { is_accounted_for(garden, plan, scene, species) }
}

spec fn is_accounted_for(garden: Garden, plan: Plan, scene: Scene, species: Species) -> Bool {
  delivered(garden, plan, species, day_of(scene.tick))
    == scene.present(species) + scene.gone(species)
}

// The count still adds up after a tick in which the animals only move, and the van unloads.
pub proof fn carries_over(
  garden: Garden,
  plan: Plan,
  before: Scene,
  moved: [Animal],
  after: Scene,
) {
  require adds_up(garden, plan, before) and before.is_in_order() and after.is_in_order()
  require after.tick == before.tick + 1 and moved.size == before.animals.size
  require every id, animal in before.animals { moved[id].species == animal.species }
  require identical(after.animals, moved + arrivals(garden, plan, after.tick))
  claim adds_up(garden, plan, after)

  prove every species: Species { is_accounted_for(garden, plan, after, species) } by {
    each_is_present_or_gone(before, species)

    // Moving about changes no count.
    same_heads(before.animals, moved, species)
    arrivals_match_bookings(garden, plan, before.tick, species)

    // The new total splits into present and gone, just as the old one did.
    each_is_present_or_gone(after, species)
  }
}

spec fn heads(animals: [Animal], species: Species) -> Int {
  animals.count(animal => animal.species == species)
}

proof fn each_is_present_or_gone(scene: Scene, species: Species) {
  require scene.is_in_order()
  claim heads(scene.animals, species) == scene.present(species) + scene.gone(species)
}

proof fn same_heads(before: [Animal], after: [Animal], species: Species) {
  require before.size == after.size
  require every id, animal in before { after[id].species == animal.species }
  claim heads(before, species) == heads(after, species)

  if before.size > 0 { same_heads(before[1..], after[1..], species) }
}

proof fn arrivals_match_bookings(garden: Garden, plan: Plan, tick: Tick, species: Species) {
  require tick < last_tick
  claim plan.booked(species, day_of(tick + 1))
    == plan.booked(species, day_of(tick)) + heads(arrivals(garden, plan, tick + 1), species)
}
