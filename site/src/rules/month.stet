// A whole month, played out in advance. Nothing is left to chance, so a plan always ends the same.
import ./clock { Tick, day_of, last_tick }
import ./fitter { Fitting, Outcome }
import ./garden { Garden }
import ./headcount { arrivals }
import ./plan { Day, Plan, are_one_to_a_gap }
import ./routes { Layout }
import ./scene { Animal, Scene }
import ./stays
import ./terms { Ledger }
import ./turn

// Each tick has a scene, and the gates for the turn that starts from it. The animals whose ids are
// below `resident_count` came in no van.
pub type Month {
  pub readonly scenes: List<Scene>,
  pub readonly fittings: List<Fitting>,
  pub readonly resident_count: Size,
}
  claim @scenes.size == last_tick + 1
  claim @fittings.size == last_tick + 1
  claim stays.are_recorded(@scenes)

spec fn keeps_the_rules(layout: Layout, before: Scene, after: Scene) -> Bool {
  turn.fear_comes_first(layout, before, after)
    and turn.cards_are_obeyed(layout, before, after)
    and turn.only_the_calm_eat(layout, before, after)
    and turn.bites_add_up(before, after)
    and turn.gates_hold(layout, before, after)
}

// A gap holds one gate, and a month that starts within the garden's limit stays within it.
spec fn has_room(garden: Garden, plan: Plan, fitting: Fitting) -> Bool {
  are_one_to_a_gap(fitting.gates) and fitting.gates.size <= max(garden.gate_limit, plan.gates.size)
}

spec fn starts_with_residents(garden: Garden, scene: Scene) -> Bool {
  every id, resident in garden.residents {
    scene.animals.get(id) is some(animal)
      and animal.species == resident.species
      and animal.at == resident.at
  }
}

spec fn is_by_arrival(scene: Scene) -> Bool {
  every id in 1..scene.animals.size { scene.animals[id - 1].arrived <= scene.animals[id].arrived }
}

pub fn Month.new(garden: Garden, plan: Plan) -> Month {
  claim result.scenes[0].plants == garden.plants
  claim every tick in 0..last_tick {
    gated = Layout { ground: garden.ground, gates: result.fittings[tick].gates }
    keeps_the_rules(gated, result.scenes[tick], result.scenes[tick + 1])
  }

  claim every tick, scene in result.scenes {
    scene.tick == tick and headcount.adds_up(garden, plan, scene)
  }

  // Ids go in order of arrival, with the residents first.
  claim result.resident_count == garden.residents.size
  claim starts_with_residents(garden, result.scenes[0])
  claim is_by_arrival(result.last_scene())

  // The fitter keeps to his terms, and nobody else touches the gates.
  spec ledger = Ledger {
    plan,
    gate_limit: garden.gate_limit,
    scenes: result.scenes,
    fittings: result.fittings,
  }

  claim every tick: Tick { ledger.is_right_at(tick) }
  claim every tick: Tick { ledger.is_harmless_at(tick) }
  claim every fitting in result.fittings { has_room(garden, plan, fitting) }

  // The claims above are about a month that's played to the end, and no plan can crash one.
  claim never panics

  var layout = Layout { ground: garden.ground, gates: plan.gates }
  var scenes: List<Scene> = [first_scene(garden, plan)]
  var fittings: List<Fitting> = [
    fitter.attend(Fitting { gates: plan.gates }, scenes[0], plan, garden.gate_limit),
  ]
  for tick in 0..last_tick {
    // There's a scene for each tick so far, and the newest one's records agree with them all.
    invariant scenes.size == tick + 1 and fittings.size == tick + 1 and stays.are_recorded(scenes)

    // The month starts as it was given, and the newest scene is fit to play on from.
    invariant scenes[0].plants == garden.plants and scenes[tick].motives_have_causes()
    invariant starts_with_residents(garden, scenes[0]) and is_by_arrival(scenes[tick])

    // Every tick so far has kept the rules.
    invariant every t in 0..tick {
      gated = Layout { ground: garden.ground, gates: fittings[t].gates }
      keeps_the_rules(gated, scenes[t], scenes[t + 1])
    }

    invariant every t, scene in scenes {
      scene.tick == t and headcount.adds_up(garden, plan, scene)
    }

    invariant identical(layout.ground, garden.ground)
    invariant every fitting in fittings { has_room(garden, plan, fitting) }
    invariant every t in 0..=tick {
      so_far = Ledger { plan, gate_limit: garden.gate_limit, scenes, fittings }
      so_far.is_right_at(t) and so_far.is_harmless_at(t)
    }

    layout.gates = copy fittings[tick].gates
    next = next_scene(layout, scenes[tick], garden, plan)

    // The new scene's records still agree with all the earlier scenes.
    proof stays.carry_over(scenes, next)
    fittings.push(fitter.attend(fittings[tick], next, plan, garden.gate_limit))
    scenes.push(next)
  }

  Month { scenes, fittings, resident_count: garden.residents.size }
}

pub fn Month.last_scene(self) -> read Scene { @scenes[last_tick] }

// What came of the day's visit, if it had one.
pub fn Month.outcome_on(self, day: Day) -> Outcome? {
  // Both the bill and its claim go by this, so it has a claim of its own.
  claim result == @fittings[clock.dawn_of(day) + clock.ticks_per_day - 1].outcome

  @fittings[clock.last_turn_of(day)].outcome
}

// The turn just before which the day's visit is over, whether it's done or wasted.
pub fn Month.end_of_visit(self, day: Day) -> Tick {
  for tick in clock.dawn_of(day)..clock.last_turn_of(day) {
    if @fittings[tick].outcome != some(:blocked) { return tick }
  }

  clock.last_turn_of(day)
}

// The first and last days on which an animal was inside the fence.
pub fn Month.stay(self, id: Size) -> (Day, Day) {
  require id < @last_scene().animals.size
  claim result.0 <= result.1
  claim every day: Day { (result.0 <= day <= result.1) == @was_inside(id, day) }

  animal = @last_scene().animals[id]
  prove every day: Day {
    // If it's there on a day at all, it's there at dawn or as it arrives.
    tick = max(clock.dawn_of(day), animal.arrived)
    if day_of(animal.arrived) <= day <= day_of(animal.left else last_tick) {
      day_of(tick) == day and @scenes[tick].has_inside(id)
    }
  }

  (day_of(animal.arrived), day_of(animal.left else last_tick))
}

// Whether the animal stands inside the fence in any of the day's scenes.
pub spec fn Month.was_inside(self, id: Int, day: Int) -> Bool {
  any tick: Tick { day_of(tick) == day and @scenes[tick].has_inside(id) }
}

pub fn first_scene(garden: Garden, plan: Plan) -> Scene {
  claim result.tick == 0 and result.is_in_order() and headcount.adds_up(garden, plan, result)
  claim result.motives_have_causes()
  claim starts_with_residents(garden, result) and is_by_arrival(result)

  residents = garden.residents.map(it => Animal { species: it.species, at: it.at, arrived: 0 })
  Scene { tick: 0, animals: residents + arrivals(garden, plan, 0), plants: garden.plants }
}

fn next_scene(layout: Layout, scene: Scene, garden: Garden, plan: Plan) -> Scene {
  require scene.tick < last_tick
  proved require scene.is_in_order() and headcount.adds_up(garden, plan, scene)
  proved require scene.motives_have_causes()
  claim stays.follows(scene, result) and result.motives_have_causes()
  claim keeps_the_rules(layout, scene, result)
  claim headcount.adds_up(garden, plan, result)

  var next = turn.advance(layout, scene)
  spec moved = next.animals
  next.animals += arrivals(garden, plan, next.tick)
  proof headcount.carries_over(garden, plan, scene, moved, next)
  next
}
