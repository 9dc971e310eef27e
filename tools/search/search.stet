// Looks for a plan that wins three rosettes without the fitter. It plays by the page's own rules, a
// day at a time, and only gives a plan up once it can't win.
import parallel
import /site/src/rules/bill { gate_fee, van_fee }
import /site/src/rules/cards { Species }
import /site/src/rules/clock { last_tick, ticks_per_day }
import /site/src/rules/job { Job }
import /site/src/rules/month
import /site/src/rules/plan { Day, Delivery, Gate, Lane, Plan, van_capacity }
import /site/src/rules/routes { Layout }
import /site/src/rules/scene { Animal, Scene }
import /site/src/rules/turn

pub data Finding { winner: Plan? = none, days_played: Int = 0 }

// A plan as far as one dawn, before that day's van.
type Draft { scene: Scene, vans: List<(Day, Delivery)>, spent: Int }
  claim @scene.motives_have_causes()

data Search { job: Job, layout: Layout, most_vans: Int }

// Tries every choice of starting gates, with every calendar of up to `most_vans` deliveries.
pub fn without_visits(job: Job, most_vans: Int) -> Finding {
  var total = Finding {}
  for gates in gate_choices(job) {
    total.add(with_gates(job, gates, most_vans))
    if total.winner is not none { break }
  }

  total
}

fn Finding.add(edit self, other: Finding) {
  @days_played += other.days_played
  if @winner is none { @winner = other.winner }
}

fn gate_choices(job: Job) -> List<List<Gate>> {
  var choices: List<List<Gate>> = [[]]
  for at in job.garden.ground.spots_of(:gap) {
    (first, second) = job.ways_through(at)
    with_room = choices.filter(gates => gates.size < job.garden.gate_limit)
    for way in [first, second] {
      choices += with_room.map(gates => gates + [Gate { at, way }])
    }
  }

  choices
}

fn with_gates(job: Job, gates: [Gate], most_vans: Int) -> Finding {
  search = Search { job, layout: Layout { ground: job.garden.ground, gates }, most_vans }
  if search.shuts_goats_out() { return Finding {} }
  var drafts: List<Draft> = [search.first_draft()]
  var found = Finding {}

  // The first few days make enough drafts to share out among the cores.
  while 0 < drafts.size < 2000 {
    var next = List<Draft>()
    for draft in drafts { next += search.sequels(draft, edit found) }
    drafts = next
  }

  for part in parallel.map(drafts, draft => search.explore(draft)) { found.add(part) }
  found
}

fn Search.first_draft(self) -> Draft {
  Draft {
    scene: month.first_scene(@job.garden, Plan()),
    vans: [],
    spent: @layout.gates.size * gate_fee,
  }
}

fn Search.explore(self, start: Draft) -> Finding {
  var found = Finding {}
  var to_try: List<Draft> = [start]
  while found.winner is none {
    draft = to_try.pop() else break
    to_try += @sequels(draft, edit found)
  }

  found
}

// Plays one more day with each choice of van, and returns the drafts that may yet win.
fn Search.sequels(self, draft: Draft, edit found: Finding) -> List<Draft> {
  var hopefuls = List<Draft>()
  for van in van_choices {
    var next = @unload(draft, van)
    if not @may_win(next) { continue }
    next.play_day(@layout)
    found.days_played += 1
    if not @may_win(next) or @has_prisoner(next.scene) { continue }
    if next.scene.standing(:bramble) == 0 and daily_rent(next.scene) == 0 {
      found.winner = Plan.of(next.vans, gates: @layout.gates)
    } else if next.scene.tick < last_tick and not is_unchanged(draft.scene, next.scene) {
      hopefuls.push(next)
    }
  }

  hopefuls
}

const van_choices = list_van_choices()

fn list_van_choices() -> List<Delivery?> {
  var choices: List<Delivery?> = [none]
  for species in Species.all {
    for count in 1..=van_capacity {
      for lane in Lane.all { choices.push(Delivery { species, count, lane }) }
    }
  }

  choices
}

fn Search.unload(self, take draft: Draft, delivery: Delivery?) -> Draft {
  van = delivery else return draft
  (at, arrived) = (@job.garden.entrance(van.lane), draft.scene.tick)
  draft.scene.animals += List.filled(van.count, Animal { species: van.species, at, arrived })
  draft.vans.push((clock.day_of(arrived), van))
  draft.spent += van_fee
  draft
}

fn Draft.play_day(edit self, layout: Layout) {
  @spent += daily_rent(@scene)
  for _ in 0..ticks_per_day { @scene = turn.advance(layout, @scene) }
}

fn daily_rent(scene: Scene) -> Int {
  scene.animals.sum(animal => if animal.is_present() { animal.species.rent } else { 0 })
}

// The rules don't go by the date, so after a day that changes nothing, whatever wins would have won
// a day sooner.
fn is_unchanged(before: Scene, after: Scene) -> Bool {
  before.animals == after.animals and before.plants == after.plants
}

fn Search.may_win(self, draft: Draft) -> Bool {
  scene = draft.scene
  if scene.plants.any(plant => plant.crop != :bramble and plant.is_bitten()) { return false }

  // Each guest has a day's rent to come, and the goats can't finish sooner than at a bite a turn.
  bites = scene.plants.sum(plant => if plant.crop == :bramble { Int(plant.bites_left) } else { 0 })
  more_goat_days = max(bites.ceil_div(ticks_per_day) - max(scene.present(:goat), 1), 0)
  hires = still_to_hire(scene)
  least_to_come = daily_rent(scene)
    + more_goat_days * Species.goat.rent
    + hires.sum(species => van_fee + species.rent)
  draft.vans.size + hires.size <= @most_vans and draft.spent + least_to_come <= @job.budget
}

// With no fitter, whoever the gates shut in is there for good.
fn Search.has_prisoner(self, scene: Scene) -> Bool {
  scene.animals.any(
    animal => @layout.routes(animal.species, animal.at, [], 0)
      .all(route => route.to.is_inside_fence())
  )
}

// Whether there's a bramble that no goat could ever get to.
fn Search.shuts_goats_out(self) -> Bool {
  garden = @job.garden
  starts = Lane.all.map(lane => garden.entrance(lane)) + garden.residents.map(it => it.at)
  routes = starts.flat_map(start => @layout.routes(:goat, start, [], 0))
  garden.plants.any(plant => plant.crop == :bramble and routes.all(route => route.to != plant.at))
}

// The links of the chain that are needed and aren't here. One that's fleeing may need no more help.
fn still_to_hire(scene: Scene) -> List<Species> {
  var hires = List<Species>(), is_needed = scene.standing(:bramble) > 0
  for species in [Species.goat, :bossy_goat, :goose, :dog] {
    is_missing = is_needed and scene.present(species) == 0
    if is_missing { hires.push(species) }
    is_needed = is_missing
      or scene.animals.any(
        it => it.species == species and it.is_present() and it.choice.motive is not :flee(_)
      )
  }

  hires
}
