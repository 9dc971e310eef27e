// Picks out what's worth telling from a month's scenes.
import ./names { full_name, name_of }
import ./rules/cards { Species }
import ./rules/clock { Tick, day_leading_to, day_of }
import ./rules/fitter { Outcome }
import ./rules/month { Month }
import ./rules/ground { Ground }
import ./rules/plan { Day, Plan, Visit }
import ./rules/scene { Scene }
import ./words

// `tick` is the first scene that shows it, `day` is when it happened, and `species` is whose
// picture goes beside it. That's none for the fitter.
pub data Entry { tick: Tick, day: Day, species: Species?, text: Text }

// Every visit is told. Nothing else is told twice, however often it happens.
pub fn entries(month: Month, plan: Plan, ground: Ground) -> List<Entry> {
  var told = List<Entry>(), texts = Set<Text>()
  for tick, scene in month.scenes {
    deeds = if tick > 0 { doings(ground, month.scenes[tick - 1], scene) } else { [] }
    for entry in deeds + clearing(scene) + arrivals(scene) {
      if texts.has(entry.text) { continue }
      texts.add(entry.text)
      told.push(entry)
    }

    if finished_visit(month, plan, scene.tick) is some(entry) { told.push(entry) }
  }

  told
}

fn finished_visit(month: Month, plan: Plan, tick: Tick) -> Entry? {
  day = day_of(tick)
  (visit, outcome) = (try plan.visit_on(day), try month.outcome_on(day))
  if tick != month.end_of_visit(day) { return none }
  Entry { tick, day, species: none, text: "The fitter {report(visit, outcome)}." }
}

fn report(visit: Visit, outcome: Outcome) -> Text {
  (gap, gate) = (words.gap(visit.at), words.gate(visit.way))
  match outcome {
    :hung => "has hung a {gate} at {gap}"
    :turned => "has turned things around at {gap}, which now has a {gate}"
    :taken_down => "has taken down the gate at {gap}, and asked what cowboy put it up"
    :already_so => "found {gap} already as asked, and wasted his visit on our biscuits"
    :over_limit => "wasted a visit to {gap}. A gate over the limit is more than his job’s worth"
    :blocked => "wasted a visit to {gap}, which had an animal in it all day"
  }
}

fn arrivals(scene: Scene) -> List<Entry> {
  Species.all.filter_map(species => {
    var newcomers = List<Text>()
    for id, animal in scene.animals {
      if animal.species == species and animal.arrived == scene.tick {
        newcomers.push(name_of(scene, id))
      }
    }

    if newcomers.is_empty() { return none }
    Entry {
      tick: scene.tick,
      day: day_of(scene.tick),
      species,
      text: "Signed for {species.counted(newcomers.size)}: {words.listed(newcomers)}.",
    }
  })
}

fn doings(ground: Ground, before: Scene, scene: Scene) -> List<Entry> {
  var found = List<Entry>()
  for id, animal in before.animals {
    if animal.is_present() and deed(ground, scene, id) is some(text) {
      found.push(Entry {
        tick: scene.tick,
        day: day_leading_to(scene.tick),
        species: animal.species,
        text: "{name_of(scene, id)} {text}.",
      })
    }
  }

  found
}

fn deed(ground: Ground, scene: Scene, id: Size) -> Text? {
  animal = scene.animals[id]
  if not animal.is_present() { return farewell(animal.species) }
  match (animal.choice.motive, animal.choice.act) {
    (:chase(quarry), _) => "has spotted {full_name(scene, quarry)}"
    (:eat(crop), :bite(_)) if crop != :bramble => "has found the {crop.plural}"
    (:loaf, :stay) if ground.at(animal.at) == animal.species.haunt =>
      "is {words.pastime(animal.species)}"
    else => none
  }
}

table farewell(species: Species) -> Str {
  :goat       => "has left, still chewing"
  :bossy_goat => "has left, and will be writing to the council"
  :goose      => "has left, vowing revenge"
  :dog        => "has run off down the lane after a new friend"
  :postie     => "has left a card to say that we were out"
}

fn clearing(scene: Scene) -> List<Entry> {
  if scene.standing(:bramble) > 0 { return [] }
  day = day_leading_to(scene.tick)
  [Entry { tick: scene.tick, day, species: :goat, text: "That was the last bramble." }]
}
