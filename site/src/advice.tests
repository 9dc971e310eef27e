import random
import ./rules/grid { Direction, Spot }
import ./rules/order_book { acacia, barracks, privet, thrift, vicarage }
import ./rules/plan { Delivery, Lane, Load, Plan, Visit }
import ./rules/routes { Layout }
import ./rules/samples { gated_jobs, two_goats, unguarded_roses }
import ./rules/shorthand { gate, van }

fn advice_on(job: Job, plan: Plan) -> Text {
  month = Month(job.garden, plan)
  advise(job, month, Bill(month, plan)).text
}

fn on_singles(vans: [(Day, Species)]) -> Text {
  advice_on(acacia, Plan.of(vans.map(((day, species)) => van(day, 1, species))))
}

expect on_singles([(1, :dog)]).starts_with("Only goats")
expect on_singles([(30, :goat)]).starts_with("That leaves 16 brambles. Book more goats")
expect on_singles([(1, :goat), (2, :bossy_goat)]).ends_with("chased off too soon.")

fn with_late_postie() -> Plan {
  var late = copy acacia.solution
  late.set_delivery(30, Delivery { species: :postie })
  late
}

test "a guest who comes on the last day can't be removed" {
  expect advice_on(acacia, with_late_postie())
    == "There’s no time left to remove Dennis the postie. Start sooner."
}

test "a cleared garden may still be over budget" {
  // This plan's bill is £154.
  expect advice_on(Job { ..vicarage, budget: 150 }, vicarage.solution).contains("£4 over budget")
}

test "a cleared garden may still be damaged" {
  expect advice_on(vicarage, unguarded_roses).starts_with("Somebody got into the beds")
}

test "damage that's done with a day's last bite is dated that day" {
  var open = copy vicarage.solution
  open.set_gate(open.gates[1].at, none)
  open.move_booking(15, 16)
  open.move_booking(14, 15)
  expect advice_on(vicarage, open).starts_with("Somebody got into the beds on June 12.")
}

test "goats are to be moved on at the first dawn that has no brambles" (
  first: Day,
  count: Load,
  lane: Lane,
) {
  plan = Plan.of([van(first, count, :goat, lane: lane)])
  month = Month(acacia.garden, plan)
  dawns = month.scenes.filter(scene => scene.tick % 6 == 0)[..30]
  advice = advise(acacia, month, Bill(month, plan))
  match dawns.find_where(scene => scene.standing(:bramble) == 0) {
    some(days_gone) => { expect advice.is_day_to_book and advice.day == days_gone + 1 }
    none => { expect not advice.is_day_to_book }
  }
}

test "no message is longer than the one that head office keeps room for, whoever it names" {
  longest_name = "Prudence 18 the bossy goat"
  messages: List<(Job, Plan, Text)> = [
    (acacia, Plan(), "Only goats"),
    (privet, Plan.of([van(30, 1, :goat)]), "Book more goats"),
    (acacia, Plan.of([van(1, 1, :goat), van(2, 1, :bossy_goat)]), "chased off too soon"),
    (thrift, Plan.of([van(2, 1, :goat)], gates: [gate(4, 3, :east)]), "shuts the goats out"),
    (
      barracks,
      Plan.of([van(1, 2, :goat), van(14, 1, :bossy_goat)], gates: [gate(4, 3, :west)]),
      "shut in",
    ),
    (acacia, Plan.of([van(1, 2, :goat), van(30, 1, :bossy_goat)]), "didn’t shift"),
    (acacia, two_goats, "no plans to leave"),
    (acacia, with_late_postie(), "no time left"),
    (vicarage, unguarded_roses, "got into the beds"),
    (Job { ..acacia, budget: 0 }, acacia.solution, "over budget"),
    (acacia, acacia.solution, "Send the bill"),
  ]
  for (job, plan, phrase) in messages {
    var text = advice_on(job, plan)
    expect text.contains(phrase)
    for name in ["Doris the goat", "Margaret the bossy goat", "Dennis the postie"] {
      text = text.replace(name, longest_name)
    }

    expect text.char_count() <= longest_advice.char_count()
  }
}

// Every square that can be walked to with this tick's gates, by a plain flood.
fn flood(job: Job, month: Month, tick: Int, species: Species, starts: [Spot]) -> List<Spot> {
  layout = Layout { ground: job.garden.ground, gates: month.fittings[tick].gates }
  var found: List<Spot> = starts, done = 0
  while done < found.size {
    for way in Direction.all {
      if layout.step(species, found[done], way) is some(to) and not found.has(to) { found.push(to) }
    }

    done += 1
  }

  found
}

fn is_a_gate_at_fault(job: Job, month: Month) -> Bool {
  end = month.last_scene()
  if end.standing(:bramble) == 0 {
    guest =
      end.animals.filter(it => it.is_present()).min_by(it => Int(it.species)) else return false
    return flood(job, month, 180, guest.species, [guest.at]).all(it => it.is_inside_fence())
  }

  entrances: List<Spot> = [job.garden.front_entrance, job.garden.back_entrance]
  var unreached = end.plants.filter(it => it.crop == :bramble and it.bites_left > 0)
  for tick in reverse 0..180 {
    if tick == 179 or month.fittings[tick] != month.fittings[tick + 1] {
      reached = flood(job, month, tick, :goat, entrances)
      unreached.retain(plant => not reached.has(plant.at))
    }

    if month.scenes[tick].present(:goat) > 0 { return not unreached.is_empty() }
  }

  false
}

// The garden's winner, with a gate, a visit and a booking changed at random.
fn spoiled_winner(job: Job, edit dice: random.Rng) -> Plan {
  gaps = job.garden.ground.spots_of(:gap)
  var plan = copy job.solution
  for is_visit in [false, true] {
    at = gaps[dice.below(gaps.size)]
    (first, second) = job.ways_through(at)
    way = [some(first), some(second), none][dice.below(3)]
    if is_visit {
      plan.set_visit(1 + dice.below(30), Visit { at, way })
    } else {
      plan.set_gate(at, way)
    }
  }

  plan.move_booking(12 + dice.below(11), 1 + dice.below(30))
  plan
}

test "a gate is blamed just when a flood finds one at fault" (seed: u32) {
  set_time_limit(120s)
  var dice = random.new(seed)
  for job in gated_jobs {
    plan = spoiled_winner(job, edit dice)
    month = Month(job.garden, plan)
    text = advise(job, month, Bill(month, plan)).text
    is_blamed = text.starts_with("A gate has") or text.ends_with("A gate shuts the goats out.")
    expect is_blamed == is_a_gate_at_fault(job, month)
    expect text.char_count() <= longest_advice.char_count()
  }
}

// So whenever there's no walk, a gate really is the reason.
test "with no gates, anyone can walk from an entrance to every bramble, resident and lane" {
  job = jobs[each(0..jobs.size)]
  (garden, month) = (job.garden, Month(job.garden, Plan()))
  reached = flood(job, month, 0, :goat, [garden.entrance(each(Lane.front, Lane.back))])
  expect garden.plants.all(plant => reached.has(plant.at))
  expect garden.residents.all(it => reached.has(it.at) or garden.ground.at(it.at) == :pond)
  expect reached.any(spot => not spot.is_inside_fence())
}
