import ./bill { Bill }
import ./clock
import ./grid { Direction }
import ./job { Verdict }
import ./month { Month }
import ./plan { Day, Delivery, Gate }

fn verdict(job: Job, plan: Plan) -> Verdict {
  month = Month(job.garden, plan)
  job.verdict(month, Bill(month, plan))
}

test "every garden can be won outright, and none by doing nothing" {
  job = jobs[each(0..jobs.size)]
  expect job.allows(job.solution)
  expect verdict(job, job.solution).rosettes() == 3
  expect verdict(job, Plan()).rosettes() == 0
}

test "each solution needs its gates" {
  job = each(vicarage, allotment, privet, dunbarkin, hall, barracks, thrift)
  var ungated = job.solution
  for hung in job.solution.gates { ungated.set_gate(hung.at, none) }
  expect verdict(job, ungated).rosettes() < 3
}

test "each of the fitter's gardens loses a rosette without any one of its winner's visits" {
  (job, visits) = each((tea_rooms, 1), (barracks, 1), (thrift, 2))
  expect job.solution.booked_visits().size == visits
  for day in 1..=30 {
    if job.solution.visit_on(day) is none { continue }
    var without = copy job.solution
    without.set_visit(day, none)
    expect verdict(job, without).rosettes() < 3
  }
}

test "the Barracks is won without hiring a bossy goat" {
  expect barracks.solution.booked(:bossy_goat, 30) == 0
}

test "a garden has marked gaps just if it allows gates" {
  for job in jobs {
    expect job.garden.ground.spots_of(:gap).is_empty() == (job.garden.gate_limit == 0)
  }
}

test "a bill of exactly the budget is within it" {
  total = Bill(Month(acacia.garden, acacia.solution), acacia.solution).total()
  expect verdict(Job { ..acacia, budget: total }, acacia.solution).is_in_budget
  expect verdict(Job { ..acacia, budget: total - 1 }, acacia.solution).rosettes() == 2
}

test "gates hang in gaps, and no more than the job allows" {
  expect not privet.allows(Plan.of([], gates: [gate(3, 3, :east)]))
  expect not privet.allows(Plan.of([], gates: [gate(4, 3, :east), gate(8, 3, :east)]))
}

test "in every garden, a gate is allowed just if it leads from open ground to open ground" {
  job = jobs[each(0..jobs.size)]
  ground = job.garden.ground
  for gap in ground.spots_of(:gap) {
    for way in Direction.all {
      sides = [-1, 1].map(step => Spot { x: gap.x + step * way.dx, y: gap.y + step * way.dy })
      expect job.allows(Plan.of([], gates: [Gate { at: gap, way }]))
        == sides.all(side => not ground.at(side).is_solid)
    }
  }
}

test "any plan plays to the end in any garden" (
  number: u8,
  vans: [(Day, Delivery); 6],
  presses: [u8; 4],
) {
  set_time_limit(120s)
  job = jobs[Int(number) % jobs.size]
  gaps = job.garden.ground.spots_of(:gap)
  var plan = Plan.of(vans)
  for press in presses {
    at = gaps.get(press % 5) else continue
    plan.set_gate(at, job.next_gate(plan, at))
  }

  expect 0 <= verdict(job, plan).rosettes() <= 3
}

test "one bite of one rose is charged in full, and loses a rosette" {
  var nibbled = Job { ..vicarage, budget: 1000 }
  if edit nibbled.garden.plants.first_where(plant => plant.crop == :rose) is some(rose) {
    rose.bites_left -= 1
  }

  expect Bill(Month(nibbled.garden, nibbled.solution), nibbled.solution).total() == 154 + 25
  expect verdict(nibbled, nibbled.solution)
    == Verdict { is_cleared: true, is_unharmed: false, is_in_budget: true }
}

test "in a crowded garden, nobody runs onto a hunter's square" {
  crowded = Plan.of([
    van(1, 1, :bossy_goat, lane: :back),
    van(2, 3, :goat),
    van(3, 3, :postie, lane: :back),
    van(5, 3, :goose, lane: :back),
  ])
  scenes = Month(acacia.garden, crowded).scenes
  for tick, scene in scenes[..scenes.size - 1] {
    for id, animal in scene.animals {
      to = scenes[tick + 1].animals[id].at
      hunters =
        scene.animals.filter(it => it.is_present() and cards.chases(it.species, animal.species))
      expect to == animal.at or hunters.all(hunter => hunter.at != to)
    }
  }
}

test "the second goat out of the van earns its keep" {
  pair = Plan.of([van(17, 2, :goat, lane: :back)], gates: [gate(8, 3, :east)])
  last_week = Month(privet.garden, pair).scenes[clock.dawn_of(24)..]
  for id in 0..2 {
    expect last_week.count(scene => scene.animals[id].choice.act is :bite(_)) >= 7
  }
}

test "a dog that leaves with the last step of June 30 is gone by the end of June" {
  // The solution's last dog leaves with the sixth step of June 24.
  var late = copy dunbarkin.solution
  for (from, to) in [(19, 25), (21, 27), (22, 28)] { late.move_booking(from, to) }
  expect verdict(dunbarkin, late).is_cleared
  expect Month(dunbarkin.garden, late).stay(8) == (28, 30)
}
