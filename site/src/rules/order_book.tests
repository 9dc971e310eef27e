import ./bill { Bill }
import ./clock
import ./grid { Direction }
import ./job { Verdict }
import ./month { Month }
import ./plan { Day, Delivery, Gate }

fn verdict(order: Job, booked: Plan) -> Verdict {
  played = Month(order.garden, booked)
  order.verdict(played, Bill(played, booked))
}

test "every garden can be won outright, and none by doing nothing" {
  order = jobs[each(0..jobs.size)]
  expect order.allows(order.solution)
  expect verdict(order, order.solution).rosettes() == 3
  expect verdict(order, Plan()).rosettes() == 0
}

test "each solution needs its gates" {
  order = each(vicarage, allotment, privet, dunbarkin, hall, barracks, thrift)
  var ungated = order.solution
  for hung in order.solution.gates { ungated.set_gate(hung.at, none) }
  expect verdict(order, ungated).rosettes() < 3
}

test "each of the fitter's gardens loses a rosette without any one of its winner's visits" {
  (order, visits) = each((tea_rooms, 1), (barracks, 1), (thrift, 2))
  expect order.solution.booked_visits().size == visits
  for day in 1..=30 {
    if order.solution.visit_on(day) is none { continue }
    var without = copy order.solution
    without.set_visit(day, none)
    expect verdict(order, without).rosettes() < 3
  }
}

test "the Barracks is won without hiring a bossy goat" {
  expect barracks.solution.booked(:bossy_goat, 30) == 0
}

test "a garden has marked gaps just if it allows gates" {
  for order in jobs {
    expect order.garden.ground.spots_of(:gateposts).is_empty() == (order.garden.gate_limit == 0)
  }
}

test "a bill of exactly the budget is within it" {
  total = Bill(Month(acacia.garden, acacia.solution), acacia.solution).total()
  expect verdict(Job { ..acacia, budget: total }, acacia.solution).is_in_budget
  expect verdict(Job { ..acacia, budget: total - 1 }, acacia.solution).rosettes() == 2
}

test "gates hang between posts, and no more than the job allows" {
  expect not privet.allows(Plan.of([], gates: [gate(3, 3, :east)]))
  expect not privet.allows(Plan.of([], gates: [gate(4, 3, :east), gate(8, 3, :east)]))
}

test "in every garden, a gate is allowed just if it leads from open ground to open ground" {
  order = jobs[each(0..jobs.size)]
  ground = order.garden.ground
  for posts in ground.spots_of(:gateposts) {
    for way in Direction.all {
      sides = [-1, 1].map(step => Spot { x: posts.x + step * way.dx, y: posts.y + step * way.dy })
      expect order.allows(Plan.of([], gates: [Gate { at: posts, way }]))
        == sides.all(side => not ground.at(side).is_solid)
    }
  }
}

test "any plan plays to the end in any garden" (
  number: u8,
  vans: [(Day, Delivery); 6],
  presses: [u8; 4],
) {
  set_time_limit(120s)
  order = jobs[Int(number) % jobs.size]
  posts = order.garden.ground.spots_of(:gateposts)
  var booked = Plan.of(vans)
  for press in presses {
    at = posts.get(press % 5) else continue
    booked.set_gate(at, order.next_gate(booked, at))
  }

  expect 0 <= verdict(order, booked).rosettes() <= 3
}

test "one bite of one rose is charged in full, and loses a rosette" {
  var nibbled = Job { ..vicarage, budget: 1000 }
  if edit nibbled.garden.plants.first_where(plant => plant.crop == :rose) is some(rose) {
    rose.bites_left -= 1
  }

  expect Bill(Month(nibbled.garden, nibbled.solution), nibbled.solution).total() == 154 + 25
  expect verdict(nibbled, nibbled.solution)
    == Verdict { is_cleared: true, is_unharmed: false, is_in_budget: true }
}

test "in a crowded garden, nobody runs onto a hunter's square" {
  crowded = Plan.of([
    van(1, 1, :bossy_goat, lane: :back),
    van(2, 3, :goat),
    van(3, 3, :postie, lane: :back),
    van(5, 3, :goose, lane: :back),
  ])
  scenes = Month(acacia.garden, crowded).scenes
  for tick, scene in scenes[..scenes.size - 1] {
    for id, animal in scene.animals {
      to = scenes[tick + 1].animals[id].at
      hunters =
        scene.animals.filter(it => it.is_present() and cards.chases(it.species, animal.species))
      expect to == animal.at or hunters.all(hunter => hunter.at != to)
    }
  }
}

test "the second goat out of the van earns its keep" {
  pair = Plan.of([van(17, 2, :goat, lane: :back)], gates: [gate(8, 3, :east)])
  last_week = Month(privet.garden, pair).scenes[clock.dawn_of(24)..]
  for id in 0..2 {
    expect last_week.count(scene => scene.animals[id].choice.act is :bite(_)) >= 7
  }
}

test "a dog that leaves with the last step of June 30 is gone by the end of June" {
  // The solution's last dog leaves with the sixth step of June 24.
  var late = copy dunbarkin.solution
  for (from, to) in [(19, 25), (21, 27), (22, 28)] { late.move_booking(from, to) }
  expect verdict(dunbarkin, late).is_cleared
  expect Month(dunbarkin.garden, late).stay(8) == (28, 30)
}
