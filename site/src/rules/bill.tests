import ./cards { Species }
import ./garden { Garden, Resident }
import ./grid { Spot }
import ./order_book { acacia, allotment, dunbarkin, hall, vicarage }
import ./plan { Day, Delivery }
import ./samples { blocked_visit, delayed_visit, paddock, two_goats }
import ./shorthand { gate, van, visit }

fn bill_for(plan: Plan) -> Bill { Bill(Month(paddock, plan), plan) }

fn total_at(garden: Garden, plan: Plan) -> Int { Bill(Month(garden, plan), plan).total() }

fn ids_on(line: Line) -> List<Size> {
  if line.item is :rent(ids) { ids } else { panic("that's no line of rent") }
}

expect bill_for(Plan()).lines().is_empty()

test "goats that stay all month cost 30 days each, and the lettuce that they found" {
  bill = bill_for(two_goats)
  expect bill.lines().map(line => line.item) == [:rent([0, 1]), :vans, :damage(:lettuce)]
  expect bill.total() == 60 + 60 + 10 + 10 and bill.has_damage()
}

test "a dog on the last day costs one day, and a gate is paid for though nobody uses it" {
  bill = bill_for(Plan.of([van(30, 1, :dog)], gates: [gate(8, 4, :west)]))
  expect bill.total() == 9 + 10 + 5 and not bill.has_damage()
}

test "a bossy goat costs its days, its van and the rose that it found" {
  bill = bill_for(Plan.of([van(21, 1, :bossy_goat)]))
  expect bill.lines().map(line => line.item) == [:rent([0]), :vans, :damage(:rose)]
  expect bill.total() == 10 * 4 + 10 + 25 and bill.has_damage()
}

test "a van is paid for by the trip, however many it holds" {
  posties = Plan.of([van(29, 3, :postie), van(30, 3, :postie)])
  expect bill_for(posties).total() == (6 + 3) * 3 + 2 * 10
}

test "a postie who bolts straight back out still costs a day" {
  guarded = Garden { ..paddock, residents: [Resident { species: :dog, at: Spot { x: 7, y: 7 } }] }
  plan = Plan.of([van(1, 1, :postie)])
  month = Month(guarded, plan)
  expect not month.scenes[1].animals[1].is_present()
  expect Bill(month, plan).rents[1].quantity == 1
}

test "the rent matches a roll call taken at every tick" (vans: [(Day, Delivery); 5]) {
  set_time_limit(120s)
  plan = Plan.of(vans)
  var seen = Map<Int, Set<Int>>()
  for tick, scene in Month(paddock, plan).scenes {
    for id, animal in scene.animals {
      if 1 <= animal.at.y <= 9 { seen.get_or_insert(id, Set<Int>()).add(min(tick / 6, 29)) }
    }
  }

  charged = bill_for(plan).rents.flat_map(line => ids_on(line).map(id => (Int(id), line.quantity)))
  expect charged.sorted() == seen.map((id, days) => (id, Int(days.size)))
}

test "the lines go by the paperwork, in any garden" (vans: [(Day, Delivery); 5]) {
  set_time_limit(120s)
  garden = each(acacia, dunbarkin, hall).garden
  plan = Plan.of(vans)
  month = Month(garden, plan)

  // The residents of each species are a load, and so is each van. They're numbered in that order.
  var loads = garden.residents.map(resident => "resident {resident.species.plural}")
  for day in 1..=30 {
    if plan.delivery_on(day) is some(it) { loads += List.filled(it.count, "van {day}") }
  }

  ids: List<Size> = List.filled_by(loads.size, id => id)
  fellows = ids.map(
    id => ids.filter(other => loads[other] == loads[id] and month.stay(other).1 == month.stay(id).1)
  )
  expect Bill(month, plan).rents.map(line => ids_on(line))
    == ids.filter(id => fellows[id][0] == id).map(id => fellows[id])
}

test "residents of one species share a line, though another species is listed between them" {
  residents =
    [Species.goat, :dog, :goat].map(species => Resident { species, at: Spot { x: 7, y: 7 } })
  bill = Bill(Month(Garden { ..paddock, residents }, Plan()), Plan())
  expect bill.rents.map(line => (ids_on(line), line.amount())) == [([0, 2], 120), ([1], 270)]
}

test "a visit covers its van, and a gate is paid for each time that it's hung" {
  bill = bill_for(Plan.of([], visits: [
    visit(1, 8, 4, :west), visit(2, 8, 4, none), visit(30, 8, 4, :west),
  ]))
  expect bill.lines().map(line => (line.item, line.amount()))
    == [(:visit(1), 15), (:visit(2), 10), (:visit(30), 15)]
}

test "a visit that's held up costs no more, and one that's blocked buys no gate" {
  expect total_at(allotment.garden, delayed_visit) == 205
  var without = copy blocked_visit
  without.set_visit(14, none)
  expect total_at(vicarage.garden, blocked_visit) == total_at(vicarage.garden, without) + 10
}

test "letting the Hall's goats out costs a visit and four lettuces" {
  pen = gate(4, 3, :west)
  var plan = Plan.of([van(1, 1, :dog, lane: :back)], gates: [pen])
  expect total_at(hall.garden, plan) == 174

  plan.set_visit(5, plan.Visit { at: pen.at, way: :east })
  month = Month(hall.garden, plan)
  expect Bill(month, plan).total() == 224 and month.last_scene().present(:goat) == 2
  expect Bill(month, plan).extras.has(Line { item: :damage(:lettuce), quantity: 4, rate: 10 })
}
