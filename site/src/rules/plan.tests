const goats = Delivery { species: :goat, count: 2 }
const dog = Delivery { species: :dog, lane: :back }

test "a second booking on a day replaces the first" {
  var plan = Plan.of([(30, goats), (30, dog)])
  expect plan.delivery_on(30) == dog and plan.van_count() == 1
  plan.set_delivery(30, none)
  expect plan == Plan()
}

test "moving a delivery to a booked day swaps the two" {
  var plan = Plan.of([(1, goats), (9, dog)])
  plan.move_booking(1, 9)
  expect plan == Plan.of([(1, dog), (9, goats)])
}

test "a spot holds one gate" {
  at = Spot { x: 3, y: 4 }
  var plan = Plan.of([], gates: [Gate { at, way: :east }, Gate { at, way: :west }])
  expect plan.gates == [Gate { at, way: :west }]
  plan.set_gate(at, none)
  expect plan.gate_at(at) is none
}

const visit = Visit { at: Spot { x: 4, y: 3 }, way: :east }

test "a day has a delivery or a visit, and moving one onto the other swaps them" {
  var plan = Plan.of([(1, goats), (9, dog)], visits: [(9, visit)])
  expect plan.delivery_on(9) is none and plan.van_count() == 1
  plan.move_booking(9, 1)
  expect plan == Plan.of([(9, goats)], visits: [(1, visit)])
  plan.set_delivery(1, dog)
  expect plan == Plan.of([(1, dog), (9, goats)])
}

test "the fitter gets the next empty day, if there is one" {
  plan = Plan.of([(4, goats), (30, dog)], visits: [(5, visit)])
  expect plan.first_free_day(3) == 3 and plan.first_free_day(4) == 6
  expect plan.first_free_day(30) is none
}

test "booking an animal passes over the fitter's days" {
  var plan = Plan.of([(5, goats)], visits: [(4, visit), (30, visit)])
  expect plan.book(:goat, 4) == 5
  expect plan.book(:goose, 4) == 6
  expect plan.book(:goat, 30) fails Refusal.no_free_day
  expect plan.booked_visits() == [visit, visit]
}
