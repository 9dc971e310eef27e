const goats = Delivery { species: :goat, count: 2 }
const dog = Delivery { species: :dog, lane: :back }

test "a second booking on a day replaces the first" {
  var plan = Plan.of([(30, goats), (30, dog)])
  expect plan.delivery_on(30) == dog and plan.van_count() == 1
  plan.set_delivery(30, none)
  expect plan == Plan()
}

test "moving a delivery to a booked day swaps the two" {
  var plan = Plan.of([(1, goats), (9, dog)])
  plan.move_delivery(1, 9)
  expect plan == Plan.of([(1, dog), (9, goats)])
}

test "a spot holds one gate" {
  at = Spot { x: 3, y: 4 }
  var plan = Plan.of([], gates: [Gate { at, way: :east }, Gate { at, way: :west }])
  expect plan.gates == [Gate { at, way: :west }]
  plan.set_gate(at, none)
  expect plan.gate_at(at) is none
}
