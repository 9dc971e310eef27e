const two_lawns = Ground("""
  ===============
  ###E###########
  #......H......#
  #......H......#
  #......H..~...#
  #......+......#
  #......H......#
  #......H......#
  #......H......#
  ###E#######E###
  ===============
  """)

const gap = Spot { x: 7, y: 5 }
const west_lawn = Spot { x: 5, y: 5 }
const east_lawn = Spot { x: 9, y: 5 }
const ungated = Layout { ground: two_lawns, gates: [] }

fn first_step(layout: Layout, from: Spot, to: Spot, species: Species = :goat) -> Direction? {
  (try layout.routes(species, from, [], 0).first_where(route => route.to == to)).first_step
}

test "an open gap can be crossed both ways" {
  expect first_step(ungated, west_lawn, east_lawn) == some(:east)
  expect first_step(ungated, east_lawn, west_lawn) == some(:west)
}

test "a gate works one way, and the lane is no way around it" {
  gated = Layout { ground: two_lawns, gates: [Gate { at: gap, way: :east }] }
  expect first_step(gated, west_lawn, east_lawn) == some(:east)
  expect first_step(gated, east_lawn, west_lawn) is none
  expect first_step(gated, gap, west_lawn) is none
}

test "only geese swim" (species: Species) {
  pond = Spot { x: 10, y: 4 }
  expect (first_step(ungated, east_lawn, pond, species: species) is not none) == (species == :goose)
}

test "an obstacle in the gap cuts off the far lawn" {
  expect ungated.routes(:goat, west_lawn, [gap], 0).all(route => route.to.x < 7)
}

test "routes come nearest first" (quirk: u8) {
  steps = ungated.routes(:goat, west_lawn, [gap], quirk)
    .map(route => (route.to.x - 5).abs() + (route.to.y - 5).abs())
  expect steps.size == 6 * 7 + 4 and steps == steps.sorted()
}
