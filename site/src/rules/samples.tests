// A garden and some plans that several files' tests share.
import ./garden { Garden }
import ./grid { Column, Direction, Row, Spot }
import ./plan { Day, Delivery, Gate, Plan, Visit }

pub const paddock = Garden(
  """
    ===============
    ###E###########
    #.......H..r..#
    #..*....H..l..#
    #.....~.+.....#
    #..o....H...*.#
    #.....b.HHH+HH#
    #.k...........#
    #....*......d.#
    #######E#######
    ===============
    """,
  gate_limit: 2,
)

pub const full_chain: List<(Day, Delivery)> = [
  (1, Delivery { species: :goat, count: 2 }),
  (12, Delivery { species: :bossy_goat }),
  (18, Delivery { species: :goose }),
  (24, Delivery { species: :dog }),
]

pub fn gate(x: Column, y: Row, way: Direction) -> Gate { Gate { at: Spot { x, y }, way } }

pub fn visit(day: Day, x: Column, y: Row, way: Direction?) -> (Day, Visit) {
  (day, Visit { at: Spot { x, y }, way })
}

// At Privet Lodge, these visits are over the limit, taken down, hung, turned and already so.
pub const five_visits = Plan.of(
  [],
  gates: [Gate { at: Spot { x: 2, y: 6 }, way: :south }],
  visits: [
    visit(3, 4, 3, :east), visit(5, 2, 6, none), visit(7, 4, 3, :east), visit(9, 4, 3, :west),
    visit(11, 4, 3, :west),
  ],
)

// At the Allotment, a goat is in the gap as June 9's first two turns start.
pub const delayed_visit = Plan.of(
  [(1, Delivery { species: :goat, count: 2, lane: :back })],
  visits: [visit(9, 10, 5, :south)],
)

// At the Vicarage, a goat is in the gap as all six of June 14's turns start.
pub const blocked_visit = Plan.of(
  [
    (5, Delivery { species: :goat, count: 3, lane: :back }),
    (6, Delivery { species: :goat, count: 3, lane: :back }),
  ],
  gates: [Gate { at: Spot { x: 4, y: 3 }, way: :east }],
  visits: [visit(14, 10, 3, :west)],
)
