// Gardens and plans that several files' tests share.
import ./garden { Garden }
import ./order_book { jobs }
import ./plan { Day, Delivery, Plan }
import ./shorthand { gate, van, visit }

pub const paddock = Garden(
  """
    ===============
    ###E###########
    #.......H..r..#
    #..*....H..l..#
    #.....~.+.....#
    #..o....H...*.#
    #.....b.HHH+HH#
    #.k...........#
    #....*......d.#
    #######E#######
    ===============
    """,
  gate_limit: 2,
)

pub const gated_jobs = jobs.filter(job => job.garden.gate_limit > 0)

pub const two_goats = Plan.of([van(1, 2, :goat)])

pub const full_chain: List<(Day, Delivery)> = [
  van(1, 2, :goat),
  van(12, 1, :bossy_goat),
  van(18, 1, :goose),
  van(24, 1, :dog),
]

// At Privet Lodge, these visits are over the limit, taken down, hung, turned and already so.
pub const five_visits = Plan.of([], gates: [gate(2, 6, :south)], visits: [
  visit(3, 4, 3, :east), visit(5, 2, 6, none), visit(7, 4, 3, :east), visit(9, 4, 3, :west),
  visit(11, 4, 3, :west),
])

// At the Allotment, a goat is in the gap as June 9's first two turns start.
pub const delayed_visit =
  Plan.of([van(1, 2, :goat, lane: :back)], visits: [visit(9, 10, 5, :south)])

// At the Vicarage, a goat is in the gap as all six of June 14's turns start.
pub const blocked_visit = Plan.of(
  [van(5, 3, :goat, lane: :back), van(6, 3, :goat, lane: :back)],
  gates: [gate(4, 3, :east)],
  visits: [visit(14, 10, 3, :west)],
)

// The Vicarage's winner, but the bossy goat is left alone for days, with the rose bed open.
pub const unguarded_roses = Plan.of(
  [van(1, 2, :goat), van(13, 1, :bossy_goat), van(25, 1, :goose), van(27, 1, :dog)],
  gates: [gate(10, 3, :west)],
)
