// A garden and some plans that several files' tests share.
import ./garden { Garden }
import ./plan { Day, Delivery, Plan }

pub const paddock = Garden("""
  ===============
  ###E###########
  #.......H..r..#
  #..*....H..l..#
  #.....~.+.....#
  #..o....H...*.#
  #.....b.HHH+HH#
  #.k...........#
  #....*......d.#
  #######E#######
  ===============
  """)

pub const full_chain: List<(Day, Delivery)> = [
  (1, Delivery { species: :goat, count: 2 }),
  (12, Delivery { species: :bossy_goat }),
  (18, Delivery { species: :goose }),
  (24, Delivery { species: :dog }),
]
