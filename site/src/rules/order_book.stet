// The firm's order book. In the maps, * is a bramble, r a rose and l a lettuce. The other symbols
// are in ground.stet.
import ./cards { Species }
import ./garden { Garden, Resident }
import ./grid { Column, Row, Spot }
import ./job { Job }
import ./plan { Plan }
import ./shorthand { gate, van, visit }

pub const jobs: List<Job> = [
  acacia,
  vicarage,
  allotment,
  privet,
  dunbarkin,
  hall,
  tea_rooms,
  barracks,
  thrift,
]

pub const acacia = Job {
  id: "acacia",
  title: "Acacia Avenue",
  brief: "There used to be a lawn under there. Do send goats. I’m sure they’ll go home when "
    + "they’ve finished.",
  client: "Mr. Pruitt",
  hint: "Book two goats and watch. When the last bramble has gone, send a bossy goat, then a "
    + "goose, then a dog. The dog runs out after the goose.",
  garden: Garden("""
    ===============
    ###E###########
    #T....***...SS#
    #*.....**.k...#
    #**..o........#
    #**......~~..*#
    #*....b..~~.**#
    #...........**#
    #T.d.........T#
    ########E######
    ===============
    """),
  budget: 175,
  solution: Plan.of([
    van(1, 2, :goat),
    van(13, 1, :bossy_goat),
    van(14, 1, :goose),
    van(15, 1, :dog, lane: :back),
  ]),
}

pub const vicarage = Job {
  id: "vicarage",
  title: "The Vicarage",
  brief: "Spare the roses and the lettuces, please. I can forgive most things, but it’s the "
    + "flower show in July.",
  client: "Rev. Okafor",
  hint: "A gate that points out of a flower bed lets nobody in. Hang one on each bed, and "
    + "book the usual chain.",
  garden: Garden(
    """
      ===============
      #######E#######
      #r.rH**..*#l.l#
      #...+.....+...#
      #r.rH.***.#l.l#
      #HHHH.....#####
      #**..o..b....*#
      #**k......~~.*#
      #T**.d....~~*T#
      #######E#######
      ===============
      """,
    gate_limit: 2,
  ),
  budget: 170,
  solution: Plan.of(
    [van(1, 2, :goat), van(13, 1, :bossy_goat), van(14, 1, :goose), van(15, 1, :dog)],
    gates: [gate(4, 3, :east), gate(10, 3, :west)],
  ),
}

pub const allotment = Job {
  id: "allotment",
  title: "The Allotment",
  brief: "The brambles are in with the lettuces. I’m told goats know the difference. I’m told "
    + "they don’t care.",
  client: "Big Maureen",
  hint: "Goats finish every bramble that they can reach before they start on lettuces. Bring "
    + "them by the back lane, and see that they can’t go back.",
  garden: Garden(
    """
      ===============
      ##E############
      #*..l.l.l.**SS#
      #*............#
      #**.l.l.l..***#
      ###+######+####
      #T.....o....**#
      #.~~.b.....***#
      #.~~k...d.***T#
      ######E########
      ===============
      """,
    gate_limit: 2,
  ),
  budget: 175,
  solution: Plan.of(
    [
      van(1, 1, :goat, lane: :back),
      van(20, 1, :bossy_goat, lane: :back),
      van(21, 1, :goose),
      van(22, 1, :dog),
    ],
    gates: [gate(3, 5, :south), gate(10, 5, :south)],
  ),
}

pub const privet = Job {
  id: "privet",
  title: "Privet Lodge",
  brief: "We value our privacy, hence the hedges. The last goat was here a year before anybody"
    + " noticed.",
  client: "The Misses Vane",
  hint: "Nobody chases what they can’t see. Send each van hard on the heels of the last, by "
    + "the same lane, before its quarry finds a quiet corner.",
  garden: Garden(
    """
      ===============
      ##########E####
      #**.H***H...**#
      #...+.o.+..~~*#
      #.b.H*..H..~~*#
      #...HHHHHH+HHH#
      #H+HH**......*#
      #.......k..d.*#
      #T**.**....**T#
      #########E#####
      ===============
      """,
    gate_limit: 1,
  ),
  budget: 190,
  solution: Plan.of(
    [
      van(1, 3, :goat, lane: :back),
      van(12, 1, :bossy_goat, lane: :back),
      van(13, 1, :goose, lane: :back),
      van(14, 1, :dog, lane: :back),
    ],
    gates: [gate(2, 6, :south)],
  ),
}

pub const dunbarkin = Job {
  id: "dunbarkin",
  title: "Dunbarkin",
  brief: "Your firm left two dogs here in May, and we’re still paying for them. We’ve had no "
    + "post since.",
  client: "Mrs. Adeyemi",
  hint: "The dogs cost £18 a day, so deal with them first. They’ll follow a postie anywhere.",
  garden: Garden(
    """
      ===============
      ###E###########
      #**..*#r.r.rSS#
      #**.o.+......*#
      #**...#..b..**#
      #T....HHHH+HHH#
      #*.~~.+....k.*#
      #*.~~.H......*#
      #***..H.d....T#
      ###########E###
      ===============
      """,
    residents: [resident(:dog, 10, 6), resident(:dog, 8, 7)],
    gate_limit: 2,
  ),
  budget: 230,
  solution: Plan.of(
    [
      van(1, 2, :postie),
      van(4, 2, :goat),
      van(19, 1, :bossy_goat, lane: :back),
      van(21, 1, :goose, lane: :back),
      van(22, 1, :dog, lane: :back),
    ],
    gates: [gate(6, 3, :west), gate(6, 6, :west)],
  ),
}

pub const hall = Job {
  id: "hall",
  title: "Nibbleton Hall",
  brief: "There are goats in the rose garden and a goose has seized the lake. One would like "
    + "one’s grounds back.",
  client: "Lady Nibbleton",
  hint: "The goats that live here will do the eating. Send a dog after the goose at once, and "
    + "gate the rose garden so that the goats can get out but nobody can get in.",
  garden: Garden(
    """
      ===============
      #######E#######
      #r.rH**.**#l.l#
      #...+.....+..*#
      #r.rH*.b.*#l.l#
      #HHHHH+H+HH#+##
      #***.........*#
      #T*o..~~~..k.*#
      #***..~~~.d**T#
      #####E#########
      ===============
      """,
    residents: [resident(:goat, 2, 3), resident(:goat, 2, 4), resident(:goose, 7, 7)],
    gate_limit: 3,
  ),
  budget: 225,
  solution: Plan.of(
    [
      van(1, 1, :dog, lane: :back),
      van(15, 1, :bossy_goat, lane: :back),
      van(16, 1, :goose),
      van(17, 1, :dog),
    ],
    gates: [gate(4, 3, :east), gate(8, 5, :north)],
  ),
}

pub const tea_rooms = Job {
  id: "tea_rooms",
  title: "The Tea Rooms",
  brief: "The lettuces are for the sandwiches. The brambles have been getting into the sandwiches "
    + "too, and there have been letters.",
  client: "Miss Crumb",
  hint: "One goat will do. It clears the lettuce bed first, and means to come back for pudding. "
    + "While it’s up the alley, have the fitter hang a gate that leads out of the bed.",
  garden: Garden(
    """
      ===============
      ##E############
      #T..Hl*.*lH***#
      #...Hl*.*lHHH*#
      #...HHH+HHH***#
      #.b.H......*TT#
      #.o.H.HHHHHHHH#
      #.......~~...S#
      #T.k....~~.d.S#
      ####E##########
      ===============
      """,
    gate_limit: 1,
  ),
  budget: 160,
  solution: Plan.of(
    [van(1, 1, :goat), van(17, 1, :bossy_goat, lane: :back), van(18, 1, :goose), van(19, 1, :dog)],
    visits: [visit(8, 7, 4, :south)],
  ),
}

pub const barracks = Job {
  id: "barracks",
  title: "The Barracks",
  brief: "The regimental goat has designs on my roses. I’d have a word, but she outranks me.",
  client: "Major Tuft",
  hint: "Pen Margaret from the start, with a gate that leads in. When your goats have finished, "
    + "have the fitter turn it, and she’ll dismiss them herself. Have a goose close behind.",
  garden: Garden(
    """
      ===============
      ###########E###
      #S..Hr.r*....*#
      #..b+...o...**#
      #...Hr.r.....*#
      #HHHH....~~...#
      #**......~~.k*#
      #***..d.....**#
      #T**.......**T#
      #########E#####
      ===============
      """,
    residents: [resident(:bossy_goat, 3, 3)],
    gate_limit: 1,
  ),
  budget: 220,
  solution: Plan.of(
    [van(1, 2, :goat), van(15, 1, :goose, lane: :back), van(16, 1, :dog, lane: :back)],
    gates: [gate(4, 3, :west)],
    visits: [visit(14, 4, 3, :east)],
  ),
}

pub const thrift = Job {
  id: "thrift",
  title: "Thrift Cottage",
  brief: "Two beds, one gate. It was good enough for my father. The goose isn’t mine, and I "
    + "won’t be feeding it.",
  client: "Mr. Pinchbeck",
  hint: "Start with the gate leading out of the lettuces, and send a dog after the goose. Then hire "
    + "one goat, and move the gate to the roses: one visit to take it down, and another to hang it.",
  garden: Garden(
    """
      ===============
      #############E#
      #l*l#*....**H.#
      #*..+..~~..*H.#
      #l*l#...HHHHH.#
      #####...Hr.rH.#
      #**..b..Hr.rH.#
      #*..o...HH+HH.#
      #**k.d........#
      ########E######
      ===============
      """,
    residents: [resident(:goose, 7, 3)],
    gate_limit: 1,
  ),
  budget: 220,
  solution: Plan.of(
    [
      van(1, 1, :dog), van(2, 1, :goat), van(17, 1, :bossy_goat), van(18, 1, :goose),
      van(20, 1, :dog),
    ],
    gates: [gate(4, 3, :east)],
    visits: [visit(4, 4, 3, none), visit(5, 10, 7, :south)],
  ),
}

fn resident(species: Species, x: Column, y: Row) -> Resident {
  Resident { species, at: Spot { x, y } }
}
