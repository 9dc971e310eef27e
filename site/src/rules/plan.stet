// What the player decides: a calendar of deliveries and visits, and the gates that June starts
// with.
import json { Json }
import ./cards { Species }
import ./grid { Direction, Spot }

pub const days_in_month = 30
pub const van_capacity = 3

pub type Day = Int where 1 <= it <= days_in_month
pub type Load = Int where 1 <= it <= van_capacity

pub type Lane = front | back
pub Lane is Json

pub data Delivery { species: Species, count: Load = 1, lane: Lane = :front }
pub Delivery is Json

// A gate can only be entered and left by going its `way`.
pub data Gate { at: Spot, way: Direction }
pub Gate is Json

pub spec fn are_one_to_a_gap(gates: [Gate]) -> Bool {
  every later, gate in gates {
    every earlier in 0..later { gates[earlier].at != gate.at }
  }
}

// The way that the gate on this spot leads, if it has one.
pub fn way_at(gates: [Gate], spot: Spot) -> Direction? {
  // The map draws this, so there's no gate that the animals obey and the player can't see.
  claim if are_one_to_a_gap(gates) {
    every way: Direction { (result == some(way)) == gates.has(Gate { at: spot, way }) }
  }

  gates.first_where(gate => gate.at == spot)?.way
}

// Hangs a gate in place of whatever the spot had, or with none, takes it down.
pub fn rehang(edit gates: List<Gate>, at: Spot, facing: Direction?) {
  gates.retain(gate => gate.at != at)
  if facing is some(way) { gates.push(Gate { at, way }) }
}

// The gate fitter is asked to leave a gap with a gate that leads this way, or with none.
pub data Visit { at: Spot, way: Direction? }
pub Visit is Json

// The firm has one van, so a day has at most one delivery.
type Calendar = List<Delivery?> where it.size == days_in_month
type Visits = List<Visit?> where it.size == days_in_month

// The visits have a list of their own, which plans that were saved without them can leave out.
pub type Plan {
  calendar: Calendar,
  pub readonly gates: List<Gate>,
  visits: Visits = List.filled(days_in_month, none),
}
  // A gap holds one gate.
  // allow(slow-guard): reading stops at the first repeat, and the map has only 165 squares.
  claim every later, gate in @gates {
    every earlier in 0..later { @gates[earlier].at != gate.at }
  }
  // The fitter takes the only van.
  claim every i in 0..days_in_month { @calendar[i] is none or @visits[i] is none }

pub Plan is Json

pub fn Plan.new() -> Plan {
  Plan { calendar: List.filled(days_in_month, none), gates: [] }
}

pub fn Plan.of(
  deliveries: [(Day, Delivery)],
  gates: [Gate] = [],
  visits: [(Day, Visit)] = [],
) -> Plan {
  var plan = Plan()
  for (day, delivery) in deliveries { plan.set_delivery(day, delivery) }
  for (day, visit) in visits { plan.set_visit(day, visit) }
  for gate in gates { plan.set_gate(gate.at, gate.way) }
  plan
}

pub fn Plan.delivery_on(self, day: Day) -> Delivery? { @calendar[day - 1] }

pub fn Plan.visit_on(self, day: Day) -> Visit? { @visits[day - 1] }

pub fn Plan.booked_visits(self) -> List<Visit> { @visits.filter_map(visit => visit) }

pub fn Plan.is_free(self, day: Day) -> Bool { @delivery_on(day) is none and @visit_on(day) is none }

// The day that the fitter gets, if he's asked for on `from`.
pub fn Plan.first_free_day(self, from: Day) -> Day? {
  claim if result is some(day) {
    from <= day and @delivery_on(day) is none and @visit_on(day) is none
  }

  // No empty day is passed over.
  claim every day: Day {
    if from <= day and (result is none or (result is some(free) and day < free)) {
      @delivery_on(day) is not none or @visit_on(day) is not none
    }
  }

  for day in from..=days_in_month {
    if @is_free(day) { return day }
  }

  none
}

pub fn Plan.van_count(self) -> Int { @calendar.count(delivery => delivery is not none) }

// How many of a species are booked up to and including this day.
pub fn Plan.booked(self, species: Species, day: Day) -> Int {
  @calendar[..day].sum(booking => load_of(booking, species))
}

fn load_of(booking: Delivery?, species: Species) -> Int {
  if booking is some(van) and van.species == species { van.count } else { 0 }
}

// Books a delivery in place of whatever the day had, or with none, cancels it.
pub fn Plan.set_delivery(edit self, day: Day, delivery: Delivery?) {
  @calendar[day - 1] = delivery
  @visits[day - 1] = none
}

// Books a visit in place of whatever the day had, or with none, cancels it.
pub fn Plan.set_visit(edit self, day: Day, visit: Visit?) {
  claim @visit_on(day) == visit and @gates == old @gates
  claim every other: Day { other == day or @agrees_on(other, old self) }

  @calendar[day - 1] = none
  @visits[day - 1] = visit
}

spec fn Plan.agrees_on(self, day: Day, other: Plan) -> Bool {
  @delivery_on(day) == other.delivery_on(day) and @visit_on(day) == other.visit_on(day)
}

pub type Refusal = van_full | no_free_day

// Adds one animal to the first van from `day` on that's empty or has the same species, and returns
// that van's day.
pub fn Plan.book(edit self, species: Species, day: Day) -> Day {
  claim if fails { identical(self, old self) }
  claim if succeeds {
    load_of(@delivery_on(result), species) == load_of((old self).delivery_on(result), species) + 1
  }

  // No booking is ever lost to a new one.
  claim every other: Day { @visit_on(other) == (old self).visit_on(other) }
  claim every other: Day {
    every kind: Species {
      load_of(@delivery_on(other), kind) >= load_of((old self).delivery_on(other), kind)
    }
  }

  // It's the first van that suits, and nothing else changes.
  claim if succeeds {
    (old self).is_first_to_suit(species, day, result)
      and @gates == old @gates
      and @delivery_on(result)?.lane == some((old self).delivery_on(result)?.lane else :front)
      and every other: Day {
        other == result or @delivery_on(other) == (old self).delivery_on(other)
      }
  }

  // It's only refused if that van is full, or there isn't one.
  claim if fails {
    every first: Day {
      if @is_first_to_suit(species, day, first) {
        load_of(@delivery_on(first), species) == van_capacity
      }
    }
  }

  for free in day..=days_in_month {
    if @visit_on(free) is not none { continue }
    match @delivery_on(free) {
      none => @set_delivery(free, Delivery { species })
      some(van) if van.species == species => {
        count = Load.of(van.count + 1) else fail Refusal.van_full
        @set_delivery(free, Delivery { ..van, count })
      }
      some(_) => continue
    }

    return free
  }

  fail Refusal.no_free_day
}

spec fn Plan.is_first_to_suit(self, species: Species, from: Day, day: Day) -> Bool {
  from <= day and every other in from..=day {
    is_taken =
      @visit_on(other) is not none or (@delivery_on(other) is some(van) and van.species != species)
    is_taken == (other < day)
  }
}

// Moves a delivery or a visit to another day. If that day has one already, the two change places.
pub fn Plan.move_booking(edit self, from: Day, to: Day) {
  claim @delivery_on(to) == old @delivery_on(from)
  claim is_permutation(@calendar, old @calendar)
  claim @delivery_on(from) == old @delivery_on(to) and @gates == old @gates
  claim @visit_on(to) == old @visit_on(from) and @visit_on(from) == old @visit_on(to)
  claim every other: Day { other == from or other == to or @agrees_on(other, old self) }

  @calendar.swap(from - 1, to - 1)
  @visits.swap(from - 1, to - 1)
}

// The gate that a spot starts the month with.
pub fn Plan.gate_at(self, spot: Spot) -> Direction? {
  claim every way: Direction { (result == some(way)) == @gates.has(Gate { at: spot, way }) }

  way_at(@gates, spot)
}

// Sets the gate that a spot starts the month with, or with none, leaves it open.
pub fn Plan.set_gate(edit self, at: Spot, facing: Direction?) {
  claim every gate: Gate {
    @gates.has(gate) == if gate.at == at { facing == some(gate.way) } else { old @gates.has(gate) }
  }

  claim identical(@calendar, old @calendar)

  rehang(edit @gates, at, facing)
}
