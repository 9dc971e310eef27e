// What the player decides: a calendar of deliveries, and where the one-way gates hang.
import json { Json }
import ./cards { Species }
import ./grid { Direction, Spot }

pub const days_in_month = 30
pub const van_capacity = 3

pub type Day = Int where 1 <= it <= days_in_month
pub type Load = Int where 1 <= it <= van_capacity

pub type Lane = front | back
pub Lane is Json

pub data Delivery { species: Species, count: Load = 1, lane: Lane = :front }
pub Delivery is Json

// A gate can only be entered and left by going its `way`.
pub data Gate { at: Spot, way: Direction }
pub Gate is Json

// The firm has one van, so a day has at most one delivery.
type Calendar = List<Delivery?> where it.size == days_in_month

pub type Plan { calendar: Calendar, pub readonly gates: List<Gate> }
  // A gap holds one gate.
  // allow(slow-guard): reading stops at the first repeat, and the map has only 165 squares.
  claim every later, gate in @gates {
    every earlier in 0..later { @gates[earlier].at != gate.at }
  }

pub Plan is Json

pub fn Plan.new() -> Plan {
  Plan { calendar: List.filled(days_in_month, none), gates: [] }
}

pub fn Plan.of(deliveries: [(Day, Delivery)], gates: [Gate] = []) -> Plan {
  var plan = Plan()
  for (day, delivery) in deliveries { plan.set_delivery(day, delivery) }
  for gate in gates { plan.set_gate(gate.at, gate.way) }
  plan
}

pub fn Plan.delivery_on(self, day: Day) -> Delivery? { @calendar[day - 1] }

pub fn Plan.van_count(self) -> Int { @calendar.count(delivery => delivery is not none) }

// How many of a species are booked up to and including this day.
pub fn Plan.booked(self, species: Species, day: Day) -> Int {
  @calendar[..day].sum(booking => load_of(booking, species))
}

fn load_of(booking: Delivery?, species: Species) -> Int {
  if booking is some(van) and van.species == species { van.count } else { 0 }
}

// Books a delivery in place of whatever the day had, or with none, cancels it.
pub fn Plan.set_delivery(edit self, day: Day, delivery: Delivery?) { @calendar[day - 1] = delivery }

pub type Refusal = van_full | no_free_day

// Adds one animal to the first van from `day` on that's empty or has the same species, and returns
// that van's day.
pub fn Plan.book(edit self, species: Species, day: Day) -> Day {
  claim if fails { identical(self, old self) }
  claim if succeeds {
    load_of(@delivery_on(result), species) == load_of((old self).delivery_on(result), species) + 1
  }

  // No booking is ever lost to a new one.
  claim every other: Day {
    every kind: Species {
      load_of(@delivery_on(other), kind) >= load_of((old self).delivery_on(other), kind)
    }
  }

  // It's the first van that suits, and nothing else changes.
  claim if succeeds {
    (old self).is_first_to_suit(species, day, result)
      and @gates == old @gates
      and @delivery_on(result)?.lane == some((old self).delivery_on(result)?.lane else :front)
      and every other: Day {
        other == result or @delivery_on(other) == (old self).delivery_on(other)
      }
  }

  // It's only refused if that van is full, or there isn't one.
  claim if fails {
    every first: Day {
      if @is_first_to_suit(species, day, first) {
        load_of(@delivery_on(first), species) == van_capacity
      }
    }
  }

  for free in day..=days_in_month {
    match @delivery_on(free) {
      none => @set_delivery(free, Delivery { species })
      some(van) if van.species == species => {
        count = Load.of(van.count + 1) else fail Refusal.van_full
        @set_delivery(free, Delivery { ..van, count })
      }
      some(_) => continue
    }

    return free
  }

  fail Refusal.no_free_day
}

spec fn Plan.is_first_to_suit(self, species: Species, from: Day, day: Day) -> Bool {
  from <= day and every other in from..=day {
    is_taken = @delivery_on(other) is some(van) and van.species != species
    is_taken == (other < day)
  }
}

// Moves a delivery to another day. If that day has one already, the two change places.
pub fn Plan.move_delivery(edit self, from: Day, to: Day) {
  claim @delivery_on(to) == old @delivery_on(from)
  claim is_permutation(@calendar, old @calendar)
  claim @delivery_on(from) == old @delivery_on(to) and @gates == old @gates
  claim every other: Day {
    other == from or other == to or @delivery_on(other) == (old self).delivery_on(other)
  }

  @calendar.swap(from - 1, to - 1)
}

pub fn Plan.gate_at(self, spot: Spot) -> Direction? {
  // The map draws this, so there's no gate that the animals obey and the player can't see.
  claim every way: Direction { (result == some(way)) == @gates.has(Gate { at: spot, way }) }

  @gates.first_where(gate => gate.at == spot)?.way
}

// Hangs a gate in place of whatever the spot had, or with none, takes it down.
pub fn Plan.set_gate(edit self, at: Spot, facing: Direction?) {
  claim every gate: Gate {
    @gates.has(gate) == if gate.at == at { facing == some(gate.way) } else { old @gates.has(gate) }
  }

  claim identical(@calendar, old @calendar)

  @gates.retain(gate => gate.at != at)
  if facing is some(way) { @gates.push(Gate { at, way }) }
}
