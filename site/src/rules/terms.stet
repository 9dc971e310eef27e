// What the fitter has to do. Only claims use this file. It goes by whole days, and calls nothing in
// fitter.stet, which works a turn at a time.
import ./clock { Tick, dawn_of, day_of, ticks_per_day }
import ./fitter { Fitting, Outcome }
import ./grid { Spot }
import ./plan { Day, Gate, Plan, Visit }
import ./scene { Scene }

// A month's bookings, and what has come of them so far.
pub spec data Ledger { plan: Plan, gate_limit: Int, scenes: List<Scene>, fittings: List<Fitting> }

// The gates are as the day found them, until a visit that isn't wasted leaves its gap as asked.
pub spec fn Ledger.is_right_at(self, tick: Tick) -> Bool {
  (found, now) = (@gates_before(dawn_of(day_of(tick))), @fittings[tick])
  visit = @plan.visit_on(day_of(tick)) else return now.outcome is none and now.gates == found
  outcome = due(visit, found, @gate_limit, @has_been_clear(visit.at, tick))
  now.outcome == some(outcome)
    and if outcome is :hung | :turned | :taken_down {
      is_done(visit, found, now.gates)
    } else {
      now.gates == found
    }
}

// A gate only changes by that day's visit, as booked, and never with an animal in its gap.
pub spec fn Ledger.is_harmless_at(self, tick: Tick) -> Bool {
  (before, now) = (@gates_before(tick), @fittings[tick].gates)
  now == before
    or (@plan.visit_on(day_of(tick)) is some(visit)
      and is_done(visit, before, now)
      and is_clear(@scenes[tick], visit.at))
}

pub spec fn Ledger.gates_before(self, tick: Tick) -> List<Gate> {
  if tick == 0 { @plan.gates } else { @fittings[tick - 1].gates }
}

// One of the day's turns so far has started with no animal in the gap.
pub spec fn Ledger.has_been_clear(self, gap: Spot, tick: Tick) -> Bool {
  dawn = dawn_of(day_of(tick))
  any turn in dawn..dawn + ticks_per_day { turn <= tick and is_clear(@scenes[turn], gap) }
}

pub spec fn is_clear(scene: Scene, gap: Spot) -> Bool {
  every animal in scene.animals { animal.at != gap }
}

pub spec fn due(visit: Visit, found: [Gate], gate_limit: Int, has_been_clear: Bool) -> Outcome {
  has_gate = any gate in found { gate.at == visit.at }
  is_as_asked = if visit.way is some(way) {
    found.has(Gate { at: visit.at, way })
  } else {
    not has_gate
  }

  if is_as_asked { return :already_so }
  if not has_gate and found.size + 1 > gate_limit { return :over_limit }
  if not has_been_clear { return :blocked }
  if visit.way is none { :taken_down } else if has_gate { :turned } else { :hung }
}

// The visit's gap is as it asks, and every other is as it was.
pub spec fn is_done(visit: Visit, before: [Gate], after: [Gate]) -> Bool {
  every gate: Gate {
    after.has(gate)
      == if gate.at == visit.at { visit.way == some(gate.way) } else { before.has(gate) }
  }
}
