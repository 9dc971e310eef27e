// A client's garden, what the player may use on it, and how the month is judged.
import ./bill { Bill }
import ./dues { amount_due, bitten, sum_of_lines }
import ./garden { Garden }
import ./grid { Direction, Spot }
import ./month { Month }
import ./plan { Day, Gate, Plan, Visit }

// Plans are saved under `id`. `solution` is one plan that earns all three rosettes.
pub data Job {
  key id: Text,
  title: Text,
  brief: Text,
  client: Text,
  hint: Text,
  garden: Garden,
  budget: Int,
  solution: Plan,
}

// The two ways that a gate can point in this gap.
pub fn Job.ways_through(self, gap: Spot) -> (Direction, Direction) {
  is_in_row = gap.neighbor(:west) is some(beside) and @garden.ground.at(beside).is_solid
  if is_in_row { (:south, :north) } else { (:east, :west) }
}

// What a press on a gap leaves there: a gate, then the same gate turned around, then none.
pub fn Job.next_gate(self, plan: Plan, gap: Spot) -> Direction? {
  (first, second) = @ways_through(gap)
  way = plan.gate_at(gap) else return first
  if way == first { second } else { none }
}

// What a new visit asks for until it's changed. It's one that the gates of its day leave room for.
pub fn Job.likely_visit(self, gates: [Gate]) -> Visit {
  if gates.first() is some(gate) { return Visit { at: gate.at, way: none } }
  at = @garden.ground.spots_of(:gap).first() else panic("a garden that allows gates has a gap")
  Visit { at, way: @ways_through(at).0 }
}

// The same visit at another gap, which may lead in other directions.
pub fn Job.redirect(self, visit: Visit, gap: Spot) -> Visit {
  way = visit.way else return Visit { at: gap, way: none }
  (first, second) = @ways_through(gap)
  Visit { at: gap, way: if way == @ways_through(visit.at).0 { first } else { second } }
}

// A visit that will be wasted is still allowed.
pub fn Job.allows(self, plan: Plan) -> Bool {
  spec gates_fit = every gate in plan.gates {
    (first, second) = @ways_through(gate.at)
    @garden.ground.at(gate.at) == :gap and (gate.way == first or gate.way == second)
  }

  spec visits_fit = every day: Day {
    if plan.visit_on(day) is some(visit) {
      (first, second) = @ways_through(visit.at)
      @garden.ground.at(visit.at) == :gap
        and (visit.way is none or visit.way == some(first) or visit.way == some(second))
    }
  }

  claim result == (plan.gates.size <= @garden.gate_limit and gates_fit and visits_fit)

  plan.gates.size <= @garden.gate_limit
    and plan.gates.all(gate => @can_leave(gate.at, gate.way))
    and plan.booked_visits().all(visit => @can_leave(visit.at, visit.way))
}

// Whether this is a marked gap, which can be left with a gate that leads this way, or with none.
fn Job.can_leave(self, gap: Spot, facing: Direction?) -> Bool {
  (first, second) = @ways_through(gap)
  @garden.ground.at(gap) == :gap and (facing is none or facing == first or facing == second)
}

// The three rosettes. The other two are only given for a garden that's been cleared.
pub data Verdict { is_cleared: Bool, is_unharmed: Bool, is_in_budget: Bool }

pub fn Job.verdict(self, month: Month, bill: Bill) -> Verdict {
  // Nothing is won while an animal or a bramble is left.
  claim (result.rosettes() > 0)
    == (every animal in month.last_scene().animals { not animal.at.is_inside_fence() }
      and every plant in month.last_scene().plants {
        plant.crop != :bramble or plant.bites_left == 0
      })

  // The first rosette is for just that, and the others also go by the bill.
  claim result.is_cleared == (result.rosettes() > 0)
  claim result.is_unharmed == (result.is_cleared and not bill.has_damage())
  claim result.is_in_budget == (result.is_cleared and sum_of_lines(bill) <= @budget)

  end = month.last_scene()
  is_cleared = end.standing(:bramble) == 0 and not end.animals.any(animal => animal.is_present())
  Verdict {
    is_cleared,
    is_unharmed: is_cleared and not bill.has_damage(),
    is_in_budget: is_cleared and bill.total() <= @budget,
  }
}

pub type Rosettes = Int where 0 <= it <= 3

pub fn Verdict.rosettes(self) -> Rosettes {
  Int(@is_cleared) + Int(@is_unharmed) + Int(@is_in_budget)
}

// With the month's own bill, the rosettes go by what happened in the garden.
pub proof fn rosettes_are_earned(job: Job, month: Month, plan: Plan) {
  claim if Bill(month, plan) returns bill and job.verdict(month, bill) returns verdict {
    is_whole = bitten(month, :rose) == 0 and bitten(month, :lettuce) == 0
    is_cheap = amount_due(month, plan) <= job.budget
    verdict.is_unharmed == (verdict.is_cleared and is_whole)
      and verdict.is_in_budget == (verdict.is_cleared and is_cheap)
      and verdict.rosettes()
        == if verdict.is_cleared { 1 + Int(is_whole) + Int(is_cheap) } else { 0 }
  }
}
