// What the gate fitter does on the day of a visit.
import ./clock { last_tick }
import ./plan { Gate, Plan, Visit, rehang, way_at }
import ./scene { Scene }

pub table Outcome | is_wasted: Bool {
  hung            | false
  turned          | false
  taken_down      | false
  already_so      | true
  over_limit      | true
  blocked         | true
}

// The gates as they hang for one turn, and how the day's visit has gone so far, if it has one.
pub data Fitting { gates: List<Gate>, outcome: Outcome? = none }

// Gives the fitter his chance, just before the turn that starts from this scene.
pub fn attend(earlier: Fitting, scene: Scene, plan: Plan, gate_limit: Size) -> Fitting {
  day = clock.day_of(scene.tick)
  visit = plan.visit_on(day) else return Fitting { gates: earlier.gates }

  // No turn starts from the month's last scene, so June 30 gives him no seventh chance.
  is_waiting = earlier.outcome == some(:blocked) and scene.tick < last_tick
  if scene.tick != clock.dawn_of(day) and not is_waiting { return earlier }

  outcome = decide(visit, earlier.gates, scene, gate_limit)
  var gates = earlier.gates
  if not outcome.is_wasted { rehang(edit gates, visit.at, visit.way) }
  Fitting { gates, outcome }
}

fn decide(visit: Visit, gates: [Gate], scene: Scene, gate_limit: Size) -> Outcome {
  found = way_at(gates, visit.at)
  if found == visit.way { return :already_so }
  if found is none and gates.size >= gate_limit { return :over_limit }
  if scene.animals.any(animal => animal.at == visit.at) { return :blocked }
  if found is none { :hung } else if visit.way is none { :taken_down } else { :turned }
}
