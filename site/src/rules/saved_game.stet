// What the browser remembers: the open job, and each job's plan and best result.
import json { Json }
import ./job { Job, Rosettes }
import ./plan { Plan }

// Jobs are named by their ids.
pub type SavedGame {
  pub open_job: Text = "",
  plans: Map<Text, Plan> = Map(),
  rosettes: Map<Text, Int> = Map(),
}

pub SavedGame is Json

pub fn SavedGame.new() -> SavedGame { SavedGame {} }

pub fn read_saved_game(text: Str) -> SavedGame? {
  json.try_decode<SavedGame>(text) else salvage(text)
}

// Reads an entry at a time, so that a damaged entry takes no other with it.
fn salvage(text: Str) -> SavedGame? {
  tolerant = json.Options { allow_duplicates: true, keep_deeper_raw: true }
  saved = json.parse_with(text, tolerant) catch _ { return none }
  if saved.root().as_object() is none { return none }
  SavedGame {
    open_job: saved.at("open_job").as_text() else "",
    plans: readable_entries<Plan>(saved.at("plans")),
    rosettes: readable_entries<Int>(saved.at("rosettes")),
  }
}

fn readable_entries<T: Json + Owned>(saved: json.Node) -> Map<Text, T> {
  var kept = Map<Text, T>()
  entries = saved.as_object() else return kept
  for entry in entries {
    kept[entry.name] = entry.value.decode<T>() catch _ { continue }
  }

  kept
}

// A saved plan that the job doesn't allow was written by hand, or for an older map.
pub fn SavedGame.plan_for(self, job: Job) -> Plan {
  claim job.allows(result)

  if @plans.get(job.id) is some(saved) and job.allows(saved) { saved } else { Plan() }
}

pub fn SavedGame.set_plan(edit self, id: Str, plan: Plan) {
  claim every job: Job {
    if job.id != id {
      @plan_for(job) == (old self).plan_for(job)
    } else if job.allows(plan) {
      @plan_for(job) == plan
    }
  }

  claim identical(@rosettes, old @rosettes)

  @plans[id] = plan
}

// The most that the job has ever won. A count that can't have been won is worth nothing.
pub fn SavedGame.rosettes_for(self, id: Str) -> Rosettes {
  saved = @rosettes.get(id) else return 0
  Rosettes.of(saved) else 0
}

pub fn SavedGame.award(edit self, id: Str, won: Rosettes) {
  claim @rosettes_for(id) == max(won, old @rosettes_for(id))
  claim every other: Text {
    other == id or @rosettes_for(other) == (old self).rosettes_for(other)
  }

  claim identical(@plans, old @plans)

  if won > @rosettes_for(id) { @rosettes[id] = won }
}
