// What the browser remembers: the open job, and each job's plan and best result.
import json { Json, RawJson }
import ./job { Job, Rosettes }
import ./plan { Plan }

// Jobs are named by their ids.
pub type Records {
  pub open_job: Text = "",
  plans: Map<Text, Plan> = Map(),
  rosettes: Map<Text, Int> = Map(),
}

pub Records is Json

pub fn Records.new() -> Records { Records {} }

pub fn read_records(text: Str) -> Records? { json.try_decode<Records>(text) else salvage(text) }

// Reads an entry at a time, so that a damaged entry takes no other with it.
fn salvage(text: Str) -> Records? {
  fields = try json.try_decode<Map<Text, RawJson>>(text)
  Records {
    open_job: readable<Text>(fields.get("open_job")) else "",
    plans: readable_entries<Plan>(fields.get("plans")),
    rosettes: readable_entries<Int>(fields.get("rosettes")),
  }
}

fn readable<T: Json + Owned>(saved: read RawJson?) -> T? { json.try_decode<T>((try saved).text()) }

fn readable_entries<T: Json + Owned>(saved: read RawJson?) -> Map<Text, T> {
  var kept = Map<Text, T>()
  entries = readable<Map<Text, RawJson>>(saved) else return kept
  for id, entry in entries {
    if readable<T>(entry) is some(value) { kept[id] = value }
  }

  kept
}

// A saved plan that the job doesn't allow was written by hand, or for an older map.
pub fn Records.plan_for(self, job: Job) -> Plan {
  claim job.allows(result)

  if @plans.get(job.id) is some(saved) and job.allows(saved) { saved } else { Plan() }
}

pub fn Records.set_plan(edit self, id: Str, plan: Plan) {
  claim every job: Job {
    if job.id != id {
      @plan_for(job) == (old self).plan_for(job)
    } else if job.allows(plan) {
      @plan_for(job) == plan
    }
  }

  claim identical(@rosettes, old @rosettes)

  @plans[id] = plan
}

// The most that the job has ever won. A count that can't have been won is worth nothing.
pub fn Records.rosettes_for(self, id: Str) -> Rosettes {
  saved = @rosettes.get(id) else return 0
  Rosettes.of(saved) else 0
}

pub fn Records.award(edit self, id: Str, won: Rosettes) {
  claim @rosettes_for(id) == max(won, old @rosettes_for(id))
  claim every other: Text {
    other == id or @rosettes_for(other) == (old self).rosettes_for(other)
  }

  claim identical(@plans, old @plans)

  if won > @rosettes_for(id) { @rosettes[id] = won }
}
