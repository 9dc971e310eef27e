import ./order_book { vicarage }
import ./plan { Day, Delivery, Gate, Visit }

test "whatever is saved reads back, whole or an entry at a time" (
  id: Text,
  vans: List<(Day, Delivery)>,
  gates: List<Gate>,
  visits: List<(Day, Visit)>,
  won: Rosettes,
) {
  var game = SavedGame { open_job: id }
  game.set_plan(id, Plan.of(vans, gates: gates, visits: visits))
  game.award(id, won)
  expect read_saved_game(json.encode(game)) == game
  expect salvage(json.encode(game)) == game
}

test "a damaged entry is dropped, and those on either side of it are kept" {
  damage = each("null", `"goats"`, "1.5", "1e99", "[]", `{"calendar":[null],"gates":[]}`)
  good = json.encode(vicarage.solution)
  plans = `{"a":` + good + `,"b":` + damage + `,"c":` + good + "}"
  counts = `{"a":1,"b":` + damage + `,"c":3}`
  found = read_saved_game(`{"open_job":"c","plans":` + plans + `,"rosettes":` + counts + "}")

  var expected = SavedGame { open_job: "c" }
  for id in ["a", "c"] { expected.set_plan(id, vicarage.solution) }
  expected.award("a", 1)
  expected.award("c", 3)
  expect found == expected
}

test "a damaged field leaves the others" {
  damaged = each(`"open_job":7`, `"open_job":null`, `"plans":[1]`, `"plans":null`, `"unknown":1`)
  expect read_saved_game(`{"rosettes":{"hall":2},` + damaged + "}")?.rosettes_for("hall") == 2
}

test "a name that's saved twice, or an entry that strains the parser, costs no other" {
  odd = each(
    `"acacia":1,"acacia":3`,
    `"acacia":"\ud800"`,
    `"acacia":1e999`,
    `"acacia":` + "[".repeat(2000) + "]".repeat(2000),
  )
  saved = each(`{"rosettes":{"hall":2,` + odd + "}}", `{"rosettes":{"hall":2},` + odd + "}")
  expect read_saved_game(saved)?.rosettes_for("hall") == 2
}

test "text that isn't a JSON object has nothing to salvage" {
  expect read_saved_game(each("", "[]", "goats", `{"rosettes":{"hall":2}`)) is none
}

test "a saved visit has to be to a marked gap, lead one of its ways, and have the van to itself" {
  (day, visit, is_kept) = each(
    (2, `{"at":{"x":4,"y":3},"way":"west"}`, true),
    (30, `{"at":{"x":4,"y":3}}`, true),
    (2, `{"at":{"x":4,"y":3},"way":"north"}`, false),
    (2, `{"at":{"x":5,"y":3},"way":"west"}`, false),
    (30, `{"at":{"x":5,"y":3}}`, false),
    (1, `{"at":{"x":4,"y":3},"way":"west"}`, false),
    (2, "null,null", false),
  )
  visits = "null,".repeat(day - 1) + visit + ",null".repeat(30 - day)
  calendar = `{"species":"goat"}` + ",null".repeat(29)
  saved = `{"calendar":[` + calendar + `],"gates":[],"visits":[` + visits + "]}"
  found = read_saved_game(`{"rosettes":{"hall":2},"plans":{"vicarage":` + saved + "}}")
    else panic("it's a JSON object")
  kept = found.plan_for(vicarage)
  expect if is_kept {
    kept.van_count() == 1 and kept.visit_on(day) is not none
  } else {
    kept == Plan()
  }

  expect found.rosettes_for("hall") == 2
}
