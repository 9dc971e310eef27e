import ./order_book { jobs }
import ./plan { Day, Delivery, Gate }

test "whatever is saved reads back, whole or an entry at a time" (
  id: Text,
  vans: List<(Day, Delivery)>,
  gates: List<Gate>,
  won: Rosettes,
) {
  var records = Records { open_job: id }
  records.set_plan(id, Plan.of(vans, gates: gates))
  records.award(id, won)
  expect read_records(json.encode(records)) == records
  expect salvage(json.encode(records)) == records
}

test "a damaged entry is dropped, and those on either side of it are kept" {
  damage = each("null", `"goats"`, "1.5", "1e99", "[]", `{"calendar":[null],"gates":[]}`)
  good = json.encode(jobs[1].solution)
  plans = `{"a":` + good + `,"b":` + damage + `,"c":` + good + "}"
  counts = `{"a":1,"b":` + damage + `,"c":3}`
  found = read_records(`{"open_job":"c","plans":` + plans + `,"rosettes":` + counts + "}")

  var expected = Records { open_job: "c" }
  for id in ["a", "c"] { expected.set_plan(id, jobs[1].solution) }
  expected.award("a", 1)
  expected.award("c", 3)
  expect found == expected
}

test "a damaged field leaves the others" {
  damaged = each(`"open_job":7`, `"open_job":null`, `"plans":[1]`, `"plans":null`, `"unknown":1`)
  expect read_records(`{"rosettes":{"hall":2},` + damaged + "}")?.rosettes_for("hall") == 2
}

test "a name that's saved twice, or an entry that strains the parser, costs no other" {
  odd = each(
    `"acacia":1,"acacia":3`,
    `"acacia":"\ud800"`,
    `"acacia":1e999`,
    `"acacia":` + "[".repeat(2000) + "]".repeat(2000),
  )
  saved = each(`{"rosettes":{"hall":2,` + odd + "}}", `{"rosettes":{"hall":2},` + odd + "}")
  expect read_records(saved)?.rosettes_for("hall") == 2
}

test "text that isn't a JSON object has nothing to salvage" {
  expect read_records(each("", "[]", "goats", `{"rosettes":{"hall":2}`)) is none
}
