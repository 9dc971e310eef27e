import ./rules/order_book { jobs }
import ./rules/plan { Delivery, Lane, Load, Plan }

fn advice_on(order: Job, booked: Plan) -> Text {
  played = Month(order.garden, booked)
  advise(order, played, Bill(played, booked)).text
}

fn on_singles(vans: [(Day, Species)]) -> Text {
  advice_on(jobs[0], Plan.of(vans.map(((day, species)) => (day, Delivery { species }))))
}

expect on_singles([(1, :dog)]).starts_with("Only goats")
expect on_singles([(30, :goat)]).starts_with("That leaves 16 brambles. Book more goats")
expect on_singles([(1, :goat), (2, :bossy_goat)]).ends_with("chased off too soon.")

test "a guest who comes on the last day can't be removed" {
  var late = copy jobs[0].solution
  late.set_delivery(30, Delivery { species: :postie })
  expect advice_on(jobs[0], late)
    == "There’s no time left to remove Dennis the postie. Start sooner."
}

test "a cleared garden may still be over budget" {
  // This plan's bill is £154.
  expect advice_on(Job { ..jobs[1], budget: 150 }, jobs[1].solution).contains("£4 over budget")
}

test "a cleared garden may still be damaged" {
  // The bossy goat is left alone for days, with the rose bed open.
  var slow = copy jobs[1].solution
  slow.set_gate(slow.gates[0].at, none)
  slow.move_booking(14, 25)
  slow.move_booking(15, 27)
  expect advice_on(jobs[1], slow).starts_with("Somebody got into the beds")
}

test "damage that's done with a day's last bite is dated that day" {
  var open = copy jobs[1].solution
  open.set_gate(open.gates[1].at, none)
  open.move_booking(15, 16)
  open.move_booking(14, 15)
  expect advice_on(jobs[1], open).starts_with("Somebody got into the beds on June 12.")
}

test "goats are to be moved on at the first dawn that has no brambles" (
  first: Day,
  count: Load,
  lane: Lane,
) {
  booked = Plan.of([(first, Delivery { species: :goat, count, lane })])
  played = Month(jobs[0].garden, booked)
  dawns = played.scenes.filter(scene => scene.tick % 6 == 0)[..30]
  memo = advise(jobs[0], played, Bill(played, booked))
  match dawns.find_where(scene => scene.standing(:bramble) == 0) {
    some(days_gone) => { expect memo.is_day_to_book and memo.day == days_gone + 1 }
    none => { expect not memo.is_day_to_book }
  }
}
