import ./rules/order_book { allotment, jobs, vicarage }
import ./rules/plan { Day, Delivery }
import ./rules/samples { blocked_visit, delayed_visit }

fn is_farewell(entry: Entry) -> Bool {
  entry.species is some(species) and entry.text.contains(farewell(species))
}

test "the diary is in order, and sees every animal off once" {
  order = jobs[each(0..jobs.size)]
  played = Month(order.garden, order.solution)
  told = entries(played, order.solution, order.garden.ground)
  expect told == told.sorted_by(entry => entry.tick)

  farewells = told.count(is_farewell)
  expect farewells == played.last_scene().animals.size
  expect told.count(entry => entry.text == "That was the last bramble.") == 1
}

test "at every moment, the diary agrees with the garden" (number: u8, vans: [(Day, Delivery); 2]) {
  set_time_limit(120s)
  order = jobs[Int(number) % jobs.size]
  var booked = copy order.solution
  for (day, van) in vans { booked.set_delivery(day, van) }
  played = Month(order.garden, booked)
  told = entries(played, booked, order.garden.ground)
  farewells = told.filter(is_farewell)
  last_brambles = told.filter(entry => entry.text == "That was the last bramble.")
  raids = told.filter(entry => entry.text.contains("has found the"))

  // Each animal is seen off on its last day of rent.
  last_days =
    played.last_scene().animals.filter_map(animal => animal.left).map(left => left / 6 + 1)
  expect farewells.map(entry => Int(entry.day)) == last_days.sorted()
  for tick, scene in played.scenes {
    expect farewells.count(entry => entry.tick <= tick)
      == scene.animals.count(animal => not animal.is_present())
    expect last_brambles.any(entry => entry.tick <= tick) == (scene.standing(:bramble) == 0)
    expect raids.any(entry => entry.tick <= tick)
      == scene.plants.any(plant => plant.crop != :bramble and plant.is_bitten())
  }
}

test "a visit that's held up is told once it's over" {
  (order, booked, tick, day, text) = each(
    (allotment, delayed_visit, 50, 9, "The fitter has hung a gate leading south at (10, 5)."),
    (
      vicarage,
      blocked_visit,
      83,
      14,
      "The fitter wasted a visit to (10, 3), which had an animal in it all day.",
    ),
  )
  told = entries(Month(order.garden, booked), booked, order.garden.ground)
  expect told.filter(entry => entry.species is none) == [Entry { tick, day, species: none, text }]
}
