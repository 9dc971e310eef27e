import ./rules/order_book { jobs }
import ./rules/plan { Day, Delivery }

test "the diary is in order, and sees every animal off once" {
  order = jobs[each(0..6)]
  played = Month(order.garden, order.solution)
  told = entries(played, order.garden.ground)
  expect told == told.sorted_by(entry => entry.tick)

  farewells = told.count(entry => entry.text.contains(farewell(entry.species)))
  expect farewells == played.last_scene().animals.size
  expect told.count(entry => entry.text == "That was the last bramble.") == 1
}

test "at every moment, the diary agrees with the garden" (number: u8, vans: [(Day, Delivery); 2]) {
  set_time_limit(120s)
  order = jobs[Int(number) % jobs.size]
  var booked = copy order.solution
  for (day, van) in vans { booked.set_delivery(day, van) }
  played = Month(order.garden, booked)
  told = entries(played, order.garden.ground)
  farewells = told.filter(entry => entry.text.contains(farewell(entry.species)))
  last_brambles = told.filter(entry => entry.text == "That was the last bramble.")
  raids = told.filter(entry => entry.text.contains("has found the"))

  // Each animal is seen off on its last day of rent.
  last_days =
    played.last_scene().animals.filter_map(animal => animal.left).map(left => left / 6 + 1)
  expect farewells.map(entry => Int(entry.day)) == last_days.sorted()
  for tick, scene in played.scenes {
    expect farewells.count(entry => entry.tick <= tick)
      == scene.animals.count(animal => not animal.is_present())
    expect last_brambles.any(entry => entry.tick <= tick) == (scene.standing(:bramble) == 0)
    expect raids.any(entry => entry.tick <= tick)
      == scene.plants.any(plant => plant.crop != :bramble and plant.is_bitten())
  }
}
