import ./rules/order_book { allotment, jobs, vicarage }
import ./rules/plan { Day, Delivery }
import ./rules/samples { blocked_visit, delayed_visit }

fn is_farewell(entry: Entry) -> Bool {
  entry.species is some(species) and entry.text.contains(farewell(species))
}

test "the diary is in order, and sees every animal off once" {
  job = jobs[each(0..jobs.size)]
  month = Month(job.garden, job.solution)
  told = entries(month, job.solution, job.garden.ground)
  expect told == told.sorted_by(entry => entry.tick)

  farewells = told.count(is_farewell)
  expect farewells == month.last_scene().animals.size
  expect told.count(entry => entry.text == "That was the last bramble.") == 1
}

test "at every moment, the diary agrees with the garden" (number: u8, vans: [(Day, Delivery); 2]) {
  set_time_limit(120s)
  job = jobs[Int(number) % jobs.size]
  var plan = copy job.solution
  for (day, van) in vans { plan.set_delivery(day, van) }
  month = Month(job.garden, plan)
  told = entries(month, plan, job.garden.ground)
  farewells = told.filter(is_farewell)
  last_brambles = told.filter(entry => entry.text == "That was the last bramble.")
  raids = told.filter(entry => entry.text.contains("has found the"))

  // Each animal is seen off on its last day of rent.
  last_days = month.last_scene().animals.filter_map(animal => animal.left).map(left => left / 6 + 1)
  expect farewells.map(entry => Int(entry.day)) == last_days.sorted()
  for tick, scene in month.scenes {
    expect farewells.count(entry => entry.tick <= tick)
      == scene.animals.count(animal => not animal.is_present())
    expect last_brambles.any(entry => entry.tick <= tick) == (scene.standing(:bramble) == 0)
    expect raids.any(entry => entry.tick <= tick)
      == scene.plants.any(plant => plant.crop != :bramble and plant.is_bitten())
  }
}

test "a visit that's held up is told once it's over" {
  (job, plan, tick, day, text) = each(
    (allotment, delayed_visit, 50, 9, "The fitter has hung a gate leading south at (10, 5)."),
    (
      vicarage,
      blocked_visit,
      83,
      14,
      "The fitter wasted a visit to (10, 3), which had an animal in it all day.",
    ),
  )
  told = entries(Month(job.garden, plan), plan, job.garden.ground)
  expect told.filter(entry => entry.species is none) == [Entry { tick, day, species: none, text }]
}
