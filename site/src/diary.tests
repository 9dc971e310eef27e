import ./rules/order_book { jobs }

test "the diary is in order, and sees every animal off once" {
  order = jobs[each(0..6)]
  played = Month(order.garden, order.solution)
  told = entries(played, order.garden.ground)
  expect told == told.sorted_by(entry => entry.tick)

  farewells = told.count(entry => entry.text.contains(farewell(entry.species)))
  expect farewells == played.last_scene().animals.size
  expect told.count(entry => entry.text == "That was the last bramble.") == 1
}
