import test_tabs { BrowserTab, css, open_tab }
import ../steps { day_label }

with test_tabs

test "booking again fills the van, until it's full" {
  tab = open_tab("/")
  tab.click("June 4")
  for _ in 0..4 { tab.click("Book a goose") }
  expect day_label(tab, 4) == "June 4: 3 geese by the front lane"
  expect tab.texts(css(".booking")) == ["×3"]
  expect tab.is_visible("The van only holds 3 geese. Try another day.")
}

test "another species takes the next free day, if there is one" {
  tab = open_tab("/")
  tab.click("June 29")
  for noun in ["goat", "goose", "dog"] { tab.click("Book a {noun}") }
  expect tab.count(css("#day-29 .booking.species-goat")) == 1
  expect tab.texts(css(".docket p")) == ["June 30: 1 goose"]
  expect tab.is_visible("The van is booked for the rest of the month. Try an earlier day.")
}

test "a delivery can be changed and canceled" {
  tab = open_tab("/")
  tab.click("Book a goat")
  tab.click("2 goats")
  tab.click("Back lane")
  expect day_label(tab, 1) == "June 1: 2 goats by the back lane"
  tab.click("Cancel delivery")
  expect tab.count(css(".booking")) == 0 and tab.count(css(".stripe")) == 0
}

test "choosing a later day shows what the goats have done by then" {
  tab = open_tab("/")
  tab.click("June 3")
  tab.click("Book a goat")
  expect tab.count(css(".stripe.species-goat")) == 28 and tab.count(css("#day-2 .stripe")) == 0
  expect tab.count(css(".crop-bramble")) == 16
  tab.click("June 30")
  expect tab.count(css(".crop-bramble")) == 0
}

test "a delivery can be dragged to an empty day, or change places with another" {
  tab = open_tab("/")
  tab.click("Book a goat")
  tab.click("Book a dog")
  tab.drag(css("#day-1"), css("#day-10"))
  expect tab.texts(css(".docket p")) == ["June 10: 1 goat"]
    and tab.count(css("#day-1 .booking")) == 0
  tab.drag(css("#day-2"), css("#day-10"))
  expect tab.texts(css(".docket p")) == ["June 10: 1 dog"]
  expect tab.count(css("#day-2 .booking.species-goat")) == 1
}

// Picks up June 1's booking, and carries it across June 2 to June 9.
fn carry_to_the_ninth(tab: BrowserTab) {
  tab.point_at(css("#day-1"), 20, 20)
  tab.pointer_down()
  for day in [2, 9] { tab.point_at(css("#day-{day}"), 20, 20) }
  expect tab.count(css(".in-hand")) == 1 and tab.count(css("#day-9.target")) == 1
}

test "Escape empties the hand at once, and letting go then changes nothing" {
  set_time_limit(120s)
  tab = open_tab("/")
  tab.click("Book a goat")
  carry_to_the_ninth(tab)
  tab.press("escape")
  expect tab.count(css(".in-hand")) == 0
  tab.point_at(css("#day-10"), 20, 20)
  tab.pointer_up()
  expect tab.count(css("#day-1 .booking.species-goat")) == 1 and tab.count(css(".booking")) == 1
}

test "undoing during a drag moves no other booking, and can be redone" {
  set_time_limit(120s)
  tab = open_tab("/")
  for label in ["June 9", "Book a dog", "June 1", "Book a goat"] { tab.click(label) }
  carry_to_the_ninth(tab)
  tab.press("ctrl+z")
  tab.pointer_up()
  expect tab.count(css("#day-9 .booking.species-dog")) == 1 and tab.count(css(".booking")) == 1
  tab.click("Redo")
  expect tab.count(css("#day-1 .booking.species-goat")) == 1 and tab.count(css(".booking")) == 2
}

test "a drag that's called off, or ends outside the calendar, changes nothing" {
  tab = open_tab("/")
  tab.click("Book a goat")
  carry_to_the_ninth(tab)
  if each(true, false) { tab.press("escape") } else { tab.point_at(css("h1"), 20, 20) }
  tab.pointer_up()
  expect tab.count(css(".in-hand")) == 0 and tab.count(css("#day-1 .booking")) == 1
}

test "a delivery can be nudged by a day, but not out of the month" {
  tab = open_tab("/")
  tab.click("Book a goat")
  expect tab.is_disabled("A day earlier")
  for label in ["A day later", "A day later", "A day earlier"] { tab.click(label) }
  expect tab.texts(css(".docket p")) == ["June 2: 1 goat"]
}
