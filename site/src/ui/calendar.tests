import test_tabs { css, open_tab }
import ../steps { day_label }

with test_tabs

test "booking again fills the van, until it's full" {
  tab = open_tab("/")
  tab.click("June 4")
  for _ in 0..4 { tab.click("Book a goose") }
  expect day_label(tab, 4) == "June 4: 3 geese by the front lane"
  expect tab.texts(css(".booking")) == ["×3"]
  expect tab.is_visible("The van only holds 3 geese. Try another day.")
}

test "another species takes the next free day, if there is one" {
  tab = open_tab("/")
  tab.click("June 29")
  for noun in ["goat", "goose", "dog"] { tab.click("Book a {noun}") }
  expect tab.count(css("#day-29 .booking.species-goat")) == 1
  expect tab.texts(css(".docket p")) == ["June 30: 1 goose"]
  expect tab.is_visible("The van is booked for the rest of the month. Try an earlier day.")
}

test "a delivery can be changed and canceled" {
  tab = open_tab("/")
  tab.click("Book a goat")
  tab.click("2 goats")
  tab.click("Back lane")
  expect day_label(tab, 1) == "June 1: 2 goats by the back lane"
  tab.click("Cancel delivery")
  expect tab.count(css(".booking")) == 0 and tab.count(css(".stripe")) == 0
}

test "choosing a later day shows what the goats have done by then" {
  tab = open_tab("/")
  tab.click("June 3")
  tab.click("Book a goat")
  expect tab.count(css(".stripe.species-goat")) == 28 and tab.count(css("#day-2 .stripe")) == 0
  expect tab.count(css(".crop-bramble")) == 16
  tab.click("June 30")
  expect tab.count(css(".crop-bramble")) == 0
}

test "a delivery can be nudged by a day, but not out of the month" {
  tab = open_tab("/")
  tab.click("Book a goat")
  expect tab.is_disabled("A day earlier")
  for label in ["A day later", "A day later", "A day earlier"] { tab.click(label) }
  expect tab.texts(css(".docket p")) == ["June 2: 1 goat"]
}
