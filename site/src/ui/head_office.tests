import test_tabs { BrowserTab, css, open_tab }
import ../rules/order_book { acacia, barracks, tea_rooms, thrift }
import ../rules/plan { Plan }
import ../rules/shorthand { gate, van, visit }
import ../steps { open_with, total_on }

with test_tabs

test "doing just as head office says wins the first garden" {
  tab = open_tab("/")
  expect tab.has_text(css(".advice"), "Only goats eat brambles.")
  for _ in 0..2 { tab.click("Book a goat") }
  expect tab.has_text(css(".advice"), "Let’s see how that plays out.")
  for cure in ["bossy goat", "goose", "dog"] {
    tab.click("June 30")
    expect tab.has_text(css(".advice"), "A {cure} would see to that.")
    tab.click(css(".advice + button"))
    tab.click("Book a {cure}")
  }

  tab.click("June 30")
  expect tab.has_text(css(".advice"), "Send the bill.")
}

test "a hint only replaces the plan if it's asked to, and that can be undone" {
  tab = open_tab("/")
  for label in ["Book a dog", "Hint"] { tab.click(label) }
  expect tab.is_focused("I’ll try that")
  tab.click("I’ll try that")
  expect tab.count(css(".booking")) == 1
  for label in ["Hint", "Replace my plan with a winner"] { tab.click(label) }
  expect tab.count(css(".booking")) == 4
  tab.click("Undo")
  expect tab.texts(css(".docket p")) == ["June 1: 1 dog"]
}

fn last_advice(tab: BrowserTab) -> Text {
  tab.click(css("#day-30"))
  tab.texts(css(".advice")).join("").replace("Head office: ", "")
}

// Whether the advice waits for June 30, and then has no button to go to another day.
fn is_only_for_the_last_day(tab: BrowserTab) -> Bool {
  tab.click(css("#day-29"))
  is_held_back = tab.has_text(css(".advice"), "Let’s see how that plays out.")
  tab.click(css("#day-30"))
  is_held_back and tab.texts(css("aside button")) == ["Hint"]
}

test "the gate is blamed for a penned guest, with or without a goose" {
  penned = "A gate has Margaret the bossy goat shut in. Change it, or book the fitter."
  plan = Plan.of([van(1, 2, :goat), van(14, 1, :bossy_goat)], gates: [gate(4, 3, :west)])
  tab = open_with(barracks, plan)
  expect last_advice(tab) == penned and is_only_for_the_last_day(tab) and total_on(tab) == "£379"
  for label in ["June 15", "Book a goose", "Book a dog"] { tab.click(label) }
  expect last_advice(tab) == penned and is_only_for_the_last_day(tab) and total_on(tab) == "£444"
}

test "the gate is blamed for brambles that it shuts away, whether the goat stays or goes" {
  shut_out = "That leaves 3 brambles. A gate shuts the goats out."
  tab = open_with(thrift, Plan.of([van(1, 1, :dog), van(2, 1, :goat)], gates: [gate(4, 3, :east)]))
  expect last_advice(tab) == shut_out and is_only_for_the_last_day(tab)
  for label in ["June 26", "Book a bossy goat", "Book a goose", "June 29", "Book a dog"] {
    tab.click(label)
  }

  expect last_advice(tab) == shut_out and total_on(tab) == "£193"
}

test "the Tea Rooms' gate is blamed for the brambles among the lettuces" {
  plan =
    Plan.of([van(1, 1, :goat), van(20, 1, :bossy_goat, lane: :back)], gates: [gate(7, 4, :south)])
  expect last_advice(open_with(tea_rooms, plan))
    == "That leaves 4 brambles. A gate shuts the goats out."
}

test "a gate isn't blamed for brambles if the fitter takes it down, even after the goat has gone" {
  plan = Plan.of(
    [van(1, 1, :dog), van(2, 1, :goat), van(6, 1, :bossy_goat)],
    gates: [gate(4, 3, :east)],
    visits: [visit(20, 4, 3, none)],
  )
  tab = open_with(thrift, plan)
  expect last_advice(tab) == "That leaves 3 brambles. The goats were chased off too soon."
  expect tab.count(css("#day-15 .stripe.species-goat")) == 1
  expect tab.count(css("#day-16 .stripe.species-goat")) == 0
}

test "a gate isn't blamed for a guest once the fitter has turned it" {
  plan = Plan.of([van(1, 2, :goat)], gates: [gate(4, 3, :west)], visits: [visit(14, 4, 3, :east)])
  expect last_advice(open_with(barracks, plan))
    == "Margaret the bossy goat has no plans to leave. A goose would see to that."
}

test "a bossy goat that comes on June 30 is too late to shift the goats" {
  tab = open_with(acacia, Plan.of([van(1, 2, :goat), van(30, 1, :bossy_goat)]))
  expect is_only_for_the_last_day(tab)
  expect last_advice(tab)
    == "The bossy goat didn’t shift Doris the goat. Try another day or the other lane."
  tab.click("Skip to the bill")
  expect tab.texts(css(".total b")) == ["£144"]
  expect tab.texts(css(".lingering li")) == [
    "Doris the goat, running away",
    "Keith the goat, running away",
    "Margaret the bossy goat, chasing Keith",
  ]
}

test "a goat that comes on June 25 leaves two problems" {
  tab = open_with(acacia, Plan.of([van(25, 1, :goat)]))
  expect last_advice(tab)
    == "That leaves 11 brambles. Book more goats or book them sooner, and see that no gate shuts them out."
  tab.click("Skip to the bill")
  expect tab.texts(css(".reckoning h2")) == ["You now have two problems."]
  expect tab.texts(css(".total b")) == ["£22"]
}
