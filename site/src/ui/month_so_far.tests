import test_tabs { BrowserTab, css, open_tab }
import ../rules/order_book { privet }
import ../rules/samples { five_visits }
import ../steps { open_winning_plan, open_with }

with test_tabs

fn counts(tab: BrowserTab) -> List<Text> {
  tab.texts(css(".headcount td")).chunks(4).map(cells => cells.join(" "))
}

test "the headcount follows the day that's shown" {
  tab = open_winning_plan()
  tab.click("June 12")
  expect counts(tab)
    == ["Goats 2 2 0", "Bossy goats 0 0 0", "Geese 0 0 0", "Dogs 0 0 0", "Posties 0 0 0"]
  tab.click(css("#day-13"))
  expect counts(tab)[1] == "Bossy goats 1 1 0"
  tab.click("June 30")
  expect counts(tab)
    == ["Goats 2 0 2", "Bossy goats 1 0 1", "Geese 1 0 1", "Dogs 1 0 1", "Posties 0 0 0"]
}

test "animals that came in May count as delivered" {
  tab = open_tab("/")
  tab.click("Dunbarkin")
  expect counts(tab)[3] == "Dogs 2 2 0"
}

test "the diary tells only what has happened so far, newest first" {
  tab = open_tab("/")
  expect tab.texts(css(".diary li")) == ["Nothing yet. Looked at the brambles."]
  for label in ["June 2", "Book a postie", "June 9", "Book a dog", "June 8"] { tab.click(label) }
  expect tab.texts(css(".diary li")) == [
    "June 3 Dennis is awaiting a signature in the deckchair.",
    "June 2 Signed for 1 postie: Dennis.",
  ]

  tab.click("June 30")
  expect tab.texts(css(".diary span"))[..4] == [
    "Biscuit has run off down the lane after a new friend.",
    "Dennis has left a card to say that we were out.",
    "Biscuit has spotted Dennis the postie.",
    "Signed for 1 dog: Biscuit.",
  ]
}

test "the day that the diary sees an animal off is its last day of rent" {
  tab = open_winning_plan()
  tab.click("June 30")
  last_day = 13 + tab.count(css(".stripe.species-goose"))
  expect tab.texts(css(".diary li")).has("June {last_day} Attila has left, vowing revenge.")
}

test "the diary doesn't see a goat off while the headcount still has it" {
  tab = open_winning_plan()
  (tick, goats, has_left) = each(("81", "Goats 2 2 0", false), ("82", "Goats 2 0 2", true))
  tab.type("Time of the month", tick)
  expect counts(tab)[0] == goats
  expect tab.texts(css(".diary li")).has("June 14 Doris has left, still chewing.") == has_left
}

test "nobody has done anything by the first dawn" {
  tab = open_tab("/")
  tab.click("Nibbleton Hall")
  expect tab.texts(css(".diary span"))
    == ["Signed for 1 goose: Attila.", "Signed for 2 goats: Doris and Keith."]
}

test "the diary tells how each visit went, even one that goes just like the last" {
  var plan = copy five_visits
  plan.set_visit(12, plan.visit_on(11))
  tab = open_with(privet, plan)
  tab.click("June 30")
  expect tab.texts(css(".diary li")).reversed() == [
    "June 3 The fitter wasted a visit to (4, 3). A gate over the limit is more than his job’s worth.",
    "June 5 The fitter has taken down the gate at (2, 6), and asked what cowboy put it up.",
    "June 7 The fitter has hung a gate leading east at (4, 3).",
    "June 9 The fitter has turned things around at (4, 3), which now has a gate leading west.",
    "June 11 The fitter found (4, 3) already as asked, and wasted his visit on our biscuits.",
    "June 12 The fitter found (4, 3) already as asked, and wasted his visit on our biscuits.",
  ]
  expect counts(tab)
    == ["Goats 0 0 0", "Bossy goats 0 0 0", "Geese 0 0 0", "Dogs 0 0 0", "Posties 0 0 0"]
}
