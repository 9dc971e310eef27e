import test_tabs { css, open_tab }
import ./rules/grid { Spot }
import ./rules/plan { Gate }

with test_tabs

test "each garden keeps its own plan, even through a reload" {
  tab = open_tab("/")
  tab.click("Book a goat")
  tab.click("June 9")
  tab.click("Dunbarkin")
  expect tab.texts(css(".brief dd")) == ["17", "2", "0/2", "£230"]
  expect tab.count(css(".booking")) == 0 and tab.is_disabled("Undo")
  tab.click("Book a postie")
  tab.reload()
  expect tab.texts(css(".docket p")) == ["June 1: 1 postie"]
  tab.click("Acacia Avenue")
  expect tab.texts(css(".docket p")) == ["June 1: 1 goat"]
}

test "clearing the plan can be undone and redone" {
  tab = open_tab("/")
  tab.click("Book a goat")
  tab.click("Book a dog")
  tab.click("Clear the plan")
  expect tab.count(css(".booking")) == 0 and tab.is_disabled("Clear the plan")
  tab.click("Undo")
  expect tab.count(css(".booking")) == 2
  tab.click("Redo")
  expect tab.count(css(".booking")) == 0
}

test "a choice that changes nothing isn't a step to undo" {
  tab = open_tab("/")
  tab.click("Book a goat")
  tab.click("Front lane")
  tab.click("Undo")
  expect tab.count(css(".booking")) == 0
}

test "two tabs share a plan, and neither can undo the other's work" {
  (first, second) = (open_tab("/"), open_tab("/"))
  first.click("Book a goat")
  second.click("Book a dog")
  expect first.count(css(".booking")) == 2 and first.is_disabled("Undo")
}

test "the game can be played when nothing can be saved" {
  tab = open_tab("/")
  tab.set_storage_full(true)
  tab.click("The Vicarage")
  tab.click("Book a goat")
  tab.click("Book a dog")
  expect tab.count(css(".booking")) == 2 and tab.count(css(".crop-rose")) == 4
}

test "a saved plan that's damaged or not allowed is set aside" {
  gate = Gate { at: Spot { x: 5, y: 5 }, way: :east }
  cheat = json.encode(Plan.of([(1, Delivery { species: :goat })], gates: [gate]))
  saved = each(cheat, `{"calendar":[null],"gates":[]}`, "goats")
  tab = open_tab("/")
  tab.store(:local, "goats", `{"plans":{"acacia":` + saved + "}}")
  tab.reload()
  expect tab.count(css(".booking")) == 0
  tab.click("Book a goat")
  expect tab.texts(css(".docket p")) == ["June 1: 1 goat"]
}
