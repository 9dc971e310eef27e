import test_tabs { css, open_tab }
import ../rules/order_book { allotment, privet }
import ../rules/samples { delayed_visit, five_visits }
import ../steps { gap_label, open_with }

with test_tabs

test "a press hangs a gate, the next turns it around, and the third takes it down" {
  tab = open_tab("/")
  tab.click("The Vicarage")
  gap = css("#gap-4-3")
  tab.click(gap)
  expect gap_label(tab, 4, 3) == "Gap at column 4, row 3: gate leading east"
  expect tab.attribute(css(".gate"), "transform") == "rotate(0)"
  expect tab.texts(css(".gates-hung")) == ["1/2"]
  tab.click(gap)
  expect tab.attribute(css(".gate"), "transform") == "rotate(180)"
  tab.click(gap)
  expect tab.count(css(".gate")) == 0 and tab.texts(css(".gates-hung")) == ["0/2"]
}

test "with no gates to spare, one can be turned but not added" {
  tab = open_tab("/")
  tab.click("Privet Lodge")
  tab.click(css("#gap-2-6"))
  expect tab.attribute(css(".gate"), "transform") == "rotate(90)"
  tab.click(css("#gap-4-3"))
  expect tab.is_visible("This job allows 1 gate. Take one down first.")
  tab.click(css("#gap-2-6"))
  expect tab.attribute(css(".gate"), "transform") == "rotate(270)"
}

test "a gate that leads out of the lettuce bed keeps the goats off it" {
  tab = open_tab("/")
  tab.click("The Vicarage")
  tab.click("Book a goat")
  tab.click("June 30")
  expect tab.count(css(".crop-lettuce")) == 0
  for _ in 0..2 { tab.click(css("#gap-10-3")) }
  expect tab.count(css(".crop-lettuce")) == 4
}

test "the map and the count show the gates of the day, going forward or back" {
  tab = open_with(privet, five_visits)
  for (day, first, second, turn) in [
    (4, "gate leading south", "no gate", some("rotate(90)")),
    (10, "no gate", "gate leading west", some("rotate(180)")),
    (6, "no gate", "no gate", none),
    (4, "gate leading south", "no gate", some("rotate(90)")),
  ] {
    tab.click("June {day}")
    expect gap_label(tab, 2, 6)?.starts_with("Gap at column 2, row 6: {first}") == true
    expect gap_label(tab, 4, 3)?.starts_with("Gap at column 4, row 3: {second}") == true
    up = Int(turn is not none)
    expect tab.count(css(".gate")) == up and tab.texts(css(".gates-hung")) == ["{up}/1"]
    if turn is some(drawn) { expect tab.attribute(css(".gate"), "transform") == drawn }
  }
}

test "a gate that's held up appears with the turn that it's hung for" {
  tab = open_with(allotment, delayed_visit)
  for (tick, up) in [(49, 0), (50, 1), (48, 0)] {
    tab.type("Time of the month", "{tick}")
    expect tab.count(css(".gate")) == up and tab.texts(css(".gates-hung")) == ["{up}/2"]
  }
}

test "a press after a visit changes the starting gate, and says so" {
  tab = open_with(privet, five_visits)
  tab.click("June 6")
  expect tab.texts(css(".starting")) == ["start: south"]
  tab.click(css("#gap-4-3"))
  expect tab.is_visible("This job allows 1 gate. Take one of the starting gates down first.")
  expect tab.attribute(css("#gap-2-6"), "data-tip") == "Turn the starting gate around"
  tab.click(css("#gap-2-6"))
  expect tab.texts(css(".starting")) == ["start: north"] and tab.count(css(".gate")) == 0
  expect gap_label(tab, 2, 6)
    == "Gap at column 2, row 6: no gate. At the start of the month: gate leading north"
}

test "a gap's tooltip says what the next press will do" {
  tab = open_tab("/")
  tab.click("The Vicarage")
  for tip in [
    "Hang a gate from the start of the month",
    "Turn the starting gate around",
    "Take down the starting gate",
    "Hang a gate from the start of the month",
  ] {
    expect tab.attribute(css("#gap-4-3"), "data-tip") == tip
    tab.click(css("#gap-4-3"))
  }
}
