import test_tabs { css, open_tab, wait }
import ../rules/order_book { privet, vicarage }
import ../rules/plan { Plan }
import ../rules/samples { blocked_visit, five_visits }
import ../rules/shorthand { visit }
import ../steps { day_label, lines_on, open_with, total_on }

with test_tabs

test "the fitter and the animals pass over each other's days, swap, and are saved" {
  set_time_limit(120s)
  tab = open_tab("/")
  for label in ["The Vicarage", "June 4", "Book a goat", "Book the gate fitter"] {
    tab.click(label)
  }

  expect day_label(tab, 5) == "June 5: the fitter, (4, 3), gate leading east"
  tab.click(css("#day-4"))
  tab.click("Book a goose")
  tab.drag(css("#day-5"), css("#day-4"))
  tab.reload()
  expect day_label(tab, 4) == "June 4: the fitter, (4, 3), gate leading east"
  expect day_label(tab, 5) == "June 5: 1 goat by the front lane"
  expect day_label(tab, 6) == "June 6: 1 goose by the front lane"
}

test "he's refused when no day is left, and isn't offered where no gates are allowed" {
  tab = open_tab("/")
  expect not tab.is_visible("Book the gate fitter")
  for label in ["The Vicarage", "June 30", "Book a goat"] { tab.click(label) }
  saved = tab.stored(:local, "goats")
  tab.click("Book the gate fitter")
  expect tab.is_visible("The van is booked for the rest of the month. Try an earlier day.")
  expect tab.stored(:local, "goats") == saved
}

test "a visit can be changed, nudged, canceled, cleared and undone, and sets no starting gate" {
  tab = open_tab("/")
  for label in ["Privet Lodge", "Book the gate fitter", "Gate leading west"] { tab.click(label) }
  tab.type("Which gap", "(2, 6)")
  expect day_label(tab, 1) == "June 1: the fitter, (2, 6), gate leading north"
  expect tab.texts(css(".starting")) == ["start: none"]
  for label in ["No gate", "A day later"] { tab.click(label) }
  for label in ["Cancel visit", "Clear the plan"] {
    tab.click(label)
    expect tab.count(css(".booking")) == 0
    tab.click("Undo")
    expect day_label(tab, 2) == "June 2: the fitter, (2, 6), no gate, wasted"
  }
}

test "a new visit goes by the gates of the day that it gets" {
  tab = open_tab("/")
  for label in ["Privet Lodge", "Book a dog", "Book the gate fitter"] { tab.click(label) }
  tab.press(",")
  tab.click("Book the gate fitter")
  expect day_label(tab, 3) == "June 3: the fitter, (4, 3), no gate"
}

test "wasted visits are marked, and canceling one visit can waste the rest" {
  set_time_limit(120s)
  tab = open_with(privet, five_visits)
  expect tab.texts(css(".booking")) == ["wasted", "", "", "", "wasted"]
  tab.click(css("#day-11"))
  expect tab.texts(css(".docket p"))
    == ["June 11, the fitter’s visit: wasted, as the gap is already as asked."]
  expect tab.value("Which gap") == "(4, 3)"
  tab.click(css("#day-5"))
  expect tab.value("Which gap") == "(2, 6)"
  tab.click("Cancel visit")
  tab.click(css("#day-11"))
  expect tab.texts(css(".docket p"))
    == ["June 11, the fitter’s visit: wasted, as the garden allows no more gates."]
  expect tab.count(css(".booking.wasted")) == 4 and total_on(tab) == "£45"
  tab.click("Undo")
  expect total_on(tab) == "£60"
}

test "a visit that a goat will block says so from its dawn" {
  tab = open_with(vicarage, blocked_visit)
  tab.type("Time of the month", "78")
  expect tab.count(css("#day-14 .wasted")) == 1
  expect tab.texts(css(".docket p"))
    == ["June 14, the fitter’s visit: wasted, as an animal is in the gap all day."]
}

test "the Vicarage's lettuces can be shut on June 8, but June 16 is too late" {
  set_time_limit(120s)
  var one_gate = copy vicarage.solution
  one_gate.set_gate(one_gate.gates[1].at, none)
  tab = open_with(vicarage, one_gate)
  for label in ["June 8", "Book the gate fitter", "Gate leading west"] { tab.click(label) }
  tab.type("Which gap", "(10, 3)")
  expect total_on(tab) == "£164" and tab.count(css(".jobs .won")) == 3

  tab.drag(css("#day-8"), css("#day-16"))
  tab.click("Skip to the bill")
  expect lines_on(tab, "£253").last() == "Lettuces, regrettably | 4 at £10 | £40"
  expect tab.count(css(".prizes .won")) == 0
  expect tab.texts(css(".lingering b")) is [guest] and guest.ends_with("the goat")
}

test "a visit on every day plays through, and is told and billed to the last" {
  set_time_limit(120s)
  daily = List.filled_by(30, i => visit(i + 1, 4, 3, if i % 2 == 0 { :east } else { none }))
  tab = open_with(vicarage, Plan.of([], visits: daily))
  tab.set_frame_rate(10)
  for label in ["Fast forward", "Play"] { tab.click(label) }
  wait(30s)

  // That's 30 visits at £10, and 15 gates at £5.
  expect lines_on(tab, "£375").size == 30
  tab.click("Back to the plan")
  expect tab.count(css(".diary li")) == 30 and tab.texts(css(".gates-hung")) == ["0/2"]
}
