import test_tabs { css, open_tab, wait }
import ../rules/order_book { acacia, privet, vicarage }
import ../rules/plan { Plan }
import ../rules/samples { five_visits, unguarded_roses }
import ../rules/shorthand { van }
import ../steps { lines_on, open_bill, open_winning_plan }

with test_tabs

test "the month ends with an itemized bill and the lingering guests" {
  tab = open_tab("/")
  for label in ["The Vicarage", "June 3", "Book a goat", "2 goats", "June 30", "Book a dog"] {
    tab.click(label)
  }

  tab.click(css("#posts-4-3"))
  tab.click("Play")
  wait(3s)
  expect lines_on(tab, "£186") == [
    "Doris and Keith the goats | June 3–30, 28 days at £2 each | £112",
    "Biscuit the dog | June 30, 1 day at £9 | £9",
    "Trips by van | 2 at £10 | £20",
    "One-way gates | 1 at £5 | £5",
    "Lettuces, regrettably | 4 at £10 | £40",
  ]
  expect tab.texts(css(".lingering li")) == [
    "Doris the goat, bouncing on the trampoline",
    "Keith the goat, bouncing on the trampoline",
    "Biscuit the dog, dozing at the kennel",
  ]
  expect tab.is_visible("Well, the brambles have gone.")
  expect tab.count(css(".won")) == 0 and not tab.is_visible("Next garden")
}

test "each visit has a line, with its date and what came of it" {
  tab = open_bill(privet, five_visits)
  expect lines_on(tab, "£60") == [
    "Gate fitter, June 3 | At (4, 3): wasted, as the garden allows no more gates | £10",
    "Gate fitter, June 5 | At (2, 6): gate taken down | £10",
    "Gate fitter, June 7 | At (4, 3): gate hung | £15",
    "Gate fitter, June 9 | At (4, 3): gate turned | £10",
    "Gate fitter, June 11 | At (4, 3): wasted, as the gap is already as asked | £10",
    "One-way gates | 1 at £5 | £5",
  ]
  expect tab.texts(css(".lingering li")) == ["None. It’s very quiet."]
}

test "the days on the bill are the days that are striped on the calendar" {
  tab = open_winning_plan()
  days = tab.count(css(".stripe.species-goose"))
  tab.click("Skip to the bill")
  expect 1 < days < 5
  expect lines_on(tab, "£153").any(it => it.contains("| June 14–{13 + days}, {days} days at £6 |"))
}

test "a full chain wins three rosettes, which are kept whatever comes later" {
  tab = open_winning_plan()
  expect tab.count(css(".jobs .won")) == 0
  tab.click("Skip to the bill")
  expect tab.is_visible("Nothing is left. Perfect.") and tab.count(css(".prizes .won")) == 3
  expect tab.texts(css(".lingering li")) == ["None. It’s very quiet."]
  tab.click("Next garden")
  expect tab.count(css("dialog")) == 0 and tab.count(css(".crop-rose")) == 4

  tab.click(css("[role=tab]:first-child"))
  tab.click("Clear the plan")
  tab.click("Skip to the bill")
  tab.reload()
  expect tab.count(css(".jobs .won")) == 3
}

test "an empty plan costs nothing, and its bill can be closed and opened again" {
  tab = open_tab("/")
  for _ in 0..2 {
    tab.click("Skip to the bill")
    expect tab.is_visible("The brambles send their regards.")
      and tab.texts(css(".total b")) == ["£0"]
    tab.press("escape")
    expect tab.count(css("dialog")) == 0
  }
}

test "a van full of dogs every day is itemized to the last line" {
  full = Plan.of(List.filled_by(30, i => van(i + 1, 3, :dog)))
  tab = open_bill(acacia, full)

  // That's 3 × £9 × (30 + 29 + … + 1) in rent, and 30 vans.
  lines = lines_on(tab, "£12,855")
  expect lines.size == 31 and lines[29].starts_with("Pickle 18, Crumpet 18 and Scone 18 the dogs |")
  expect tab.count(css(".lingering li")) == 90
}

test "a tidy job that's over budget wins two rosettes" {
  tab = open_winning_plan()
  for label in ["June 20", "Book a postie", "June 26", "Book a dog", "Skip to the bill"] {
    tab.click(label)
  }

  expect tab.texts(css(".prizes li"))
    == ["Nothing left (won)", "…with no damage (won)", "…for £175 or less (not won)"]
  expect tab.is_visible("Nothing is left, at a price.")
  tab.click("Back to the plan")
  expect tab.count(css(".jobs .won")) == 2
}

test "a cleared garden with a bitten plant loses the second rosette" {
  tab = open_bill(vicarage, unguarded_roses)
  expect tab.is_visible(css(".invoice td", text: "Roses, regrettably"))
  expect tab.texts(css(".prizes li"))[..2] == ["Nothing left (won)", "…with no damage (not won)"]
}

test "winning each garden leads to the next, until the last" {
  set_time_limit(120s)
  tab = open_tab("/")
  for number in 1..=9 {
    for label in ["Hint", "Replace my plan with a winner", "Skip to the bill"] { tab.click(label) }
    expect tab.count(css(".prizes .won")) == 3 and tab.is_visible("Next garden") == (number < 9)
    tab.click(if number < 9 { "Next garden" } else { "Back to the plan" })
  }

  tab.reload()
  expect tab.count(css(".jobs .won")) == 27
}

test "a chase that never ends is charged to the end of the month" {
  booked = Plan.of([van(3, 3, :goat), van(16, 2, :bossy_goat, lane: :back)])
  tab = open_bill(privet, booked)
  expect tab.texts(css(".total b")) == ["£308"]
  expect tab.texts(css(".lingering li")) == [
    "Doris the goat, cornered, and regretting everything",
    "Keith the goat, cornered, and regretting everything",
    "Mabel the goat, cornered, and regretting everything",
    "Margaret the bossy goat, glaring at Doris",
    "Gerald the bossy goat, glaring at Doris",
  ]
}

test "rosettes are recorded as the bill is opened, and not as the month ends" {
  tab = open_winning_plan()
  tab.type("Time of the month", "180")
  expect tab.texts(css(".advice"))
    == ["Head office: No brambles, no animals and no complaints. Send the bill."]
  expect tab.count(css(".jobs .won")) == 0
  tab.click("Skip to the bill")
  expect tab.count(css(".jobs .won")) == 3
}

test "rosettes that another tab brings to an open bill aren't recorded until it's opened again" {
  (tab, other) = (open_tab("/"), open_tab("/"))
  tab.click("Skip to the bill")
  for label in ["Hint", "Replace my plan with a winner"] { other.click(label) }
  expect tab.count(css(".prizes .won")) == 3 and tab.count(css(".jobs .won")) == 0
  for label in ["Back to the plan", "Skip to the bill"] { tab.click(label) }
  expect tab.count(css(".jobs .won")) == 3
}
