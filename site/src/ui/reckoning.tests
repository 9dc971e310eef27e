// The end of the month: its headline, rosettes and lingering guests. The bill's lines are tested in
// invoice.tests.
import test_tabs { css, open_tab, wait }
import ../rules/order_book { privet, vicarage }
import ../rules/plan { Plan }
import ../rules/samples { unguarded_roses }
import ../rules/shorthand { van }
import ../steps { open_bill, open_winning_plan }

with test_tabs

test "the month ends with the bill and the lingering guests" {
  tab = open_tab("/")
  for label in ["The Vicarage", "June 3", "Book a goat", "2 goats", "June 30", "Book a dog"] {
    tab.click(label)
  }

  tab.click(css("#gap-4-3"))
  tab.click("Play")
  wait(3s)
  expect tab.texts(css(".total b")) == ["£186"]
  expect tab.texts(css(".lingering li")) == [
    "Doris the goat, bouncing on the trampoline",
    "Keith the goat, bouncing on the trampoline",
    "Biscuit the dog, dozing at the kennel",
  ]
  expect tab.is_visible("Well, the brambles have gone.")
  expect tab.count(css(".won")) == 0 and not tab.is_visible("Next garden")
}

test "a full chain wins three rosettes, which are kept whatever comes later" {
  tab = open_winning_plan()
  expect tab.count(css(".jobs .won")) == 0
  tab.click("Skip to the bill")
  expect tab.is_visible("Nothing is left. Perfect.") and tab.count(css(".prizes .won")) == 3
  expect tab.texts(css(".lingering li")) == ["None. It’s very quiet."]
  tab.click("Next garden")
  expect tab.count(css("dialog")) == 0 and tab.count(css(".crop-rose")) == 4

  tab.click(css("[role=tab]:first-child"))
  tab.click("Clear the plan")
  tab.click("Skip to the bill")
  tab.reload()
  expect tab.count(css(".jobs .won")) == 3
}

test "an empty plan costs nothing, and its bill can be closed and opened again" {
  tab = open_tab("/")
  for _ in 0..2 {
    tab.click("Skip to the bill")
    expect tab.is_visible("The brambles send their regards.")
      and tab.texts(css(".total b")) == ["£0"]
    tab.press("escape")
    expect tab.count(css("dialog")) == 0
  }
}

test "a tidy job that's over budget wins two rosettes" {
  tab = open_winning_plan()
  for label in ["June 20", "Book a postie", "June 26", "Book a dog", "Skip to the bill"] {
    tab.click(label)
  }

  expect tab.texts(css(".prizes li"))
    == ["Nothing left (won)", "…with no damage (won)", "…for £175 or less (not won)"]
  expect tab.is_visible("Nothing is left, at a price.")
  tab.click("Back to the plan")
  expect tab.count(css(".jobs .won")) == 2
}

test "a cleared garden with a bitten plant loses the second rosette" {
  tab = open_bill(vicarage, unguarded_roses)
  expect tab.is_visible(css(".invoice td", text: "Roses, regrettably"))
  expect tab.texts(css(".prizes li"))[..2] == ["Nothing left (won)", "…with no damage (not won)"]
}

test "winning each garden leads to the next, until the last" {
  set_time_limit(120s)
  tab = open_tab("/")
  for number in 1..=9 {
    for label in ["Hint", "Replace my plan with a winner", "Skip to the bill"] { tab.click(label) }
    expect tab.count(css(".prizes .won")) == 3 and tab.is_visible("Next garden") == (number < 9)
    tab.click(if number < 9 { "Next garden" } else { "Back to the plan" })
  }

  tab.reload()
  expect tab.count(css(".jobs .won")) == 27
}

test "a chase that never ends is charged to the end of the month" {
  plan = Plan.of([van(3, 3, :goat), van(16, 2, :bossy_goat, lane: :back)])
  tab = open_bill(privet, plan)
  expect tab.texts(css(".total b")) == ["£308"]
  expect tab.texts(css(".lingering li")) == [
    "Doris the goat, cornered, and regretting everything",
    "Keith the goat, cornered, and regretting everything",
    "Mabel the goat, cornered, and regretting everything",
    "Margaret the bossy goat, glaring at Doris",
    "Gerald the bossy goat, glaring at Doris",
  ]
}

test "rosettes are recorded as the bill is opened, and not as the month ends" {
  tab = open_winning_plan()
  tab.type("Time of the month", "180")
  expect tab.texts(css(".advice"))
    == ["Head office: No brambles, no animals and no complaints. Send the bill."]
  expect tab.count(css(".jobs .won")) == 0
  tab.click("Skip to the bill")
  expect tab.count(css(".jobs .won")) == 3
}

test "rosettes that another tab brings to an open bill aren't recorded until it's opened again" {
  (tab, other) = (open_tab("/"), open_tab("/"))
  tab.click("Skip to the bill")
  for label in ["Hint", "Replace my plan with a winner"] { other.click(label) }
  expect tab.count(css(".prizes .won")) == 3 and tab.count(css(".jobs .won")) == 0
  for label in ["Back to the plan", "Skip to the bill"] { tab.click(label) }
  expect tab.count(css(".jobs .won")) == 3
}
