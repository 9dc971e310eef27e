import test_tabs { css, open_tab }

with test_tabs

test "doing just as head office says wins the first garden" {
  tab = open_tab("/")
  expect tab.has_text(css(".advice"), "Only goats eat brambles.")
  for _ in 0..2 { tab.click("Book a goat") }
  expect tab.has_text(css(".advice"), "Let’s see how that plays out.")
  for cure in ["bossy goat", "goose", "dog"] {
    tab.click("June 30")
    expect tab.has_text(css(".advice"), "A {cure} would see to that.")
    tab.click(css(".advice + button"))
    tab.click("Book a {cure}")
  }

  tab.click("June 30")
  expect tab.has_text(css(".advice"), "Send the bill.")
}

test "a hint only replaces the plan if it's asked to, and that can be undone" {
  tab = open_tab("/")
  for label in ["Book a dog", "Hint"] { tab.click(label) }
  expect tab.is_focused("I’ll try that")
  tab.click("I’ll try that")
  expect tab.count(css(".booking")) == 1
  for label in ["Hint", "Replace my plan with a winner"] { tab.click(label) }
  expect tab.count(css(".booking")) == 4
  tab.click("Undo")
  expect tab.texts(css(".docket p")) == ["June 1: 1 dog"]
}
