import test_tabs { css, open_tab }

with test_tabs

test "a press hangs a gate, the next turns it around, and the third takes it down" {
  tab = open_tab("/")
  tab.click("The Vicarage")
  posts = css("#posts-4-3")
  tab.click(posts)
  expect tab.attribute(posts, "aria-label") == "Gap at column 4, row 3: gate leading east"
  expect tab.attribute(css(".gate"), "transform") == "rotate(0)"
  expect tab.texts(css(".gates-hung")) == ["1/2"]
  tab.click(posts)
  expect tab.attribute(css(".gate"), "transform") == "rotate(180)"
  tab.click(posts)
  expect tab.count(css(".gate")) == 0 and tab.texts(css(".gates-hung")) == ["0/2"]
}

test "with no gates to spare, one can be turned but not added" {
  tab = open_tab("/")
  tab.click("Privet Lodge")
  tab.click(css("#posts-2-6"))
  expect tab.attribute(css(".gate"), "transform") == "rotate(90)"
  tab.click(css("#posts-4-3"))
  expect tab.is_visible("This job allows 1 gate. Take one down first.")
  tab.click(css("#posts-2-6"))
  expect tab.attribute(css(".gate"), "transform") == "rotate(270)"
}

test "a gate that leads out of the lettuce bed keeps the goats off it" {
  tab = open_tab("/")
  tab.click("The Vicarage")
  tab.click("Book a goat")
  tab.click("June 30")
  expect tab.count(css(".crop-lettuce")) == 0
  for _ in 0..2 { tab.click(css("#posts-10-3")) }
  expect tab.count(css(".crop-lettuce")) == 4
}
