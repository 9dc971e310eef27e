import test_tabs { css, open_tab, wait }

with test_tabs

test "the month plays, and waits while it's paused" {
  tab = open_tab("/")
  tab.click("Play")
  wait(2s)
  tab.click("Pause")

  // An empty garden goes by at 14 ticks a second.
  expect tab.texts(css(".today")) == ["June 5"]
  wait(5s)
  expect tab.texts(css(".today")) == ["June 5"]
  tab.click("Fast forward")
  tab.click("Play")
  wait(1s)
  expect tab.texts(css(".today")) == ["June 12"]
}

test "booking while the month plays stops it at that morning" {
  tab = open_tab("/")
  tab.click("Play")
  wait(2s)
  tab.click("Book a dog")
  wait(2s)
  expect tab.value("Time of the month") == "24" and tab.is_visible("Play")
}

test "at the end of the month, it replays from the start" {
  tab = open_tab("/")
  tab.type("Time of the month", "180")
  tab.click("Replay")
  expect tab.texts(css(".today")) == ["June 1"] and tab.is_visible("Pause")
}
