import test_tabs { css, open_tab, wait }
import ./steps { lines_on, open_winning_plan }

with test_tabs

test "the first garden is full of brambles" {
  tab = open_tab("/")
  expect tab.count(css(".crop-bramble")) == 16
}

test "the README's example wins the first garden, with the bill that it shows" {
  set_time_limit(120s)
  tab = open_winning_plan()
  if each(true, false) {
    tab.set_frame_rate(10)
    tab.click("Play")
    wait(20s)
  } else {
    tab.click("Skip to the bill")
  }

  expect tab.is_visible("Nothing is left. Perfect.") and tab.count(css(".prizes .won")) == 3
  expect lines_on(tab, "£153") == [
    "Doris and Keith the goats | June 1–14, 14 days at £2 each | £56",
    "Margaret the bossy goat | June 13–15, 3 days at £4 | £12",
    "Attila the goose | June 14–16, 3 days at £6 | £18",
    "Biscuit the dog | June 15–17, 3 days at £9 | £27",
    "Trips by van | 4 at £10 | £40",
  ]
}

test "the keys step through the days, undo, play and open the bill" {
  tab = open_tab("/")
  for key in [",", ".", ".", ".", ","] { tab.press(key) }
  expect tab.texts(css(".today")) == ["June 3"]
  tab.click("Book a goat")
  tab.press("ctrl+z")
  expect tab.count(css(".booking")) == 0
  tab.press("ctrl+shift+z")
  tab.press("p")
  expect tab.is_visible("Pause")
  tab.press("b")
  expect tab.texts(css(".total b")) == ["£66"]
}

test "the month waits while the terms are being read" {
  tab = open_tab("/")
  tab.click("Play")
  tab.click("How to play")
  expect tab.has_text(css("dialog"), "A van is £10 and a gate is £5.")
  expect tab.has_text(css("dialog"), "A visit is £10 with its van, wasted or not, plus £5 if")
  tab.click("I accept")
  expect tab.count(css("dialog")) == 0 and tab.is_visible("Play")
}

test "the page and the bill fit a phone" {
  tab = open_winning_plan()
  tab.resize(360, 740)
  expect not tab.overflows_horizontally(css("html"))
  tab.click("Skip to the bill")
  expect not tab.overflows_horizontally(css(".invoice"))
}

test "all nine gardens are in view, on a phone or a laptop" {
  set_time_limit(120s)
  tab = open_tab("/")
  for width in [360, 720, 1000, 1280] {
    tab.resize(width, 740)
    last = tab.bounding_box("Thrift Cottage")
    expect last.x + last.width <= F64(width) and last.y < 200.0
    expect not tab.overflows_horizontally(css(".jobs"))
  }
}

test "pressing things at random breaks nothing" {
  set_time_limit(120s)
  open_tab("/").run_random_steps(120)
}
