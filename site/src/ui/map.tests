import test_tabs { BrowserTab, css, open_tab }
import ../steps { open_winning_plan }

with test_tabs

fn is_shaded(tab: BrowserTab, x: Int, y: Int) -> Bool {
  tab.count(css(".blind-spots rect[x='{x * 60}'][y='{y * 60}']")) == 1
}

test "a paused map shows where each animal goes in the next day" {
  tab = open_tab("/")
  tab.click("Book a dog")

  // The kennel is six squares north of the front entrance, and two east. A bramble is in the way.
  expect tab.attribute(css(".trail"), "points")
    == "510,570 510,510 510,450 510,390 510,330 510,270 570,270"
  expect tab.count(css(".map.paused")) == 1
  tab.click("Play")
  expect tab.count(css(".trail, .map.paused")) == 0
}

test "pressing an animal shows what it can see, until it's pressed again" {
  tab = open_tab("/")
  tab.click("Nibbleton Hall")
  tab.click(css(".animal.species-goose"))
  expect tab.texts(css(".caption")) == ["Attila the goose is making for the lettuces."]

  // The goose is at column 7 and row 7, and sees five squares. There's a hedge to its north.
  expect not is_shaded(tab, 12, 7) and is_shaded(tab, 13, 7) and is_shaded(tab, 7, 4)
  tab.click(css(".animal.species-goose"))
  expect tab.count(css(".blind-spots")) == 0
  tab.press_in("See what this goose sees", "enter")
  expect tab.count(css(".blind-spots")) == 1
}

test "an animal isn't watched before it arrives, or once the plan has changed" {
  tab = open_tab("/")
  tab.click("June 5")
  tab.click("Book a goat")
  tab.click(css(".animal"))
  expect tab.texts(css(".caption")) == ["Doris the goat is making for the brambles."]
  tab.click("June 2")
  expect tab.count(css(".caption")) == 0
  tab.click("Book a dog")
  expect tab.count(css(".caption")) == 0
}

test "the map and its counters show only what's still there" {
  tab = open_winning_plan()
  tab.click(css("#day-1"))
  expect tab.texts(css(".brief dd")) == ["16", "2", "£175"] and tab.count(css(".animal")) == 2
  tab.click("June 25")
  expect tab.texts(css(".brief dd")) == ["0", "0", "£175"] and tab.count(css(".animal")) == 0
}

test "the hunter and the hunted both have something to say" {
  tab = open_tab("/")
  tab.click("Book a goose")
  for _ in 0..2 { tab.click("Book a dog") }
  expect tab.texts(css(".remark")) == ["honk?", "Friend!"]
}
