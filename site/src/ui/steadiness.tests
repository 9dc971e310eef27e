// Picking a day or booking moves no control, so that it can be pressed again.
import test_tabs { BrowserTab, css, wait }
import ../rules/plan { Delivery, Plan }
import ../steps { open_on_phone, tap_at }

with test_tabs

const two_goats = Plan.of([(1, Delivery { species: :goat, count: 2 })])

// Scrolls the page until the target's top is this far down the screen.
fn scroll_until(tab: BrowserTab, target: Str, y: F64) {
  tab.scroll_by(css("body"), 0, tab.bounding_box(target).y - y)
  expect (tab.bounding_box(target).y - y).abs() <= 1.0
}

fn middle_of(tab: BrowserTab, target: Str) -> (F64, F64) {
  box = tab.bounding_box(target)
  (box.x + box.width / 2.0, box.y + box.height / 2.0)
}

test "two taps on June 5 both pick it, with the map at the top of a phone" {
  set_time_limit(120s)
  tab = open_on_phone(each(360, 390), "acacia", two_goats)
  tab.tap("June 14")
  scroll_until(tab, css(".map"), 0.0)
  (x, y) = middle_of(tab, "June 5")
  for _ in 0..2 {
    tap_at(tab, x, y)
    expect tab.texts(css(".today")) == ["June 5"]
    wait(500ms)
  }
}

test "two taps on a Book at the foot of a phone book two animals" {
  set_time_limit(120s)
  tab = open_on_phone(each(360, 390), "acacia", two_goats)
  tab.tap("June 14")
  book = "Book a bossy goat"
  scroll_until(tab, book, 800.0 - tab.bounding_box(book).height)
  (x, y) = middle_of(tab, book)
  for _ in 0..2 {
    tap_at(tab, x, y)
    wait(500ms)
  }

  expect tab.attribute(css("#day-14"), "aria-label") == "June 14: 2 bossy goats by the front lane"
}
