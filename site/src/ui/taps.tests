// On a phone a gap's button is wider than its square, and the browser moves a tap to a control
// nearby.
import test_tabs { css }
import ../rules/order_book { jobs }
import ../steps { open_on_phone, tap_at, total_on }

with test_tabs

test "a tap on Margaret picks her, and one on the gap beside her takes its gate down" {
  set_time_limit(120s)
  tab = open_on_phone(each(320, 360, 390), "barracks", jobs[7].solution)
  her = tab.bounding_box(css(".animal.species-bossy_goat"))
  tap_at(tab, her.x + her.width * each(0.5, 0.7), her.y + her.height / 2.0)
  expect tab.texts(css(".caption")) == ["Margaret the bossy goat is supervising from the bench."]
  gap = css("#posts-4-3")
  expect tab.attribute(gap, "aria-label") == "Gap at column 4, row 3: gate leading west"
  expect total_on(tab) == "£205"

  tab.tap(css("#day-1"))
  tab.tap(gap)
  expect tab.attribute(gap, "aria-label") == "Gap at column 4, row 3: no gate"
}
