// Picking a day or booking moves no control, so that it can be pressed again.
import test_tabs { BoundingBox, BrowserTab, css, open_tab, wait }
import ../rules/fitter { Outcome }
import ../rules/job { Job }
import ../rules/month { Month }
import ../rules/order_book { acacia, privet, vicarage }
import ../rules/plan { Day, Plan }
import ../rules/samples { blocked_visit, five_visits, two_goats }
import ../rules/shorthand { gate, van, visit }
import ../steps { day_label, open_on_phone, save_plan, tap_at }

with test_tabs

// Scrolls the page until the target's top is this far down the screen.
fn scroll_until(tab: BrowserTab, target: Str, y: F64) {
  tab.scroll_by(css("body"), 0, tab.bounding_box(target).y - y)
  expect (tab.bounding_box(target).y - y).abs() <= 1.0
}

fn middle_of(tab: BrowserTab, target: Str) -> (F64, F64) {
  box = tab.bounding_box(target)
  (box.x + box.width / 2.0, box.y + box.height / 2.0)
}

test "a card stays put when it's booked, so that it can be pressed again" {
  tab = open_tab("/")
  tab.resize(each(360, 1000, 1280), 2000)
  before = tab.bounding_box("Book a bossy goat")
  for _ in 0..2 { tab.click("Book a bossy goat") }
  expect tab.bounding_box("Book a bossy goat") == before
}

test "two taps on June 5 both pick it, with the map at the top of a phone" {
  set_time_limit(120s)
  tab = open_on_phone(each(360, 390), acacia, two_goats)
  tab.tap("June 14")
  scroll_until(tab, css(".map"), 0.0)
  (x, y) = middle_of(tab, "June 5")
  for _ in 0..2 {
    tap_at(tab, x, y)
    expect tab.texts(css(".today")) == ["June 5"]
    wait(500ms)
  }
}

test "two taps on a Book at the foot of a phone book two animals" {
  set_time_limit(120s)
  tab = open_on_phone(each(360, 390), acacia, two_goats)
  tab.tap("June 14")
  book = "Book a bossy goat"
  scroll_until(tab, book, 800.0 - tab.bounding_box(book).height)
  (x, y) = middle_of(tab, book)
  for _ in 0..2 {
    tap_at(tab, x, y)
    wait(500ms)
  }

  expect day_label(tab, 14) == "June 14: 2 bossy goats by the front lane"
}

// Plans and days that between them show the shortest and longest of the advice, with and without
// its button, and of what's under the calendar. Add one for each new message or control.
fn showings(job: Job) -> List<(Plan, Day)> {
  if job.id == privet.id {
    days: List<Day> = [1, 2, 3, 5, 7, 9, 11]
    return days.map(day => (five_visits, day))
  }

  either: List<(Plan, Day)> = [
    (Plan(), 1),
    (Plan(), 30),
    (two_goats, 5),
    (Plan.of([van(30, 1, :goat)]), 30),
    (Plan.of([van(30, 3, :bossy_goat)]), 30),
  ]
  if job.id == acacia.id {
    chased = Plan.of([van(1, 2, :goat), van(14, 3, :bossy_goat)])
    return either + [(chased, 30), (acacia.solution, 30)]
  }

  penned = Plan.of([van(1, 3, :goat)], visits: [visit(30, 4, 3, :west)])
  wasted = Plan.of([], gates: [gate(4, 3, :east)], visits: [visit(30, 4, 3, :east)])
  either + [(penned, 30), (wasted, 30), (blocked_visit, 14)]
}

test "the showings have every outcome of a visit" {
  shown = [vicarage, privet].flat_map(
    job => showings(job).filter_map(((plan, day)) => Month(job.garden, plan).outcome_on(day))
  )
  expect Outcome.all.all(outcome => shown.has(outcome))
}

fn is_within(inner: BoundingBox, outer: BoundingBox) -> Bool {
  outer.x <= inner.x
    and outer.y <= inner.y
    and inner.x + inner.width <= outer.x + outer.width
    and inner.y + inner.height <= outer.y + outer.height
}

test "whatever the plan and the day, every control keeps its place, and all the advice shows" {
  set_time_limit(120s)
  job = each(acacia, vicarage, privet)
  tab = if each(true, false) { open_on_phone(390, job, Plan()) } else { open_tab("/") }

  // These take in each of the layouts in docket.css.
  widths = [320, 360, 390, 430, 500, 1000, 1280, 1440]
  var first_seen = Map<Int, List<BoundingBox>>()
  for (plan, day) in showings(job) {
    save_plan(tab, job, plan)
    tab.click(css("#day-{day}"))
    for width in widths {
      tab.resize(width, 3000)
      places = tab.bounding_boxes(css("main, .day, [aria-label^='Book ']"))
      expect places == first_seen.get_or_insert(width, places)

      [panel, advice, ..] = tab.bounding_boxes(css("aside, .advice")) else panic("both are drawn")
      expect is_within(advice, panel) and not tab.overflows_horizontally(css("html, .advice"))
      expect not tab.bounding_boxes(css("aside button")).any(button => button.overlaps(advice))
    }
  }
}

// A browser may scroll by itself, to follow whatever is at the top of the screen.
test "a day stays under the finger, whatever is at the top of the screen" {
  set_time_limit(120s)
  tab = open_on_phone(360, acacia, two_goats)
  for y in [500.0, 400.0, 300.0, 200.0, 170.0, 150.0, 130.0, 110.0, 90.0, 0.0] {
    scroll_until(tab, css("#day-5"), y)
    for day in ["June 14", "June 5"] {
      spot = middle_of(tab, day)
      tap_at(tab, spot.0, spot.1)
      expect middle_of(tab, day) == spot
    }
  }
}
