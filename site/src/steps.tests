// Steps that several page tests share.
import json
import test_tabs { BrowserTab, css, open_blank_tab, open_tab }
import ./rules/job { Job }
import ./rules/plan { Plan }

// Books two goats on the 1st, a bossy goat on the 13th, a goose on the 14th and a dog on the 15th.
// These are the presses of the example in README.md.
pub fn open_winning_plan() -> BrowserTab {
  tab = open_tab("/")
  for label in [
    "Book a goat", "2 goats", "June 13", "Book a bossy goat", "Book a goose", "Book a dog",
    "Back lane",
  ] {
    tab.click(label)
  }

  tab
}

pub fn open_with(job: Job, plan: Plan) -> BrowserTab {
  tab = open_tab("/")
  save_plan(tab, job, plan)
  tab
}

// The same by touch, on a screen that's 800 high.
pub fn open_on_phone(width: Int, job: Job, plan: Plan) -> BrowserTab {
  tab = open_blank_tab()
  tab.add_touch_screen()
  tab.visit("/")
  tab.resize(width, 800)
  save_plan(tab, job, plan)
  tab
}

// Saves a plan and opens its garden, as another tab would.
pub fn save_plan(tab: BrowserTab, job: Job, plan: Plan) {
  id = json.quote(job.id)
  tab.store(:local, "goats", `{"open_job":` + id + `,"plans":{` + "{id}:{json.encode(plan)}}}")
}

// Taps a spot of the screen, whatever is there.
pub fn tap_at(tab: BrowserTab, x: F64, y: F64) {
  whole = tab.bounding_box(css("body"))
  tab.finger_down(css("body"), x - whole.x, y - whole.y)
  tab.finger_up()
}

// Opens the bill to read its total, and closes it again.
pub fn total_on(tab: BrowserTab) -> Text {
  tab.click("Skip to the bill")
  total = tab.texts(css(".total b")).join("")
  tab.click("Back to the plan")
  total
}

pub fn open_bill(job: Job, plan: Plan) -> BrowserTab {
  tab = open_with(job, plan)
  tab.click("Skip to the bill")
  tab
}

// Reads the whole bill, and checks that the amounts that it shows add up to the total that it
// shows.
pub fn lines_on(tab: BrowserTab, total: Str) -> List<Text> {
  texts = tab.texts(css(".invoice td"))
  expect tab.texts(css(".total b")) == [total]
  expect texts.chunks(3).map(cells => in_pounds(cells[2])).sum() == in_pounds(total)
  texts.chunks(3).map(cells => cells.join(" | "))
}

fn in_pounds(shown: Str) -> Int {
  shown.replace("£", "").replace(",", "").to_int() else panic("that's no amount")
}

pub fn day_label(tab: BrowserTab, day: Int) -> Text? {
  tab.attribute(css("#day-{day}"), "aria-label")
}

pub fn gap_label(tab: BrowserTab, x: Int, y: Int) -> Text? {
  tab.attribute(css("#gap-{x}-{y}"), "aria-label")
}
