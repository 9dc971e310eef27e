// Steps that several page tests share.
import json
import test_tabs { BrowserTab, css, open_tab }
import ./rules/plan { Plan }

// Books two goats on the 1st, a bossy goat on the 13th, a goose on the 14th and a dog on the 15th.
pub fn open_winning_plan() -> BrowserTab {
  tab = open_tab("/")
  for label in [
    "Book a goat", "2 goats", "June 13", "Book a bossy goat", "Book a goose", "Book a dog",
    "Back lane",
  ] {
    tab.click(label)
  }

  tab
}

pub fn open_with(job_id: Str, booked: Plan) -> BrowserTab {
  tab = open_tab("/")
  id = json.quote(job_id)
  tab.store(:local, "goats", `{"open_job":` + id + `,"plans":{` + "{id}:{json.encode(booked)}}}")
  tab
}

// Opens the bill to read its total, and closes it again.
pub fn total_on(tab: BrowserTab) -> Text {
  tab.click("Skip to the bill")
  total = tab.texts(css(".total b")).join("")
  tab.click("Back to the plan")
  total
}
