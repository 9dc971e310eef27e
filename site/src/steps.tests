// Steps that several page tests share.
import test_tabs { BrowserTab, open_tab }

// Books two goats on the 1st, a bossy goat on the 13th, a goose on the 14th and a dog on the 15th.
pub fn open_winning_plan() -> BrowserTab {
  tab = open_tab("/")
  for label in [
    "Book a goat", "2 goats", "June 13", "Book a bossy goat", "Book a goose", "Book a dog",
    "Back lane",
  ] {
    tab.click(label)
  }

  tab
}
