import json
import random
import test_tabs { BrowserTab, css, open_tab }
import ./rules/order_book { acacia, vicarage }
import ./rules/shorthand { gate, van }
import ./steps { day_label, open_winning_plan }

with test_tabs

test "each garden keeps its own plan, even through a reload" {
  tab = open_tab("/")
  tab.click("Book a goat")
  tab.click("June 9")
  tab.click("Dunbarkin")
  expect tab.texts(css(".brief dd")) == ["17", "2", "0/2", "£230"]
  expect tab.count(css(".booking")) == 0 and tab.is_disabled("Undo")
  tab.click("Book a postie")
  tab.reload()
  expect tab.texts(css(".docket p")) == ["June 1: 1 postie"]
  tab.click("Acacia Avenue")
  expect tab.texts(css(".docket p")) == ["June 1: 1 goat"]
}

test "clearing the plan can be undone and redone" {
  tab = open_tab("/")
  tab.click("Book a goat")
  tab.click("Book a dog")
  tab.click("Clear the plan")
  expect tab.count(css(".booking")) == 0 and tab.is_disabled("Clear the plan")
  tab.click("Undo")
  expect tab.count(css(".booking")) == 2
  tab.click("Redo")
  expect tab.count(css(".booking")) == 0
}

test "a plan that's been replaced can be had back after a look at another garden" {
  (tab, other) = (open_tab("/"), open_tab("/"))
  for label in ["Book a dog", "Hint", "Replace my plan with a winner"] { tab.click(label) }
  looker = if each(true, false) { tab } else { other }
  for title in ["The Vicarage", "Acacia Avenue"] { looker.click(title) }
  expect not tab.is_disabled("Undo")
  tab.click("Undo")
  expect tab.texts(css(".docket p")) == ["June 1: 1 dog"] and tab.count(css(".booking")) == 1
}

test "a choice that changes nothing isn't a step to undo" {
  tab = open_tab("/")
  tab.click("Book a goat")
  tab.click("Front lane")
  tab.click("Undo")
  expect tab.count(css(".booking")) == 0
}

test "two tabs share a plan, and neither can undo the other's work" {
  (first, second) = (open_tab("/"), open_tab("/"))
  first.click("Book a goat")
  second.click("Book a dog")
  expect first.count(css(".booking")) == 2 and first.is_disabled("Undo")
}

type Move = book | undo | redo | switch | other_tab_switches | other_tab_books

fn first_days(tab: BrowserTab) -> List<Text?> { [1, 2, 3].map(day => day_label(tab, day)) }

test "each garden can be undone to where another tab left it, and no further" {
  set_time_limit(120s)
  (tab, other) = (open_tab("/"), open_tab("/"))

  // Each garden's versions, and which of them it's at.
  var versions: List<List<List<Text?>>> = [[first_days(tab)], [first_days(tab)]]
  var at = [0, 0], garden = 0
  var dice = random.new(each(1, 2, 3, 4))
  for _ in 0..20 {
    move = Move.all[dice.below(Move.all.size)]
    match move {
      :book => {
        tab.click("Book a postie")
        if first_days(tab) == versions[garden][at[garden]] { continue }
        at[garden] += 1
        versions[garden].truncate(at[garden])
        versions[garden].push(first_days(tab))
      }
      :other_tab_books => {
        other.click("Book a dog")
        if first_days(other) == versions[garden][at[garden]] { continue }
        versions[garden] = [first_days(other)]
        at[garden] = 0
      }
      :undo => {
        tab.press("ctrl+z")
        at[garden] = max(at[garden] - 1, 0)
      }
      :redo => {
        tab.press("ctrl+shift+z")
        at[garden] = min(at[garden] + 1, versions[garden].size - 1)
      }
      :switch | :other_tab_switches => {
        garden = 1 - garden
        switcher = if move == :switch { tab } else { other }
        switcher.click([acacia.title, vicarage.title][garden])
      }
    }

    expect first_days(tab) == versions[garden][at[garden]]
    expect tab.is_disabled("Undo") == (at[garden] == 0)
  }
}

test "the game can be played when nothing can be saved" {
  tab = open_tab("/")
  tab.set_storage_full(true)
  tab.click("The Vicarage")
  tab.click("Book a goat")
  tab.click("Book a dog")
  expect tab.count(css(".booking")) == 2 and tab.count(css(".crop-rose")) == 4
}

test "a saved plan that's damaged or not allowed is set aside" {
  cheat = json.encode(Plan.of([van(1, 1, :goat)], gates: [gate(5, 5, :east)]))
  saved = each(cheat, `{"calendar":[null],"gates":[]}`, "goats")
  tab = open_tab("/")
  tab.store(:local, "goats", `{"plans":{"acacia":` + saved + "}}")
  tab.reload()
  expect tab.count(css(".booking")) == 0
  tab.click("Book a goat")
  expect tab.texts(css(".docket p")) == ["June 1: 1 goat"]
}

test "a saved plan is set aside if it has two gates on a gap, or one that points into the hedge" {
  (ways, hung) = each(
    ("east", "1/2"),
    ("north", "0/2"),
    ("north east", "0/2"),
    ("west east", "0/2"),
    ("east east", "0/2"),
  )
  gates = ways.words().list().map(way => json.fill(`{"at": {"x": 4, "y": 3}, "way": ?}`, way))
  saved = json.encode(Plan()).replace(`"gates":[]`, `"gates":[` + gates.join(",") + "]")
  tab = open_tab("/")
  tab.store(:local, "goats", `{"rosettes":{"acacia":3},"plans":{"vicarage":` + saved + "}}")
  tab.reload()
  tab.click("The Vicarage")
  expect tab.texts(css(".gates-hung")) == [hung] and tab.count(css(".jobs .won")) == 3
}

test "a damaged plan costs no other garden its plan or its rosettes, even after the next save" {
  tab = open_tab("/")
  tab.store(
    :local,
    "goats",
    json.fill(
      `{"plans": {"acacia": {"calendar": [null], "gates": []}, "vicarage": ?}, "rosettes": {"acacia": 1, "vicarage": 3}}`,
      vicarage.solution,
    ),
  )
  tab.reload()
  tab.click("Book a goat")
  tab.reload()
  expect tab.count(css(".booking")) == 1
  expect tab.texts(css(".job-label .sr-only")) == [", 1 of 3 rosettes", ", 3 of 3 rosettes"]
  tab.click(css("[role=tab]:nth-child(2)"))
  expect tab.count(css(".booking")) == 4 and tab.texts(css(".gates-hung")) == ["2/2"]

  // The damaged text is kept, in case someone wants to mend it.
  expect tab.stored(:local, "goats.replaced")?.contains(`"calendar":[null],`) == true
}

test "a saved count that can't have been won shows no rosettes, and gives way to a real one" {
  tab = open_tab("/")
  tab.store(:local, "goats", json.fill(`{"rosettes": {"acacia": ?, "hall": 2}}`, each(99, 4, -1)))
  expect tab.texts(css(".job-label .sr-only")) == [", 2 of 3 rosettes"]
  expect tab.count(css(".jobs .won")) == 2
  open_winning_plan().click("Skip to the bill")
  expect tab.texts(css(".job-label .sr-only")) == [", 3 of 3 rosettes", ", 2 of 3 rosettes"]
}

test "saved text that's cut short starts every garden afresh, and is kept" {
  cut_short = `{"rosettes":{"hall":2}`
  tab = open_tab("/")
  tab.store(:local, "goats", cut_short)
  tab.reload()
  expect tab.count(css(".jobs .won")) == 0
  tab.click("Book a goat")
  tab.reload()
  expect tab.texts(css(".docket p")) == ["June 1: 1 goat"]
  expect tab.stored(:local, "goats.unread") == cut_short
}
