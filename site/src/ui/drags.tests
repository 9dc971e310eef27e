// Dragging a booking across the calendar, and calling a drag off.
import test_tabs { BrowserTab, css, open_tab, wait }
import ../rules/order_book { acacia }
import ../rules/plan { Plan }
import ../rules/shorthand { van }
import ../steps { day_label, open_on_phone, save_plan }

with test_tabs

type Pointer = mouse | finger

fn press_on(tab: BrowserTab, pointer: Pointer, day: Int) {
  if pointer == :finger { return tab.finger_down(css("#day-{day}"), 20, 20) }
  tab.point_at(css("#day-{day}"), 20, 20)
  tab.pointer_down()
}

// A finger has to rest on a booking to lift it.
fn carry(tab: BrowserTab, pointer: Pointer, days: [Int]) {
  wait(1s)
  for day in days {
    cell = css("#day-{day}")
    if pointer == :finger { tab.finger_move(cell, 20, 20) } else { tab.point_at(cell, 20, 20) }
  }
}

fn let_go(tab: BrowserTab, pointer: Pointer) {
  if pointer == :finger { tab.finger_up() } else { tab.pointer_up() }
}

// Picks up June 1's booking, and carries it across June 2 to June 9.
fn carry_to_the_ninth(tab: BrowserTab) {
  press_on(tab, :mouse, 1)
  for day in [2, 9] { tab.point_at(css("#day-{day}"), 20, 20) }
  expect tab.count(css(".in-hand")) == 1 and tab.count(css("#day-9.target")) == 1
}

test "a delivery can be dragged to an empty day, or change places with another" {
  tab = open_tab("/")
  tab.click("Book a goat")
  tab.click("Book a dog")
  tab.drag(css("#day-1"), css("#day-10"))
  expect tab.texts(css(".docket p")) == ["June 10: 1 goat"]
    and tab.count(css("#day-1 .booking")) == 0
  tab.drag(css("#day-2"), css("#day-10"))
  expect tab.texts(css(".docket p")) == ["June 10: 1 dog"]
  expect tab.count(css("#day-2 .booking.species-goat")) == 1
}

test "a visit can be booked, changed and dragged by touch" {
  set_time_limit(120s)
  tab = open_on_phone(390, acacia, Plan())
  tab.resize(390, 1600)
  for label in ["The Vicarage", "Book the gate fitter", "Gate leading west"] { tab.tap(label) }
  tab.finger_down(css("#day-1"), 20, 20)
  wait(1s)
  tab.finger_move(css("#day-9"), 20, 20)
  expect tab.count(css(".in-hand .mallet")) == 1
  tab.finger_up()
  expect day_label(tab, 9) == "June 9: the fitter, (4, 3), gate leading west"
}

test "a drag that ends outside the calendar changes nothing" {
  tab = open_tab("/")
  tab.click("Book a goat")
  carry_to_the_ninth(tab)
  tab.point_at(css("h1"), 20, 20)
  tab.pointer_up()
  expect tab.count(css(".in-hand")) == 0 and tab.count(css("#day-1 .booking")) == 1
}

test "Escape empties the hand at once, and letting go then changes nothing" {
  set_time_limit(120s)
  tab = open_tab("/")
  tab.click("Book a goat")
  carry_to_the_ninth(tab)
  tab.press("escape")
  expect tab.count(css(".in-hand")) == 0
  if each(true, false) { tab.point_at(css("#day-10"), 20, 20) }
  tab.pointer_up()
  expect tab.count(css(".in-hand")) == 0
  expect tab.count(css("#day-1 .booking.species-goat")) == 1 and tab.count(css(".booking")) == 1
}

test "undoing during a drag moves no other booking, and can be redone" {
  set_time_limit(120s)
  tab = open_tab("/")
  for label in ["June 9", "Book a dog", "June 1", "Book a goat"] { tab.click(label) }
  carry_to_the_ninth(tab)
  tab.press("ctrl+z")
  tab.pointer_up()
  expect tab.count(css("#day-9 .booking.species-dog")) == 1 and tab.count(css(".booking")) == 1
  tab.click("Redo")
  expect tab.count(css("#day-1 .booking.species-goat")) == 1 and tab.count(css(".booking")) == 2
}

type Interruption = escape | undo | redo | booking | other_tab_edits | other_tab_opens_a_garden

const goat_and_dog = Plan.of([van(1, 1, :goat), van(9, 1, :dog)])

fn interrupt(tab: BrowserTab, how: Interruption) {
  match how {
    :escape => tab.press("escape")
    :undo => tab.press("ctrl+z")
    :redo => tab.press("ctrl+shift+z")
    :booking => tab.press_in("Book a goose", "enter")
    :other_tab_edits => save_plan(tab, acacia, goat_and_dog)
    :other_tab_opens_a_garden => {
      saved = tab.stored(:local, "goats") else panic("a plan is saved")
      tab.store(:local, "goats", saved.replace("acacia", "vicarage"))
    }
  }
}

test "a drag that's called off changes neither the plan nor the day, and the next one works" {
  set_time_limit(120s)
  (how, pointer) = (Interruption.all[each(0..6)], each(Pointer.mouse, Pointer.finger))
  tab = open_on_phone(390, acacia, Plan())
  tab.resize(390, 2600)

  // The interruption comes before the booking is lifted or after, and it's let go on any kind of
  // day.
  paths: List<(List<Int>, List<Int>)> = [([], [2, 9]), ([2, 9], []), ([2], [10]), ([2], [1])]
  for (before, after) in paths {
    // This leaves a step to undo and one to redo.
    save_plan(tab, acacia, goat_and_dog)
    tab.click("June 20")
    for _ in 0..2 { tab.click("Book a postie") }
    tab.press("ctrl+z")

    press_on(tab, pointer, 1)
    if not before.is_empty() { carry(tab, pointer, before) }
    expect tab.count(css(".in-hand")) == Int(not before.is_empty())
    interrupt(tab, how)
    expect tab.count(css(".in-hand, .target")) == 0
    (saved, today) = (tab.stored(:local, "goats"), tab.texts(css(".today")))
    carry(tab, pointer, after)
    expect tab.count(css(".in-hand, .target")) == 0
    let_go(tab, pointer)
    expect tab.stored(:local, "goats") == saved and tab.texts(css(".today")) == today
  }

  tab.press_in("June 5", "enter")
  expect tab.texts(css(".today")) == ["June 5"]
  press_on(tab, pointer, 1)
  carry(tab, pointer, [2, 3])
  let_go(tab, pointer)
  expect tab.count(css("#day-3 .booking.species-goat")) == 1
}
