import test_tabs { css }
import ../rules/order_book { acacia, barracks, dunbarkin, hall, privet, vicarage }
import ../rules/plan { Gate }
import ../rules/samples { five_visits }
import ../rules/shorthand { gate, van }
import ../steps { lines_on, open_bill, open_winning_plan, open_with }

with test_tabs

const eleven_animals = Plan.of([
  van(1, 3, :goat), van(2, 3, :goat), van(8, 2, :bossy_goat), van(10, 2, :goose), van(12, 1, :dog),
])

test "each van-load has one line, even if another of its species leaves with it" {
  expect lines_on(open_bill(acacia, eleven_animals), "£259") == [
    "Doris, Keith and Mabel the goats | June 1–9, 9 days at £2 each | £54",
    "Nigel, Pam and Doris 2 the goats | June 2–9, 8 days at £2 each | £48",
    "Margaret and Gerald the bossy goats | June 8–11, 4 days at £4 each | £32",
    "Attila and Boudica the geese | June 10–13, 4 days at £6 each | £48",
    "Biscuit the dog | June 12–14, 3 days at £9 | £27",
    "Trips by van | 5 at £10 | £50",
  ]
}

test "a resident comes first, and the other charges follow the rent" {
  tab = open_bill(barracks, barracks.solution)
  expect lines_on(tab, "£205") == [
    "Margaret the bossy goat | June 1–16, 16 days at £4 | £64",
    "Doris and Keith the goats | June 1–15, 15 days at £2 each | £60",
    "Attila the goose | June 15–17, 3 days at £6 | £18",
    "Biscuit the dog | June 16–17, 2 days at £9 | £18",
    "Gate fitter, June 14 | At (4, 3): gate turned | £10",
    "Trips by van | 3 at £10 | £30",
    "One-way gates | 1 at £5 | £5",
  ]
  expect tab.count(css(".prizes .won")) == 3
}

test "each species of resident is a load, and the guests still linger one by one" {
  tab = open_bill(hall, Plan.of([van(1, 2, :goat)], gates: [gate(4, 3, :west)]))
  expect lines_on(tab, "£475") == [
    "Doris and Keith the goats | June 1–30, 30 days at £2 each | £120",
    "Attila the goose | June 1–30, 30 days at £6 | £180",
    "Mabel and Nigel the goats | June 1–30, 30 days at £2 each | £120",
    "Trips by van | 1 at £10 | £10",
    "One-way gates | 1 at £5 | £5",
    "Lettuces, regrettably | 4 at £10 | £40",
  ]
  expect tab.texts(css(".lingering b"))
    == ["Doris the goat", "Keith the goat", "Attila the goose", "Mabel the goat", "Nigel the goat"]
}

test "residents share no line with a van of their species on June 1" {
  expect lines_on(open_bill(dunbarkin, Plan.of([van(1, 1, :dog)])), "£820") == [
    "Biscuit and Waffle the dogs | June 1–30, 30 days at £9 each | £540",
    "Pickle the dog | June 1–30, 30 days at £9 | £270",
    "Trips by van | 1 at £10 | £10",
  ]
}

test "a load that stays for one day has one date" {
  expect lines_on(open_bill(acacia, Plan.of([van(30, 2, :goose)])), "£22") == [
    "Attila and Boudica the geese | June 30, 1 day at £6 each | £12",
    "Trips by van | 1 at £10 | £10",
  ]
}

test "a van of goats every day has 30 lines, which name all 90 once" {
  tab = open_bill(acacia, Plan.of(List.filled_by(30, i => van(i + 1, 3, :goat))))

  // That's 3 × £2 × (30 + 29 + … + 1) in rent, and 30 vans.
  lines = lines_on(tab, "£3,090")
  expect lines[0] == "Doris, Keith and Mabel the goats | June 1–30, 30 days at £2 each | £180"
  expect lines[29..] == [
    "Mabel 18, Nigel 18 and Pam 18 the goats | June 30, 1 day at £2 each | £6",
    "Trips by van | 30 at £10 | £300",
  ]

  named = lines[..30].flat_map(
    line => line.cut_text(" the goats").0
      .replace(" and ", ", ")
      .split_text(", ")
      .list()
      .map(name => "{name} the goat")
  )
  expect named == tab.texts(css(".lingering b")) and Set.of(named).size == 90
}

test "a load that doesn't leave together has a line for each day of leaving" {
  tab = open_bill(acacia, Plan.of([van(1, 3, :goat), van(3, 1, :bossy_goat)]))
  expect lines_on(tab, "£168") == [
    "Doris and Mabel the goats | June 1–4, 4 days at £2 each | £16",
    "Keith the goat | June 1–10, 10 days at £2 | £20",
    "Margaret the bossy goat | June 3–30, 28 days at £4 | £112",
    "Trips by van | 2 at £10 | £20",
  ]
}

test "an empty plan has no lines" {
  expect open_bill(acacia, Plan()).is_visible("No work was done, at no charge.")
}

test "rent runs to the month's end, and vans, gates and damage follow it" {
  plan = Plan.of([van(3, 2, :goat), van(30, 1, :dog)], gates: [gate(4, 3, :east)])
  expect lines_on(open_bill(vicarage, plan), "£186") == [
    "Doris and Keith the goats | June 3–30, 28 days at £2 each | £112",
    "Biscuit the dog | June 30, 1 day at £9 | £9",
    "Trips by van | 2 at £10 | £20",
    "One-way gates | 1 at £5 | £5",
    "Lettuces, regrettably | 4 at £10 | £40",
  ]
}

test "each visit has a line, with its date and what came of it" {
  tab = open_bill(privet, five_visits)
  expect lines_on(tab, "£60") == [
    "Gate fitter, June 3 | At (4, 3): wasted, as the garden allows no more gates | £10",
    "Gate fitter, June 5 | At (2, 6): gate taken down | £10",
    "Gate fitter, June 7 | At (4, 3): gate hung | £15",
    "Gate fitter, June 9 | At (4, 3): gate turned | £10",
    "Gate fitter, June 11 | At (4, 3): wasted, as the gap is already as asked | £10",
    "One-way gates | 1 at £5 | £5",
  ]
  expect tab.texts(css(".lingering li")) == ["None. It’s very quiet."]
}

test "the days on the bill are the days that are striped on the calendar" {
  tab = open_winning_plan()
  days = tab.count(css(".stripe.species-goose"))
  tab.click("Skip to the bill")
  expect 1 < days < 5
  expect lines_on(tab, "£153").any(it => it.contains("| June 14–{13 + days}, {days} days at £6 |"))
}

test "a van full of dogs every day is itemized to the last line" {
  full = Plan.of(List.filled_by(30, i => van(i + 1, 3, :dog)))
  tab = open_bill(acacia, full)

  // That's 3 × £9 × (30 + 29 + … + 1) in rent, and 30 vans.
  lines = lines_on(tab, "£12,855")
  expect lines.size == 31 and lines[29].starts_with("Pickle 18, Crumpet 18 and Scone 18 the dogs |")
  expect tab.count(css(".lingering li")) == 90
}

test "on a phone, eleven animals and their total show without scrolling" {
  tab = open_with(acacia, eleven_animals)
  tab.resize(390, 800)
  tab.click("Skip to the bill")
  (sheet, total) = (tab.bounding_box(css(".reckoning")), tab.bounding_box(css(".total")))
  expect 0.0 <= sheet.y <= tab.bounding_box(css(".reckoning hgroup")).y
  expect total.y + total.height <= sheet.y + sheet.height <= 800.0
  expect not tab.overflows_horizontally(css(".invoice, .invoice td"))
}

test "the longest names wrap on a phone, and aren't cut off" {
  set_time_limit(120s)
  tab = open_bill(acacia, Plan.of(List.filled_by(30, i => van(i + 1, 3, :bossy_goat))))
  expect tab.is_visible("Hyacinth 18, Clive 18 and Prudence 18 the bossy goats")
  for width in [320, 390] {
    tab.resize(width, 800)
    expect not tab.overflows_horizontally(css(".invoice, .invoice th, .invoice td"))
  }
}
