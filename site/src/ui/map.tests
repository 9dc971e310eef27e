import test_tabs { BrowserTab, css, open_tab, wait }
import ../rules/order_book { jobs }
import ../rules/plan { Plan }
import ../rules/samples { blocked_visit, delayed_visit, five_visits, gate, visit }
import ../steps { open_winning_plan, open_with, total_on }

with test_tabs

fn is_shaded(tab: BrowserTab, x: Int, y: Int) -> Bool {
  tab.count(css(".blind-spots rect[x='{x * 60}'][y='{y * 60}']")) == 1
}

test "a paused map shows where each animal goes in the next day" {
  tab = open_tab("/")
  tab.click("Book a dog")

  // The kennel is six squares north of the front entrance, and two east. A bramble is in the way.
  expect tab.attribute(css(".trail"), "points")
    == "510,570 510,510 510,450 510,390 510,330 510,270 570,270"
  tab.click("Play")
  expect tab.count(css(".trail")) == 0
}

test "pressing an animal shows what it can see, until it's pressed again" {
  tab = open_tab("/")
  tab.click("Nibbleton Hall")
  tab.click(css(".animal.species-goose"))
  expect tab.texts(css(".caption")) == ["Attila the goose is making for the lettuces."]

  // The goose is at column 7 and row 7, and sees five squares. There's a hedge to its north.
  expect not is_shaded(tab, 12, 7) and is_shaded(tab, 13, 7) and is_shaded(tab, 7, 4)
  tab.click(css(".animal.species-goose"))
  expect tab.count(css(".blind-spots")) == 0
  tab.press_in("See what this goose sees", "enter")
  expect tab.count(css(".blind-spots")) == 1
}

test "an animal isn't watched before it arrives, or once the plan has changed" {
  tab = open_tab("/")
  tab.click("June 5")
  tab.click("Book a goat")
  tab.click(css(".animal"))
  expect tab.texts(css(".caption")) == ["Doris the goat is making for the brambles."]
  tab.click("June 2")
  expect tab.count(css(".caption")) == 0
  tab.click("Book a dog")
  expect tab.count(css(".caption")) == 0
}

test "the map and its counters show only what's still there" {
  tab = open_winning_plan()
  tab.click(css("#day-1"))
  expect tab.texts(css(".brief dd")) == ["16", "2", "£175"] and tab.count(css(".animal")) == 2
  tab.click("June 25")
  expect tab.texts(css(".brief dd")) == ["0", "0", "£175"] and tab.count(css(".animal")) == 0
}

test "the fitter waits by the gap until it's clear, works, and goes" {
  tab = open_with("allotment", delayed_visit)
  tab.click(css("#day-9"))
  expect tab.attribute(css(".workman"), "transform") == "translate(574.0 298.0)"
  expect tab.texts(css(".workman")) == ["Shift!"] and tab.count(css(".working")) == 0
  expect tab.count(css(".van")) == 1 and tab.texts(css(".brief dd"))[1] == "2"
  tab.type("Time of the month", "50")
  expect tab.texts(css(".workman.working")) == ["Up she goes"]
  tab.type("Time of the month", each("47", "52"))
  expect tab.count(css(".workman")) == 0
}

test "a fitter who's kept waiting all day does no work" {
  tab = open_with("vicarage", blocked_visit)
  tab.type("Time of the month", "83")
  expect tab.texts(css(".workman")) == ["I give up"] and tab.count(css(".working")) == 0
}

test "the month slows down while the fitter walks in from his van" {
  tab = open_with("privet", five_visits)
  tab.type("Time of the month", "23")
  tab.click("Play")
  wait(300ms)
  expect tab.count(css(".workman.walking")) == 1 and tab.count(css(".gate")) == 1
  wait(600ms)
  expect tab.count(css(".workman.working")) == 1 and tab.count(css(".gate")) == 0
}

test "nothing covers the fitter's bubble or Margaret's on the morning that he lets her out" {
  set_time_limit(120s)
  tab = open_with("barracks", jobs[7].solution)
  tab.click(css("#day-14"))
  expect tab.texts(css(".workman .bubble")) == ["About turn"]
  expect tab.texts(css(".bubble:not(.workman *)")) == ["Move along!"]
  for width in [1366, 390] {
    tab.resize(width, 800)
    his = tab.bounding_box(css(".workman .bubble rect"))
    hers = tab.bounding_box(css(".bubble:not(.workman *) rect"))
    expect not his.overlaps(hers)
    for other in tab.bounding_boxes(css(".tag, .workman > .ink")) {
      expect not other.overlaps(his) and not other.overlaps(hers)
    }
  }

  // As she runs past him, he's still drawn behind her bubble.
  tab.type("Time of the month", "79")
  expect tab.texts(css(".animal ~ .workman ~ g .bubble")).has("Move along!")
}

test "on a phone, no gap's name covers the fitter's bubble, and nor does his gap's tag" {
  set_time_limit(120s)
  order = jobs[each(1..9)]
  gaps = order.garden.ground.spots_of(:gateposts)
  visits = List.filled_by(gaps.size, i => visit(i + 1, gaps[i].x, gaps[i].y, none))
  tab = open_with(order.id, Plan.of([], gates: order.solution.gates, visits: visits))
  tab.resize(390, 800)
  for day in 1..=gaps.size {
    tab.click(css("#day-{day}"))
    his = tab.bounding_box(css(".workman .bubble rect"))
    tags = tab.bounding_boxes(css(".gap-name, #posts-{gaps[day - 1].x}-{gaps[day - 1].y} .tag"))
    expect not tags.any(tag => tag.overlaps(his))
  }
}

test "the fitter says what came of each visit, and is paid for the wasted ones too" {
  visits = [visit(3, 4, 3, :east), visit(5, 2, 6, none), visit(7, 2, 6, none)]
  tab = open_with("privet", Plan.of([], gates: [gate(2, 6, :south)], visits: visits))
  for (day, remark) in [(3, "Not allowed"), (5, "Timber!"), (7, "Tea, then?")] {
    tab.click(css("#day-{day}"))
    expect tab.texts(css(".workman")) == [remark]
  }

  expect total_on(tab) == "£35"
}
