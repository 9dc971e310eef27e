import test_tabs { css, open_tab, wait }
import ../rules/order_book { allotment, barracks, privet, vicarage }
import ../rules/plan { Plan }
import ../rules/samples { blocked_visit, delayed_visit, five_visits, gated_jobs }
import ../rules/shorthand { gate, visit }
import ../steps { open_with, total_on }

with test_tabs

test "a goat is drawn at the entrance of its lane, with the van beside it" {
  tab = open_tab("/")
  expect tab.count(css(".van")) == 0
  tab.click("Book a goat")
  expect tab.attribute(css(".animal"), "transform") == "translate(510.0 570.0)"
  expect tab.attribute(css(".van"), "transform") == "translate(588.0 630.0)"
  tab.click("Back lane")
  expect tab.attribute(css(".animal"), "transform") == "translate(210.0 90.0)"
  expect tab.attribute(css(".van"), "transform") == "translate(288.0 30.0)"
  tab.type("Time of the month", "1")
  expect tab.attribute(css(".animal"), "transform") == "translate(210.0 150.0)"
}

test "the fitter waits by the gap until it's clear, works, and goes" {
  tab = open_with(allotment, delayed_visit)
  tab.click(css("#day-9"))
  expect tab.attribute(css(".workman"), "transform") == "translate(574.0 298.0)"
  expect tab.texts(css(".workman")) == ["Shift!"] and tab.count(css(".working")) == 0
  expect tab.count(css(".van")) == 1 and tab.texts(css(".brief dd"))[1] == "2"
  tab.type("Time of the month", "50")
  expect tab.texts(css(".workman.working")) == ["Up she goes"]
  tab.type("Time of the month", each("47", "52"))
  expect tab.count(css(".workman")) == 0
}

test "the fitter says what came of each visit, and is paid for the wasted ones too" {
  visits = [visit(3, 4, 3, :east), visit(5, 2, 6, none), visit(7, 2, 6, none)]
  tab = open_with(privet, Plan.of([], gates: [gate(2, 6, :south)], visits: visits))
  for (day, remark) in [(3, "Not allowed"), (5, "Timber!"), (7, "Tea, then?")] {
    tab.click(css("#day-{day}"))
    expect tab.texts(css(".workman")) == [remark]
  }

  expect total_on(tab) == "£35"
}

test "a fitter who's kept waiting all day does no work" {
  tab = open_with(vicarage, blocked_visit)
  tab.type("Time of the month", "83")
  expect tab.texts(css(".workman")) == ["I give up"] and tab.count(css(".working")) == 0
}

test "the month slows down while the fitter walks in from his van" {
  tab = open_with(privet, five_visits)
  tab.type("Time of the month", "23")
  tab.click("Play")
  wait(300ms)
  expect tab.count(css(".workman.walking")) == 1 and tab.count(css(".gate")) == 1
  wait(600ms)
  expect tab.count(css(".workman.working")) == 1 and tab.count(css(".gate")) == 0
}

test "nothing covers the fitter's bubble or Margaret's on the morning that he lets her out" {
  set_time_limit(120s)
  tab = open_with(barracks, barracks.solution)
  tab.click(css("#day-14"))
  expect tab.texts(css(".workman .bubble")) == ["About turn"]
  expect tab.texts(css(".bubble:not(.workman *)")) == ["Move along!"]
  for width in [1366, 390] {
    tab.resize(width, 800)
    his = tab.bounding_box(css(".workman .bubble rect"))
    hers = tab.bounding_box(css(".bubble:not(.workman *) rect"))
    expect not his.overlaps(hers)
    for other in tab.bounding_boxes(css(".tag, .workman > .ink")) {
      expect not other.overlaps(his) and not other.overlaps(hers)
    }
  }

  // As she runs past him, he's still drawn behind her bubble.
  tab.type("Time of the month", "79")
  expect tab.texts(css(".animal ~ .workman ~ g .bubble")).has("Move along!")
}

test "on a phone, no gap's name covers the fitter's bubble, and nor does his gap's tag" {
  set_time_limit(120s)
  job = gated_jobs[each(0..gated_jobs.size)]
  gaps = job.garden.ground.spots_of(:gap)
  visits = List.filled_by(gaps.size, i => visit(i + 1, gaps[i].x, gaps[i].y, none))
  tab = open_with(job, Plan.of([], gates: job.solution.gates, visits: visits))
  tab.resize(390, 800)
  for day in 1..=gaps.size {
    tab.click(css("#day-{day}"))
    his = tab.bounding_box(css(".workman .bubble rect"))
    tags = tab.bounding_boxes(css(".gap-name, #gap-{gaps[day - 1].x}-{gaps[day - 1].y} .tag"))
    expect not tags.any(tag => tag.overlaps(his))
  }
}
