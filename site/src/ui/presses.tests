import test_tabs { BoundingBox, css }
import ../rules/cards { Species }
import ../rules/job { Job }
import ../rules/month { Month }
import ../rules/order_book { barracks, hall, jobs }
import ../rules/plan { Plan }
import ../steps { gap_label, open_on_phone, open_with, tap_at, total_on }

with test_tabs

test "a gap's square comes first, then the browser's animal, the pointer's, and the browser's gap" {
  (gap, other_gap) = (Target.gap(Spot { x: 4, y: 3 }), Target.gap(Spot { x: 4, y: 4 }))
  (doris, keith) = (Target.animal(0), Target.animal(1))
  for control in [none, some(other_gap), some(keith)] {
    expect target_meant(gap, control) == gap and target_meant(none, control) == control
  }

  expect target_meant(doris, keith) == keith
  expect target_meant(doris, gap) == doris and target_meant(doris, none) == doris
}

test "a tap on Margaret picks her, and one on the gap beside her takes its gate down" {
  set_time_limit(120s)
  tab = open_on_phone(each(320, 360, 390), barracks, barracks.solution)
  her = tab.bounding_box(css(".animal.species-bossy_goat"))
  tap_at(tab, her.x + her.width * each(0.5, 0.7), her.y + her.height / 2.0)
  expect tab.texts(css(".caption")) == ["Margaret the bossy goat is supervising from the bench."]
  gap = css("#gap-4-3")
  expect gap_label(tab, 4, 3) == "Gap at column 4, row 3: gate leading west"
  expect total_on(tab) == "£205"

  tab.tap(css("#day-1"))
  tab.tap(gap)
  expect gap_label(tab, 4, 3) == "Gap at column 4, row 3: no gate"
}

data Moment { job: Job, tick: Int, gap: Spot, species: Species }

// A moment in a winning plan at which an animal stands this far from a starting gate, with nobody
// else near it, and no other of its kind in the garden.
fn moment_with(across: Int, down: Int) -> Moment {
  for job in jobs {
    for scene in Month(job.garden, job.solution).scenes {
      for gate in job.solution.gates {
        [animal] = scene.animals.filter(it => it.at.squared_distance(gate.at) < 9) else continue
        is_there = animal.at.x == gate.at.x + across and animal.at.y == gate.at.y + down
        if is_there and scene.animals.count(it => it.species == animal.species) == 1 {
          return Moment { job, tick: scene.tick, gap: gate.at, species: animal.species }
        }
      }
    }
  }

  panic("some winner has such a moment")
}

// Nine points of a box: its middle, and others just inside its edges and corners.
fn points_of(box: BoundingBox) -> List<(F64, F64)> {
  shares = [0.08, 0.5, 0.92]
  shares.flat_map(x => shares.map(y => (box.x + box.width * x, box.y + box.height * y)))
}

test "in or beside a gap, a tap in its square is the gate's, and any other is the animal's" {
  set_time_limit(120s)
  (across, down, width) =
    each((0, 0, 320), (-1, 0, 360), (1, 0, 320), (0, -1, 390), (0, 1, 320), (1, 0, 1000))
  moment = moment_with(across, down)
  tab = open_on_phone(width, moment.job, moment.job.solution)
  tab.set_reduced_motion(true)
  tab.type("Time of the month", "{moment.tick}")
  tab.scroll_by(css(".map"), 0, 100)

  map = tab.bounding_box(css(".animals"))
  side = map.width / 15.0
  (left, top) = (map.x + side * F64(moment.gap.x), map.y + side * F64(moment.gap.y))
  square = BoundingBox { x: left, y: top, width: side, height: side }
  animal = tab.bounding_box(css(".animal.species-{moment.species.name}"))
  for (x, y) in points_of(animal) + points_of(square) {
    saved = tab.stored(:local, "goats")
    tap_at(tab, x, y)
    if left <= x < left + side and top <= y < top + side {
      expect tab.stored(:local, "goats") != saved and tab.count(css(".caption")) == 0
      tab.press("ctrl+z")
    } else {
      expect tab.stored(:local, "goats") == saved
      expect tab.has_text(css(".caption"), " the {moment.species.noun} is ")
      tap_at(tab, x, y)
    }
  }
}

test "a tap on the grass just outside a gap is still the gate's, and so is Enter after any tap" {
  set_time_limit(120s)
  tab = open_on_phone(360, barracks, barracks.solution)
  gap = css("#gap-4-3")
  (button, her) = (tab.bounding_box(gap), tab.bounding_box(css(".animal.species-bossy_goat")))
  tap_at(tab, button.x + button.width - 3.0, button.y + button.height / 2.0)
  expect gap_label(tab, 4, 3) == "Gap at column 4, row 3: no gate"

  tab.finger_down(css(".animal.species-bossy_goat"), her.width / 4.0, her.height / 2.0)
  tab.cancel_touch()
  tab.press_in(gap, "enter")
  expect gap_label(tab, 4, 3) == "Gap at column 4, row 3: gate leading east"
}

test "a click with no pointer picks an animal, even if a scroll began on the gap" {
  set_time_limit(120s)
  tab = open_on_phone(360, barracks, barracks.solution)
  tab.finger_down(css("#gap-4-3"), 20, 20)
  tab.cancel_touch()
  tab.fire_event(css(".animal.species-bossy_goat"), "click")
  expect tab.count(css(".gate")) == 1 and tab.count(css(".caption")) == 1
}

test "Space picks an animal and lets it go, and on a gap it hangs a gate and picks nobody" {
  tab = open_with(hall, Plan())
  tab.press_in("See what this goose sees", "space")
  expect tab.texts(css(".caption")) == ["Attila the goose is making for the lettuces."]
  tab.press_in("See what this goose sees", "space")
  expect tab.count(css(".caption")) == 0
  gap = css("#gap-4-3")
  tab.press_in(gap, "space")
  expect gap_label(tab, 4, 3) == "Gap at column 4, row 3: gate leading east"
  expect tab.count(css(".caption")) == 0
}
